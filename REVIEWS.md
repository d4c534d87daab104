# Reviews

## 2027-01-08, at 901cc56
One bug, which is in how long the full report takes. I saw no wrong answer, lost data or leak.

### Bug: a story within every limit gets 504 from `GET /warnings`
**Input.** A long corridor with one shortcut to spend, and a library that lets the player skip ahead.
It has 4,921 scenes, 9,827 choices and 12 facts. The opening is `gate`. Enter these through the API,
with the choices in this order:

1. `gate` → `step-0`, `gate` → `library`, and `library` → `hall`. The library reveals `ada`.
2. `step-0` → `step-1` → … → `step-2449` → `hall`.
3. For each n from 0 to 2447, `step-n` → `duct-n` unless `crawled`, and `duct-n` → `step-(n+2)`.
   Each duct reveals `crawled`.
4. `library` → `duct-n`, for each n from 2447 *down* to 0.
5. For each k from 0 to 9, `hall` → `room-k`, `room-k` → `hall`, and `hall` → `vault-k`, which needs
   `key-k`. Each room reveals its key.
6. 50 mentions of `ada` in the hall.

**The right answer** is 200 with the 50 warnings, in a few seconds. Rule 9 of NOTES.md says that a story
within the limit on situations gets its reports, and README.md says that one takes "about a second, or
a few with many locks". `GET /warnings?fact=ada` gives those 50 warnings in 0.7 s.

**What it did.** The release build worked for 30 s and answered 504, every time. `?limit=10` took 6 s,
and `?limit=1` 0.6 s. With 1,000 steps the report took 11 s, and with 500 it took 5 s. With step 4's
choices entered from 0 *up*, the full-size story took 0.5 s.

I built this story against the search's order, a gap that README.md names. Random stories with locks,
of up to 4,900 scenes, took under 0.2 s. With `?fact=`, the slowest story that I could build took 2.3 s.

### For the owner to decide
README.md or NOTES.md allows each of these. I tried each, and it could hurt someone.
- **A suggested reveal can clear a warning by cutting off the story.** Let `gate` → `pond` be shut by
  `unless: ["ada"]`, with Ada mentioned in the pond. `suggested` is `gate`. After that reveal `total` is 0,
  because every scene but the gate is unreachable. The only hint beforehand is the warning's
  `affects_choices`. Should such a scene be suggested?
- **A suggested reveal can stop all reports.** Let `gate` lead to a pond that mentions Ada, and, by a
  choice that needs `ada`, to a hall with 12 keys and vaults. `suggested` is `gate`, and after that
  reveal the warnings get 409 `too_many_situations`. And at 50,000 reveals, the reveal itself gets 409.
- **`suggested` isn't always the ticket's scene.** Both open questions in NOTES.md behave as it says. One
  mention in the opening takes away the suggestion for all of that fact's other warnings.
- **A staff member can't surely be shut out.** One made a second staff account. After their own token was
  replaced, they used that account to get an owner's token and read the owner's story. No route lists or
  removes such an account.
- **A mistyped account number gives a stranger the story.** It gets 204, and the list of members shows only
  numbers, so the owner has no name to check.
- **A writer can overwrite another's scene text unawares.** The later `PUT` gets 204, and the earlier text is gone.
- **`GET /healthz` answers 200 while the database is down,** so a monitor that watches it sees no outage.

### What else I tried, and found right
- 400 random stories with conditions, edited through the API, against a separate model that plays every
  route and finds fixes by adding each reveal. It compared knowledge, and every page, whole and by fact.
- Odd `fact`, `after` and `limit` values; facts named `null`, `0` and `-`; NUL, surrogates and the longest
  texts; malformed conditions; other spellings of account 1; and paging through long and equal titles.
- A former member's reports, and an `Idempotency-Key` sent again by another caller, on another path,
  after a dismissal and after a token's replacement.
- 12,000 overlapping edits and reads by six writers, none of which got a 5xx; one key sent 16 times at
  once; and two staff members replacing each other's tokens.
- Killing the server during 2,000 writes, and retrying them all after a restart. Each was stored once.
- Eight of the largest replies at once (under 5 s each), and another account's requests during twelve
  of the slow reports above (under 0.1 s each).
