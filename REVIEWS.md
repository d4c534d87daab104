# Reviews

## 2027-01-08, at 9116eb0
A second review of the same code, which looked where the one below didn't. One new bug, which is in how
long deleting a story takes. I saw no wrong answer, lost data or leak. The bug below is still there.

### Bug: deleting a large story that was just entered again can take 30 s and get 503
**Input.** A script enters a draft, deletes it, and enters it again. Use the release build, on a new database.

1. Enter the draft through the API.
   - The scenes `s-0` to `s-4999`, with `s-0` as the opening, and the facts `f-0` to `f-19`, which `s-0` reveals.
   - For each n from 0 to 19,999, a choice from `s-(n % 5000)` to `s-((n + 1 + n / 5000) % 5000)`.
   - Then, for each id from 1 to 5,000, put conditions that need the four facts from `f-(id % 20)` on,
     wrapping around.
2. Enter the ticket's mill as another story, and have its choice 1 need `key`.
3. Delete the draft, and wait a minute for Postgres's autovacuum.
4. Enter the draft again, as in step 1, and `DELETE` it at once.

**The right answer** is 204 in under a second, as in step 3, where the same story took 0.3 s. It's within
every limit, and README.md has a full story tested even "when Postgres's statistics haven't seen that story yet".

**What it did.** Step 4 worked for 30 s, answered 503, and deleted nothing. Meanwhile an owner's write to
another story waited 29 s, unless the owner was account 1. With 16 such writes waiting, another account's
requests waited 27 s too. A draft of 6,000 choices that each need two facts was deleted, but in 11 s and not 0.2 s.

It passes once autovacuum has analyzed the new conditions, so within about a minute, and a retry then took
0.5 s. Two of my six runs through the API alone, at various sizes, were slow. To see it every time, turn
autovacuum off for the table `condition`, and run `vacuum analyze condition` in place of step 3's wait.

### For the owner to decide
NOTES.md allows each of these, and the review below doesn't list them. I tried each.
- **One account can hold up everyone.** Callers aren't limited in rate. With 16 full reports running on a story
  like the slow one below, another account's `GET /stories/:story` waited 28 s. With 40 reports by `?fact=` on
  a full story, it waited 3 s, and the last of those took 11 s, which is over the ticket's 10.
- **Any account can bury another's list of stories.** In 4 s, one made 1,000 stories titled `!` and added the
  other to each, whose own story then came on page 11. They can only leave one at a time, and can be added again.
- **Deleting one scene can make a story look clean.** Deleting the mill's pond gets 204 and takes `total`
  from 4 to 0, though three of those lines are still there. Only `unreachable` shows it. The choices that
  led to the pond go too, and nothing can be undone.
- **Idempotency keys can fill the disk.** One account stored 10,000 in 19 s, which took 4 MB. That pace is
  about 19 GB in the day that they're kept.

### What else I tried, and found right
- Upgrading a database from the first finished build (d4c9562), with two new servers starting at once.
  Warnings and idempotency keys were kept, paging crossed from old ids to new, account 1's stored token
  stopped working, and the old build refused to start again.
- 3,000 choices with conditions, sent and retried across two servers while 1,228 database connections were
  cut. Each was stored once, and whole. A token replaced on one server was refused by the other.
- A dump and restore, a new `ADMIN_TOKEN`, and README.md's example as it's written.
- The longest labels and lines together with the most conditions, including an 84 MB scene (under 1 s).
- Mazes at nearly the limit on situations, built against the search. With `?fact=` the slowest took 3.2 s.
  Grids of up to 4,900 rooms with keys took under 0.5 s for every report. Abandoned reports held nobody up.
- Odd paths and story ids, a cursor from another list, misspelled and repeated JSON
  fields, control characters in a text, odd idempotency keys, and retries of leaving and of deleting a story.

## 2027-01-08, at 901cc56
One bug, which is in how long the full report takes. I saw no wrong answer, lost data or leak.

### Bug: a story within every limit gets 504 from `GET /warnings`
**Input.** A long corridor with one shortcut to spend, and a library that lets the player skip ahead.
It has 4,921 scenes, 9,827 choices and 12 facts. The opening is `gate`. Enter these through the API,
with the choices in this order:

1. `gate` → `step-0`, `gate` → `library`, and `library` → `hall`. The library reveals `ada`.
2. `step-0` → `step-1` → … → `step-2449` → `hall`.
3. For each n from 0 to 2447, `step-n` → `duct-n` unless `crawled`, and `duct-n` → `step-(n+2)`.
   Each duct reveals `crawled`.
4. `library` → `duct-n`, for each n from 2447 *down* to 0.
5. For each k from 0 to 9, `hall` → `room-k`, `room-k` → `hall`, and `hall` → `vault-k`, which needs
   `key-k`. Each room reveals its key.
6. 50 mentions of `ada` in the hall.

**The right answer** is 200 with the 50 warnings, in a few seconds. Rule 9 of NOTES.md says that a story
within the limit on situations gets its reports, and README.md says that one takes "about a second, or
a few with many locks". `GET /warnings?fact=ada` gives those 50 warnings in 0.7 s.

**What it did.** The release build worked for 30 s and answered 504, every time. `?limit=10` took 6 s,
and `?limit=1` 0.6 s. With 1,000 steps the report took 11 s, and with 500 it took 5 s. With step 4's
choices entered from 0 *up*, the full-size story took 0.5 s.

I built this story against the search's order, a gap that README.md names. Random stories with locks,
of up to 4,900 scenes, took under 0.2 s. With `?fact=`, the slowest story that I could build took 2.3 s.

### For the owner to decide
README.md or NOTES.md allows each of these. I tried each, and it could hurt someone.
- **A suggested reveal can clear a warning by cutting off the story.** Let `gate` → `pond` be shut by
  `unless: ["ada"]`, with Ada mentioned in the pond. `suggested` is `gate`. After that reveal `total` is 0,
  because every scene but the gate is unreachable. The only hint beforehand is the warning's
  `affects_choices`. Should such a scene be suggested?
- **A suggested reveal can stop all reports.** Let `gate` lead to a pond that mentions Ada, and, by a
  choice that needs `ada`, to a hall with 12 keys and vaults. `suggested` is `gate`, and after that
  reveal the warnings get 409 `too_many_situations`. And at 50,000 reveals, the reveal itself gets 409.
- **`suggested` isn't always the ticket's scene.** Both open questions in NOTES.md behave as it says. One
  mention in the opening takes away the suggestion for all of that fact's other warnings.
- **A staff member can't surely be shut out.** One made a second staff account. After their own token was
  replaced, they used that account to get an owner's token and read the owner's story. No route lists or
  removes such an account.
- **A mistyped account number gives a stranger the story.** It gets 204, and the list of members shows only
  numbers, so the owner has no name to check.
- **A writer can overwrite another's scene text unawares.** The later `PUT` gets 204, and the earlier text is gone.
- **`GET /healthz` answers 200 while the database is down,** so a monitor that watches it sees no outage.

### What else I tried, and found right
- 400 random stories with conditions, edited through the API, against a separate model that plays every
  route and finds fixes by adding each reveal. It compared knowledge, and every page, whole and by fact.
- Odd `fact`, `after` and `limit` values; facts named `null`, `0` and `-`; NUL, surrogates and the longest
  texts; malformed conditions; other spellings of account 1; and paging through long and equal titles.
- A former member's reports, and an `Idempotency-Key` sent again by another caller, on another path,
  after a dismissal and after a token's replacement.
- 12,000 overlapping edits and reads by six writers, none of which got a 5xx; one key sent 16 times at
  once; and two staff members replacing each other's tokens.
- Killing the server during 2,000 writes, and retrying them all after a restart. Each was stored once.
- Eight of the largest replies at once (under 5 s each), and another account's requests during twelve
  of the slow reports above (under 0.1 s each).
