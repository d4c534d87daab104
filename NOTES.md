# Notes

## Open questions about the spec
None.

## Rules that must always hold
README.md says what a route, a condition and a situation are.

1. A fact is certain exactly when some route arrives and every one reveals it first. It's possible
   exactly when some route reveals it first.
2. No premature mention is missed, even one that only a loop or a rare route exposes. A report never
   guesses: it's exact, or it's refused.
3. Every warning's route can really be played, from the opening to the mention: each choice is open
   when it's taken, and the fact is unknown on arrival.
4. A reveal in any of a warning's `fixes` clears that warning. Unless a condition names its fact, it
   never causes another.
5. A reveal in a fact's `suggested` scene clears all of that fact's warnings, on every page. It leaves
   every reachable scene reachable, and leaves the story its reports.
6. Nobody outside a story reads it or gets a reply that depends on it, and nobody but its writers and
   its owner changes it.
7. A story never links to a scene or a fact that it doesn't have.
8. An account has one token. Once its replacement has been answered, the old one changes nothing and
   sees no later change, even in a request that had already begun.
9. A story with up to 25,000 situations, which offer up to 100,000 choices, gets its reports, each within
   10 seconds if it has the server to itself. Following `next` gives each warning once, and the same
   request on the same story gives the same page. Having more never refuses a write.
10. A fact's warnings are exactly those that the full report has for it, with the same fields and in
    the same order.
11. No account's reports keep another account from working. However many it asks for, another's requests
    on a small story are answered within 2 seconds. Its own wait their turn or get 429, and with up to
    four in progress they never get that 429. They get no 5xx, with one exception: an account that leaves
    many large replies unread can get 503 for its next large report, as README.md's limits say.
12. Deleting a story, a scene or a fact succeeds within 10 seconds, whatever was entered or deleted before it.

## Other rules
### Stories
- A choice may lead to its own scene, two choices may link the same scenes, and a scene may mention
  a fact in several lines. Each of those lines gets its own warning.
- Putting a scene or a fact again replaces only its text. If two writers do, the later one wins.
- Each story numbers its own choices and mentions from 1, and never uses an id again. A story from
  when all stories shared their ids numbers its new ones from 1,000,000,001.
- Deleting a scene deletes its choices, reveals and mentions, and the choices that lead to it. The
  opening can't be deleted until another is chosen.
- Deleting a fact deletes its reveals. It's refused while a scene mentions the fact (`is_mentioned`),
  or else while a condition names it (`is_in_condition`).

### Reports
- A scene's own reveal doesn't cover its own mentions. So a scene is never the fix for its own mention,
  and a mention in the opening has no fix. A scene that reveals a fact and then talks about it should
  list only the reveal.
- Nothing is known in a scene that no route reaches.
- A report that waits its turn shows the story as it is when that comes.
- Once a story has its 50,000 reveals, one in a fix or a `suggested` scene gets 409 like any other.

### Which refusal comes first
- A report gives an outsider's 404, then any 400, then 429, then 404 for an unknown scene or fact
  (`no_such_scene`, `no_such_fact`), and then its 409s. An empty or badly formed `?fact=` is a 400.
- Conditions that clash, name too many facts or have a badly formed name get their 400 before any 404
  for an unknown scene, choice or fact.
- Only putting a scene or a fact gets 400 for a badly formed name in the path, and there an editor
  gets 403. Every other route answers 404 for one.

### Accounts and the server
- Whoever creates a story owns it for good.
- An account needn't agree to join a story. So an owner can learn which account numbers exist, can
  fill someone's list of stories, and with a mistyped number shows a story to a stranger.
- Staff are fully trusted. They have no place in a story unless its owner adds them, but they hand out
  tokens, so they can sign in as anyone except account 1. They can add more staff, and no route lists,
  demotes or removes an account. So replacing someone's token doesn't shut them out of another account
  that they made.
- Callers aren't limited in rate, apart from their reports in progress. Only the quotas bound what one
  stores, and they don't count idempotency keys, which are kept for a day.
- `GET /healthz` says only that the server is up. It answers 200 while the database is down, and the
  other routes answer 503.
