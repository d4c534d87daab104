# Notes

## Open questions about the spec
- **Does a scene's own reveal cover its own mentions?** Taken as no. The spec speaks of what is known
  on *arriving*, and nothing says where in a scene a line falls. So a scene is never offered as the
  fix for its own mention, and a mention in the opening has no fix. A scene that reveals a fact and
  then talks about it should list only the reveal.
- **What is known in a scene that no route reaches?** Taken as nothing. Its mentions get no warning,
  since no route exposes them, so the report names such scenes instead.
- **Can a choice depend on what the player knows?** Taken as no: every choice can always be taken.
- **Who may do what?** Taken as: a story is private to its members, writers change it, and editors
  only read it. So an editor passes a suggested reveal on to a writer.
- **May a quota refuse a suggested reveal?** Taken as yes: once a story has its 50,000 reveals, a
  suggested one gets 409 like any other, so its warning stays until a writer deletes another reveal.
  The alternative is to let suggested reveals go over the quota.
- **Must an account agree to join a story?** Taken as no. So an owner can learn which account numbers
  exist, can fill someone's list of stories, and with a mistyped number shows a story to a stranger.
  The alternative is an invitation that has to be accepted.
- **How far are staff trusted?** Taken as fully. They have no place in a story unless its owner adds
  them, but they hand out tokens, so they can sign in as anyone except account 1. They can add more
  staff, and no route lists, demotes or removes an account. So replacing someone's token doesn't
  shut them out of another account that they made. The alternative is that only account 1 does this.
- **Should callers be limited in rate?** Taken as no, since staff make every account. Only the quotas
  bound what one stores, and they don't count idempotency keys, which are kept for a day.

## Rules that must always hold
1. A fact counts as certain only if every route from the opening reveals it first.
2. No premature mention is missed, even one that only a loop or a rare route exposes.
3. Every warning comes with a connected list of scenes, from the opening to the mention, that omits
   the reveal.
4. Adding a suggested reveal always clears the warning it was offered for, and never causes another.
5. A fact counts as possible exactly when some route from the opening reveals it first.
6. Nobody outside a story reads it or gets a reply that depends on it, and nobody but its writers and
   its owner changes it.
7. A story never links to a scene or a fact that it doesn't have.
8. An account has one token. Once its replacement has been answered, the old one changes nothing and
   sees no later change, even in a request that had already begun.

## Other rules
- Of several equally short routes, a warning shows the one whose choices were entered first: where
  two of them part, it takes the older choice.
- Each story numbers its own choices and mentions from 1, and never uses an id again. A story from
  when all stories shared their ids keeps those, and numbers its new ones from 1,000,000,001.
- Deleting a scene deletes its choices, reveals and mentions, and the choices that lead to it. The
  opening can't be deleted until another is chosen.
- Deleting a fact deletes its reveals. It's refused while a scene mentions the fact.
- Putting a scene or a fact again replaces only its text. If two writers do, the later one wins.
- A choice may lead to its own scene, two choices may link the same scenes, and a scene may mention
  a fact in several lines. Each of those lines gets its own warning.
- The service doesn't read a scene's text, so it only knows the mentions that writers enter.
- Whoever creates a story owns it for good. Any other member may leave.
- `GET /healthz` says only that the server is up. It answers 200 while the database is down, and the
  other routes answer 503.
