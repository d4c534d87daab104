# What the Player Knows

An HTTP service that follows a horror game's branching scenes, to catch lines that mention something
the player may never have learned. Writers enter scenes, choices, and the facts that each scene
reveals or mentions. A choice can be locked until the player knows something. Editors get each
premature mention, with a route that exposes it and the scenes where one added reveal would fix it.
The data is kept in Postgres.

## Running it
Postgres 14 or later has to be installed.

    export ADMIN_TOKEN=$(openssl rand -hex 16)
    stet run        # serves http://127.0.0.1:8080, on a development database

`stet release` builds it for a database of your own, which `DATABASE_URL` names. `HOST` and `PORT` say
where it listens, and `HOSTS` lists the names that it answers to.

## An example
In a shell with the same `ADMIN_TOKEN`, enter a story in which only the library tells of the drowned
woman, and the player can reach the pond through the cellar instead:

    api() { curl -s -X "$1" "127.0.0.1:8080$2" -H "Authorization: Bearer $ADMIN_TOKEN" ${3:+--json "$3"}; }
    story=/stories/$(api POST /stories '{"title": "The Mill Pond"}' | cut -d'"' -f4)
    for scene in gate library cellar pond; do api PUT $story/scenes/$scene '{"text": "It is dark."}'; done
    api PUT $story/opening '{"scene": "gate"}'
    api POST $story/scenes/gate/choices '{"leads_to": "library", "label": "Go up"}'
    api POST $story/scenes/gate/choices '{"leads_to": "cellar", "label": "Go down"}'
    api POST $story/scenes/library/choices '{"leads_to": "pond", "label": "Go out"}'
    api POST $story/scenes/cellar/choices '{"leads_to": "pond", "label": "Follow the water"}'
    api PUT $story/facts/drowned '{"description": "Ada drowned in the pond."}'
    api PUT $story/scenes/library/reveals/drowned
    api POST $story/scenes/pond/mentions '{"fact": "drowned", "line": "Ada never could swim."}'
    api GET $story/warnings

The last reply is:

```json
{"total":1,"items":[{"mention":1,"scene":"pond","fact":"drowned","line":"Ada never could swim.","route":["gate","cellar","pond"],"choices":[2,4],"fixes":["gate","cellar"],"affects_choices":false}],"unreachable":[],"never_open":[]}
```

To work on one secret, ask `api GET "$story/warnings?fact=drowned"`. That lists only its warnings, and
adds the scene to pass on to a writer:

```json
{"total":1,"items":[{"mention":1,"scene":"pond","fact":"drowned","line":"Ada never could swim.","route":["gate","cellar","pond"],"choices":[2,4],"fixes":["gate","cellar"],"affects_choices":false}],"unreachable":[],"never_open":[],"suggested":"cellar"}
```

After `api PUT $story/scenes/cellar/reveals/drowned` the warning is gone, and
`api GET $story/scenes/pond/knowledge` lists `drowned` as certain.

## Routes
Every request but `GET /healthz` carries a bearer token. `ADMIN_TOKEN` is the only token of account 1,
which is staff. To replace it, change the setting and restart, since asking for another gets 409.

| Route | Body | Who |
|-|-|-|
| `POST /accounts` | `name`, `role` (`member` or `staff`) | staff |
| `POST /accounts/:id/token`, which ends the last token | | staff |
| `POST /stories`, `GET /stories` | `title` | any account |

The rest begin with `/stories/:story`. Its editors, writers and owner may use every `GET`, its owner
may do all that a writer may, and anyone else gets 404.

| Route | Body | Who may change it |
|-|-|-|
| `GET`, `PATCH` or `DELETE` of the story itself | `title` | a writer renames, the owner deletes |
| `GET /members`, `PUT` or `DELETE /members/:account` | `role` (`writer` or `editor`) | the owner |
| `POST /leave` | | a writer or an editor |
| `GET /scenes`, `GET`, `PUT` or `DELETE /scenes/:scene` | `text` | a writer |
| `PUT /opening` | `scene` | a writer |
| `POST /scenes/:scene/choices`, `DELETE /choices/:id` | `leads_to`, `label`, `needs`, `unless` | a writer |
| `PUT /choices/:id/conditions` | `needs`, `unless` | a writer |
| `GET /facts`, `PUT` or `DELETE /facts/:fact` | `description` | a writer |
| `PUT` or `DELETE /scenes/:scene/reveals/:fact` | | a writer |
| `POST /scenes/:scene/mentions`, `DELETE /mentions/:id` | `fact`, `line` | a writer |
| `GET /scenes/:scene/knowledge` | | |
| `GET /warnings`, `GET /warnings?fact=:fact` | | |

- **Conditions.** A choice is open when the player knows every fact in its `needs` and none in its
  `unless`, counting its own scene's reveals. Nothing is ever forgotten, and a *route* takes only
  choices that are open at that moment. A list that's left out is empty, so putting `{}` unlocks a
  choice. The two lists may name 8 different facts between them, and none in both. A fact can't be
  deleted while a condition names it.
- **Knowledge** has `is_reachable`, and the facts that are `certain` and `possible` on arriving, so
  before the scene's own reveals. `possible` includes the certain ones.
- **A warning's** `route` is a shortest one without the reveal. It may go back through a scene, and
  `choices` has the ids that it takes. Its `fixes` are in the order that it first visits them. If
  `affects_choices` is true, a condition names the fact, so a fix may also open or shut choices and
  cause other warnings.
- **Each page of warnings** lists the `unreachable` scenes, which no route leads to, and whose mentions
  get no warning. `never_open` has the `id` and `scene` of each choice in the other scenes that no
  route can take. Both reports answer 409 until the story has an opening.
- **One fact.** With `?fact=`, the items, `total` and pages are only that fact's, while `unreachable`
  and `never_open` still cover the whole story. Each page has the same `suggested`, a scene where one
  reveal clears all of the fact's warnings. It's the last of the first warning's `fixes` that does, so
  the secret is kept as long as it can be. No other scene is tried. There's no suggestion if:
  - the fact has no warnings;
  - no one reveal clears them all, as when the opening mentions the fact;
  - a reveal there would make any scene unreachable that's reachable now; or
  - it would put the story over the limit on situations or their choices.

  A reveal that only opens or shuts choices, or causes other warnings, is still suggested.
- **Lists** of stories, scenes, facts and warnings come in pages. Pass a reply's `next` as `?after=`,
  and `?limit=` for fewer. A page has at most 50 warnings, and `total` counts them all.
- **A page of the full report can end early,** to come within 10 seconds. That happens only once finding
  its warnings' `fixes` has taken 10 billion steps of search, which is about 4 seconds. It takes a story
  with locks, many facts' warnings, and thousands of scenes in tangled loops. The page still has at least
  one warning, and a `next`, so follow that and don't count the items. Steps are counted and not timed, so
  the same request on the same story always gives the same page. A page of one fact's never ends early.
- **An account's reports,** of warnings and of knowledge, are worked out one at a time, so that they don't
  hold up other accounts. It may have four in progress, counting those that wait. Another gets 429
  `too_many_reports`, with `Retry-After`. Each server counts its own.
- **Replies that a client hasn't read yet** stay in the server's memory. With `STET_MEMORY=2G`, an account
  that left twenty replies of 27 MB unread got 503 for its next large report, while another account's reports
  still came at once.
- **A write** that's sent again with the same `Idempotency-Key` header is done once, apart from
  a request for a token.
- **Sizes.** A scene's or a fact's name is 1 to 48 of `a-z`, `0-9`, `-` and `_`. A scene's text has up
  to 10,000 characters, a title 200, and a label, a description or a line 300. A story holds 5,000
  scenes, 20,000 choices, 2,000 facts, 50,000 reveals, 20,000 mentions and 200 members, and an account
  owns 1,000 stories. Past one of those counts, a write gets 409. A full story's report takes about
  a second, or a few with many locks.

## How many locks a story can have
To be exact, a report tries each scene with each different set of clues that the player can bring to
it. One scene with one such set is a *situation*. A fact only counts as a clue there if a condition
names it, in that scene or in any that its choices lead on to, whether they're open or not. A story may
have 25,000 situations, which offer 100,000 choices between them, counting the shut ones.

- **With no conditions,** a scene is one situation, so every story fits.
- **Locks that come one after another are cheap.** Once the player can't get back to a door, its key
  stops counting. A thousand chapters, each with a hall, a key's room and a vault, make 5,000.
- **Locks that are all in play at once are costly.** Each key that the player may or may not have found
  doubles the count. A hall with 11 rooms that can be searched in any order, each with the key to its
  own vault, makes 24,587. A twelfth is too many.

Past the limit you can still write, but both reports answer 409 `too_many_situations`. To get them
back, have the keys found in a fixed order, let one fact open several doors, or remove the choices that
lead back to a finished chapter. Locking the way back isn't enough to stop its keys from counting.

## What's proved, and what's tested
### Proved
These hold for every report that's given, and for routes of any length. They're proved from a story's
rows, as they were read, to the fields of the reply. src/draft.stet defines their terms, and
src/reports.stet has the claims.
- `certain` lists a fact exactly when some route reaches the scene and every such route reveals the
  fact first. `possible` lists it exactly when some route does.
- A scene is unreachable exactly when no route leads to it.
- A mention gets a warning exactly when some route from the opening reaches it without the reveal.
  The warning has that mention's id, scene, fact and line, and `total` counts all such mentions.
- A warning's route runs from the opening to the mention by the `choices` that it lists. Each is
  open when it's taken, and no scene before the last reveals the fact. No such route is shorter.
  Between two that are equally short, it's the one that takes the older choice where they first part.
- The fixes are exactly the scenes where one added reveal clears the warning. Each is listed once, in
  the order that the route first visits them.
- `affects_choices` is true exactly when a condition names the fact. If none does, adding a reveal of
  it never causes a warning.
- `never_open` lists exactly the choices whose scene some route reaches, but that no route takes.
- Following `next` through a story that isn't changing gives each warning once, at any page size, and
  wherever pages end early. A page ends early only once its count of steps is over the limit.
- A page of one fact's warnings has just that fact's, in the full report's order, and `total` counts
  just those. All that's said above of a warning, of unreachable scenes and of `never_open` holds there too.
- A reveal in the `suggested` scene clears all of its fact's warnings, and leaves every reachable scene
  reachable. Of the first warning's fixes, it's the last that clears them all. It's left out only for the
  reasons listed above. The story has been tried with that reveal, by the same check that refuses a story
  with too many situations. That this check counts rightly is only tested.
- Working out a report from the rows ends, and doesn't crash. That says nothing of time or memory.

A warning's `fixes` aren't checked for harm. If `affects_choices` is true, one may clear its warning by
making the scene unreachable, or put the story over the limit on situations. A fix or a suggested reveal
may also cause warnings of other facts. So read the report again afterward.

The proofs leave out:
- **Whether a report comes at all.** They don't say which stories are refused as too large, or that one
  is finished before the request times out.
- **The request and the reply.** Passing on the scene, `fact`, `after` and `limit` that were asked for is
  only tested, and so is writing the JSON.
- **Reading the story.** They assume that the right rows were read, all from one moment, and that each
  choice was given its own conditions. They also assume that choices and mentions come in the order of
  their ids, which are 1 or more.

Two rules of access are proved.
- A request writes nothing until its caller's role has been checked as writer or owner, in the same
  transaction. An editor's role never passes. The exceptions are creating a story, leaving one, and
  staff's work on accounts.
- A request writes nothing until its caller's token has been checked again in that transaction.

Those prove that the checks are made, but not that the right role or token is looked up. Nor do they
cover who may read a story, which rows a write touches, or what only the owner may do.

A report doesn't keep its connection to the database while it's worked out: only one function may start
long work, and it has closed its snapshot by then. That it waits for the account's turn is only tested.

### Checked at run time
- The database's keys check, on every write, that a story names no scene or fact that it doesn't
  have. Each report checks that again, and would answer 500.
- The database stores no token for account 1.
- The server library admits only a story's members, and limits each statement to that story's rows.

### Only tested
- **Saving, reading and sending.** Whole replies are compared with a model that plays each story in
  every way, while random stories get every kind of edit and are read in pages, whole and by fact
  (src/edits.tests). src/reports.tests has the refusals of a bad `?fact=`, and their order.
- **Which stories are refused, and how long a report takes.** Random stories are refused exactly when
  the model counts more situations or choices than a small limit (src/situations.tests).
  test/locks.py runs the built server at both real limits and one past each, and gives each report
  10 seconds, with a fact and without. test/corridor.py does that for a corridor with each kind of loop,
  entered in each order. It also has a story that's built against the search, whose pages end early,
  and at the same place each time. Those take about 4 seconds, and slow/ladder.py, which the gate doesn't
  run, holds them to 10. No time is proved.
- **A busy account.** test/busy.py has one ask for up to 600 reports at once, on the slowest and the largest
  stories, and gives another account's requests 2 seconds. src/turns.tests has the limit of four, and
  dismisses an editor whose reports are waiting.
- **Privacy.** One scene is played with and without someone else's story, and outsiders, staff among
  them, have to get the same bytes from every route. How long a reply takes isn't compared. Another
  test tries each story's routes as each role, and as someone who was removed.
- **Signing in** (src/accounts.tests). Only an account's latest token works, and every route refuses one
  that was replaced while its request was being sent.
- **Requests that overlap** (src/races.tests). Each kind of edit is committed at each point of a
  report. A write is started at each point of a rival write, of its writer's dismissal and of its
  token's replacement, and they at each point of it. Simulations try a sample of other orders.
- **How long a delete takes.** test/deletes.py deletes a large story, and a scene and a fact of one, after
  other stories have been entered and deleted, so that Postgres takes its tables to be nearly empty. Each has
  10 seconds, and takes under one. slow/every_history.py, which the gate doesn't run, tries more such histories.
  This depends on how Postgres chooses between indexes, and was tried on version 15.
- **Retries, the upgrade from shared ids, and the quotas.** test/largest.py runs the built server on
  a story that fills every quota, including when Postgres's statistics haven't seen that story yet.
  slow/stale_statistics.py, which the gate doesn't run, tries more kinds of those, with locks too.
