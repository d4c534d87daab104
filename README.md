# What the Player Knows

In a branching ghost story, a character can name the drowned woman before the player has heard of her.
This HTTP service finds such lines. Writers enter the story, and editors get each premature line, with a
route that exposes it and the scenes where one added reveal would fix it. The data is kept in Postgres.

- A story is made of *scenes*, and of *choices* that lead from one to another. Play starts at its *opening*.
- A *fact* is something that the player can learn. A scene *reveals* a fact if it teaches it, and *mentions*
  one if a line assumes it. Writers enter both, since the service doesn't read a scene's text.
- A choice can have *conditions*. It's open when the player knows every fact in its `needs` and none in
  its `unless`, counting its own scene's reveals. Nothing is ever forgotten. To lock a door, make its key
  a fact, and have the choice need it.
- A *route* starts at the opening, and takes only choices that are open at that moment.
- A mention gets a *warning* if some route arrives at its scene before the fact has been revealed.

## Running it
Postgres 14 or later has to be installed.

    export ADMIN_TOKEN=$(openssl rand -hex 16)
    stet run        # serves http://127.0.0.1:8080, on a development database

`stet release` builds it for a database of your own, which `DATABASE_URL` names. `HOST` and `PORT` say
where it listens, and `HOSTS` lists the names that it answers to.

## An example
Open another shell with the same `ADMIN_TOKEN`, and enter a story. Only the library tells of the drowned
woman, but the player can reach the pond through the cellar instead.

```sh
token=$ADMIN_TOKEN
api() { curl -s -w '\n' -X "$1" "127.0.0.1:8080$2" -H "Authorization: Bearer $token" ${3:+--json "$3"}; }
story=/stories/$(api POST /stories '{"title": "The Mill Pond"}' | cut -d'"' -f4)
for scene in gate library cellar pond; do api PUT $story/scenes/$scene '{"text": "It is dark."}'; done
api PUT $story/opening '{"scene": "gate"}'
api POST $story/scenes/gate/choices '{"leads_to": "library", "label": "Go up"}'
api POST $story/scenes/gate/choices '{"leads_to": "cellar", "label": "Go down"}'
api POST $story/scenes/library/choices '{"leads_to": "pond", "label": "Go out"}'
api POST $story/scenes/cellar/choices '{"leads_to": "pond", "label": "Follow the water"}'
api PUT $story/facts/drowned '{"description": "Ada drowned in the pond."}'
api PUT $story/scenes/library/reveals/drowned
api POST $story/scenes/pond/mentions '{"fact": "drowned", "line": "Ada never could swim."}'
```

Give an editor an account, a token and a place in the story, and then ask for that fact's warnings as her.

```sh
editor=$(api POST /accounts '{"name": "Edith", "role": "member"}' | tr -dc 0-9)
editor_token=$(api POST /accounts/$editor/token | cut -d'"' -f4)
api PUT $story/members/$editor '{"role": "editor"}'
token=$editor_token
api GET "$story/warnings?fact=drowned"
```

```json
{"total":1,"items":[{"mention":1,"scene":"pond","fact":"drowned","line":"Ada never could swim.","route":["gate","cellar","pond"],"choices":[2,4],"fixes":["gate","cellar"],"affects_choices":false}],"unreachable":[],"never_open":[],"suggested":"cellar"}
```

A reveal in either of the `fixes` would clear the warning, and the cellar is `suggested` because it keeps
the secret longer. Editors only read a story, so she passes that on to a writer.

```sh
token=$ADMIN_TOKEN
api PUT $story/scenes/cellar/reveals/drowned
api GET $story/warnings
api GET $story/scenes/pond/knowledge
```

```json
{"total":0,"items":[],"unreachable":[],"never_open":[]}
{"is_reachable":true,"certain":["drowned"],"possible":["drowned"]}
```

## Requests
Every request but `GET /healthz` carries a bearer token. `ADMIN_TOKEN` is the only token of account 1,
which is staff. To replace it, change the setting and restart, since asking for another gets 409.

| Request | Body | Who may send it |
|-|-|-|
| `POST /accounts` | `name`, `role` (`member` or `staff`) | staff |
| `POST /accounts/:id/token`, which ends the last token | | staff |
| `POST /stories`, `GET /stories` | `title` | any account |

The rest begin with `/stories/:story`. A story's editors, writers and owner may use every `GET`, its owner
may do all that a writer may, and anyone else gets 404.

| Request | Body | Who may change it |
|-|-|-|
| `GET`, `PATCH` or `DELETE` of the story itself | `title` | a writer renames, the owner deletes |
| `GET /members`, `PUT` or `DELETE /members/:account` | `role` (`writer` or `editor`) | the owner |
| `POST /leave` | | a writer or an editor |
| `GET /scenes`, `GET`, `PUT` or `DELETE /scenes/:scene` | `text` | a writer |
| `PUT /opening` | `scene` | a writer |
| `POST /scenes/:scene/choices`, `DELETE /choices/:id` | `leads_to`, `label`, `needs`, `unless` | a writer |
| `PUT /choices/:id/conditions`, where `{}` clears them | `needs`, `unless` | a writer |
| `GET /facts`, `PUT` or `DELETE /facts/:fact` | `description` | a writer |
| `PUT` or `DELETE /scenes/:scene/reveals/:fact` | | a writer |
| `POST /scenes/:scene/mentions`, `DELETE /mentions/:id` | `fact`, `line` | a writer |
| `GET /scenes/:scene/knowledge` | | |
| `GET /warnings`, `GET /warnings?fact=:fact` | | |

Lists come in pages. Pass a reply's `next` as `?after=`, and `?limit=` for fewer items. A write that's sent
again with the same `Idempotency-Key` header is done once, unless it asks for a token.

## The two reports
Both answer 409 until the story has an opening.

**Knowledge** is what the player knows on arriving at a scene, before its own reveals. A fact is `possible`
if some route there reveals it first, and also `certain` if they all do. `is_reachable` says whether there's any route.

**Warnings** come up to 50 to a page, and `total` counts them all.
- `route` is a shortest one without the reveal, and `choices` has the ids that it takes. Of two that are
  equally short, it's the one with the older choice where they first part.
- `fixes` are in the order that the route first visits them. If `affects_choices` is true, a condition names
  the fact. A fix may then cause other warnings, cut off a scene or stop the reports, so read the report again.
- `unreachable` lists the scenes that no route leads to, whose mentions get no warning. `never_open` lists
  the choices in the other scenes that no route can take. Both always cover the whole story.
- `?fact=` gives only that fact's warnings, and adds `suggested`. That's the last of the first warning's
  fixes that clears them all. It's left out if there's no such fix, or if a reveal there would cut off a scene
  or stop the reports, and no other scene is then tried. It may still cause another fact's warnings.

## Limits
- A scene's or a fact's name is 1 to 48 of `a-z`, `0-9`, `-` and `_`. A scene's text has up to 10,000
  characters, a title 200, and a label, a description or a line 300. A choice's conditions name up to 8 facts,
  and none in both lists.
- A story holds 5,000 scenes, 20,000 choices, 2,000 facts, 50,000 reveals, 20,000 mentions and 200 members,
  and an account owns 1,000 stories. Past one of those counts, a write gets 409. A full story's report takes
  about a second, or a few with many conditions.
- An account's reports are worked out one at a time, and it may have four in progress on each server.
  Another gets 429 `too_many_reports`, with `Retry-After`.
- Replies stay in the server's memory until they're read. With `STET_MEMORY=2G`, an account that left twenty
  replies of 27 MB unread got 503 for its next large report, while another account's reports still came at once.
  The server may instead make room by cutting off a reply that has gone unread for a while.
- A page of warnings ends early once finding its fixes has taken 10 billion steps of search, which is about
  4 seconds. That takes thousands of scenes in tangled loops. The page still has at least one warning, so
  follow `next` and don't count the items. A page of one fact's warnings never ends early.

### How many conditions a story can have
To be exact, a report tries each scene with each set of facts that the player can bring to it. It counts only
the facts that a condition names, there or in a scene further on. One scene with one such set is a *situation*.
A story may have 25,000 situations, which offer 100,000 choices between them, counting the shut ones. Past that
you can still write, but both reports answer 409 `too_many_situations`.

A story with no conditions always fits, and locked doors that come one after another are cheap. But each key
that the player may or may not have found doubles the count. A hall with 11 rooms that can be searched in any
order, each with the key to its own vault, makes 24,587 situations, and a twelfth is too many. To have fewer,
let the keys be found in a fixed order, let one open several doors, or remove the choices that lead back to
a finished chapter. Shutting those choices isn't enough.

## What's proved, and what's tested
### Proved
These hold for every report that's given, and for routes of any length. They're proved from a story's rows,
as they were read, to the fields of the reply.
- `certain`, `possible`, `unreachable` and `never_open` list exactly what's said above.
- A mention gets a warning exactly when some route reaches it without the reveal, and `total` counts those.
- A warning quotes its mention. Its route can be played, omits the reveal, and is the shortest, as above.
- Its fixes are exactly the scenes where one added reveal clears it, each once and in order.
- `affects_choices` is true exactly when a condition names the fact. If none does, a reveal of it causes no warning.
- Following `next` through the full report of an unchanging story gives each warning once. A page ends early
  only once its count of steps is over the limit. A fact's pages have just that fact's share of those warnings.
- `suggested` is chosen and left out as above. A reveal there clears all of the fact's warnings, keeps every
  reachable scene reachable, and passes the check on situations. That this check counts rightly is only tested.
- Working out a report ends, and doesn't crash. That says nothing of time or memory.

These rules of access are proved too. They show that the checks are made, but not that the right role or
token is looked up.
- A request writes nothing until its token has been checked again in the same transaction.
- Nor does it write until its caller has passed there as a writer or an owner, unless it's creating a story,
  leaving one, or is staff's work on accounts.

It's also proved that a report has finished reading the database before its long work starts.

### Checked at run time
- The database checks on every write that a story names no scene or fact that it doesn't have, and that
  account 1 has no stored token.
- The server library admits only a story's members, and limits each statement to that story's rows.

### Only tested
- **Saving, reading and sending.** The proofs assume that the right rows were read, from one moment and in
  the order of their ids, and they leave out the request and the JSON. So whole replies are compared with a model
  that plays each story in every way, while random stories get every kind of edit.
- **Access.** Each role can do only what the tables above say, and only an account's latest token works.
  Outsiders get the same bytes whether or not someone else's story exists, though timing isn't compared.
- **Requests that overlap** get the answers that they'd get one after the other.
- **The limits** refuse just what they should. Retries and upgrades from older databases are tested too.
- **Time.** The largest and the slowest stories that we could build get each report within 10 seconds, and
  meanwhile another account's requests take under 2. Deleting a large story, a scene or a fact takes under 10.
  That depends on how Postgres chooses between indexes, and was tried on version 15.
