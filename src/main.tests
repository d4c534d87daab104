// These tests run the real server beside an empty database, on a simulated network and clock.
import json
import random
import sql
import server/access_test { Customer }
import server/db { Schema }
import server/scenarios { Reply, anonymous }
import server/test_db
import server/two_worlds
import ./clients { Desk, add_member, add_story, admin, new_desk, race }
import ./model { Story, fact_names, scene_names }
import ./test_server { server_keys, with_server }

with scenarios

with Keys, KeyChecks = server_keys()

test "only staff hand out tokens, and a new token ends the last one" {
  with_server(() => {
    ann = add_member("ann")
    expect ann.get("/stories").status() == 200 and anonymous().get("/stories").status() == 401
    expect ann.post("/accounts", `{"name":"bo","role":"staff"}`).status() == 403
    expect ann.post("/accounts/2/token", "").status() == 403
    expect admin().post("/accounts/2/token", "").status() == 201
    expect ann.get("/stories").status() == 401
  })
}

test "a story is listed only for its members" {
  with_server(() => {
    (ann, bo) = (add_member("ann"), add_member("bo"))
    expect ann.post("/stories", `{"title":"The Mill Pond"}`).status() == 201
    expect ann.post("/stories", `{"title":""}`).status() == 400
    expect ann.get("/stories").text_at("items.0.title") == "The Mill Pond"
    expect bo.get("/stories").int_at("items.size") == 0
  })
}

// Accounts are numbered from 2, in the order that they're added.
test "the owner says who writes and who edits, and stays the owner" {
  with_server(() => {
    (ann, bo, cy) = (add_member("ann"), add_member("bo"), add_member("cy"))
    story = add_story(ann)
    expect bo.get(story).status() == 404
    expect ann.put("{story}/members/3", `{"role":"writer"}`).status() == 204
    expect ann.put("{story}/members/4", `{"role":"editor"}`).status() == 204
    expect ann.put("{story}/members/5", `{"role":"editor"}`).status() == 404
    expect ann.put("{story}/members/4", `{"role":"owner"}`).status() == 400
    expect cy.get("{story}/members").json_at("items.1") == `{"account":3,"role":"writer"}`

    expect bo.patch(story, `{"title":"The Weir"}`).status() == 204
    expect cy.patch(story, `{"title":"Mine"}`).status() == 403
    expect cy.get(story).text_at("title") == "The Weir"
    expect bo.put("{story}/members/4", `{"role":"writer"}`).status() == 403
    expect bo.delete("{story}/members/4").status() == 403 and bo.delete(story).status() == 403

    expect ann.put("{story}/members/2", `{"role":"editor"}`).status() == 409
    expect ann.delete("{story}/members/2").status() == 409
    expect ann.post("{story}/leave", "").status() == 409
    expect cy.post("{story}/leave", "").status() == 204 and cy.get(story).status() == 404
    expect ann.delete("{story}/members/3").status() == 204 and bo.get(story).status() == 404
    expect ann.delete(story).status() == 204 and ann.get(story).status() == 404
  })
}

test "owning one story gives no more rights in another" {
  with_server(() => {
    desk = new_desk()
    desk.add_one_of_each()
    edited = desk.new_editor()
    own = Desk { story: add_story(edited.client), client: edited.client }
    own.add_one_of_each()
    before = desk.get("/warnings").body
    for path in ["/choices/1", "/mentions/1", "/facts/drowned", "/scenes/hall", ""] {
      expect edited.delete(path).status() == 403 and own.delete(path).status() == 204
      expect edited.get("/warnings").body == before
    }
  })
}

test "a deleted story leaves no rows behind" {
  with_server(() => {
    desk = new_desk()
    desk.add_one_of_each()
    _ = desk.invite("bo", "writer")
    expect desk.delete("").status() == 204
    expect test_db.rows("""
      select id from story union select tenant from st_seat
      union select story_id from scene union select story_id from choice
      union select story_id from fact union select story_id from reveal
      union select story_id from mention union select story_id from condition
      """)
      .is_empty()
  })
}

test "a writer enters scenes and links them" {
  with_server(() => {
    desk = new_desk()
    desk.add_scenes(["gate", "hall"])
    id = desk.link("gate", "hall").int_at("id")
    expect desk.put("/scenes/gate", `{"text":"It creaks."}`).status() == 204
    expect desk.get("/scenes/gate").text_at("text") == "It creaks."
    expect desk.get("/scenes/gate").json_at("choices")
      == `[{"id":1,"leads_to":"hall","label":"Go on","needs":[],"unless":[]}]`
    expect desk.get("/scenes").json_at("items") == `[{"name":"gate"},{"name":"hall"}]`
    expect desk.get("").text_at("opening") == "gate"
    expect desk.delete("/choices/{id}").status() == 204
      and desk.delete("/choices/{id}").status() == 404
    expect desk.put("/scenes/Gate", `{"text":""}`).status() == 400
    expect desk.put("/scenes/gate", `{"text":"\u0000"}`).status() == 400
  })
}

test "a writer who puts a badly formed name is told what a name may hold" {
  with_server(() => {
    desk = new_desk()
    editor = desk.new_editor()
    outsider = desk.new_outsider()
    for (kind, body) in [("scenes", `{"text":""}`), ("facts", `{"description":"A key."}`)] {
      for name in ["Attic", "old%20key", "caf%C3%A9", "a.b", "a".repeat(49)] {
        path = "/{kind}/{name}"
        refusal = desk.put(path, body)
        expect refusal.status() == 400 and refusal.contains("1 to 48 of a-z, 0-9, - and _")
        expect editor.put(path, body).status() == 403 and outsider.put(path, body).status() == 404
        expect desk.delete(path).status() == 404
      }

      expect desk.put("/{kind}/{"a".repeat(48)}", body).status() == 204
      expect desk.get("/{kind}").int_at("items.size") == 1
    }
  })
}

test "a story never leads to a scene that it doesn't have" {
  with_server(() => {
    (desk, other) = (new_desk(), new_desk("bo"))
    desk.add_scenes(["gate", "hall"])
    other.add_scenes(["cellar"])
    expect desk.link("gate", "cellar").text_at("code") == "no_such_scene"
    expect desk.link("cellar", "gate").text_at("code") == "no_such_scene"
    expect desk.put("/opening", `{"scene":"cellar"}`).text_at("code") == "no_such_scene"
    expect desk.delete("/scenes/gate").text_at("code") == "is_opening"
    expect desk.link("gate", "hall").status() == 201 and desk.delete("/scenes/hall").status() == 204
    expect desk.get("/scenes/gate").int_at("choices.size") == 0
    expect desk.delete("").status() == 204 and other.get("/scenes/cellar").status() == 200
  })
}

test "a scene that's deleted while it's being linked leaves no choice behind" (pauses: [u8; 2]) {
  with_server(() => {
    desk = new_desk()
    desk.add_scenes(["gate", "hall"])
    statuses = race(pauses, i => {
      if i == 0 { desk.link("gate", "hall").status() } else { desk.delete("/scenes/hall").status() }
    })

    expect statuses == [201, 204] or statuses == [404, 204]
    expect desk.get("/scenes/gate").int_at("choices.size") == 0
  })
}

test "a retry doesn't add a choice twice, even if a reply is lost" {
  with_server(() => {
    desk = new_desk()
    desk.add_scenes(["gate", "hall"])
    retrying = desk.used_by(desk.client.with_header("idempotency-key", "k"))
    _ = simulate(only: [:lost_reply], () => retrying.link("gate", "hall"))
    expect retrying.link("gate", "hall").status() == 201
    expect desk.get("/scenes/gate").int_at("choices.size") == 1
  })
}

test "a scene reveals and mentions only facts that the story has" {
  with_server(() => {
    (desk, other) = (new_desk(), new_desk("bo"))
    desk.add_scenes(["gate"])
    desk.add_fact("drowned")
    other.add_fact("locket")
    expect desk.add_reveal("gate", "locket").text_at("code") == "no_such_fact"
    expect desk.mention("gate", "locket").text_at("code") == "no_such_fact"
    expect desk.add_reveal("hall", "drowned").text_at("code") == "no_such_scene"
    expect desk.mention("hall", "drowned").text_at("code") == "no_such_scene"

    for _ in 0..2 { expect desk.add_reveal("gate", "drowned").status() == 204 }
    id = desk.mention("gate", "drowned", "Poor Ada.").int_at("id")
    expect desk.get("/scenes/gate").json_at("reveals") == `["drowned"]`
    expect desk.get("/scenes/gate").json_at("mentions")
      == `[{"id":1,"fact":"drowned","line":"Poor Ada."}]`
    expect desk.get("/facts").json_at("items")
      == `[{"name":"drowned","description":"Something happened."}]`

    expect desk.delete("/facts/drowned").text_at("code") == "is_mentioned"
    expect desk.delete("/mentions/{id}").status() == 204
      and desk.delete("/facts/drowned").status() == 204
    expect desk.get("/scenes/gate").json_at("reveals") == "[]"
  })
}

test "each story numbers its own choices and mentions, and never uses an id again" {
  with_server(() => {
    (desk, other) = (new_desk(), new_desk("bo"))
    desk.add_one_of_each()
    other.add_one_of_each()
    expect desk.delete("/choices/1").status() == 204 and desk.delete("/mentions/1").status() == 204
    expect desk.link("gate", "hall").int_at("id") == 2
    expect desk.mention("hall", "drowned").int_at("id") == 2
    expect other.get("/scenes/gate").int_at("choices.0.id") == 1
    expect other.get("/scenes/hall").int_at("mentions.0.id") == 1
  })
}

// The admin, at the story that the database started with.
fn stored_desk() -> Desk {
  Desk { client: admin(), story: "/stories/{admin().get("/stories").text_at("items.0.id")}" }
}

const story_with_shared_ids: Sql = """
  insert into story values ('tenant:72b2b9747d59f31e92a18bd3c1bdb40c', 'The Mill Pond');
  insert into st_seat (tenant, who, role) select id, '1', 'owner' from story;
  insert into scene select id, 'gate', '' from story;
  insert into fact select id, 'drowned', 'Ada drowned.' from story;
  insert into choice select 4163, id, 'gate', 'gate', 'Wait' from story;
  insert into mention select 77, id, 'gate', 'drowned', 'Poor Ada.' from story
  """

test "a story from when ids were shared keeps them, and its new ones come after" {
  test_db.run(main, database.Migrations.steps[..7], inserts: [story_with_shared_ids], () => {
    desk = stored_desk()
    expect desk.link("gate", "gate").int_at("id") == 1_000_000_001
    expect desk.mention("gate", "drowned").int_at("id") == 1_000_000_001
    gate = desk.get("/scenes/gate")
    expect gate.int_at("choices.0.id") == 4163 and gate.int_at("mentions.0.id") == 77
    expect gate.json_at("choices.0.needs") == "[]" and gate.json_at("choices.0.unless") == "[]"
  })
}

// The gate leads to the hall, and from there to the pond by the library or the cellar. The pond
// loops back to the hall, and nothing leads to the attic. The hall reveals the storm, and the
// library the drowned woman.
fn ghost_story(name: Str = "ann") -> Desk {
  desk = new_desk(name)
  desk.add_scenes(["gate", "hall", "library", "cellar", "pond", "attic"])
  for (from, to) in [
    ("gate", "hall"),
    ("hall", "library"),
    ("hall", "cellar"),
    ("library", "pond"),
    ("cellar", "pond"),
    ("pond", "hall"),
    ("attic", "pond"),
  ] {
    expect desk.link(from, to).status() == 201
  }

  for (scene, fact) in [("hall", "storm"), ("library", "drowned"), ("attic", "locket")] {
    desk.add_fact(fact)
    expect desk.add_reveal(scene, fact).status() == 204
  }

  desk
}

test "what's known on arriving follows the branches and the loop" {
  with_server(() => {
    desk = ghost_story()
    expect desk.get("/scenes/gate/knowledge").body
      == `{"is_reachable":true,"certain":[],"possible":[]}`
    expect desk.get("/scenes/hall/knowledge").body
      == `{"is_reachable":true,"certain":[],"possible":["drowned","storm"]}`
    expect desk.get("/scenes/pond/knowledge").body
      == `{"is_reachable":true,"certain":["storm"],"possible":["drowned","storm"]}`
    expect desk.get("/scenes/attic/knowledge").body
      == `{"is_reachable":false,"certain":[],"possible":[]}`
    expect desk.get("/scenes/crypt/knowledge").status() == 404

    expect desk.put("/opening", `{"scene":"attic"}`).status() == 204
    expect desk.get("/scenes/pond/knowledge").json_at("certain") == `["locket"]`
  })
}

test "a story with no opening gets no report" {
  with_server(() => {
    desk = new_desk()
    expect desk.put("/scenes/gate", `{"text":""}`).status() == 204
    expect desk.get("/scenes/gate/knowledge").text_at("code") == "no_opening"
    expect desk.get("/warnings").text_at("code") == "no_opening"
  })
}

test "a premature mention comes with a route, and each of its fixes clears it" {
  with_server(() => {
    desk = ghost_story()
    _ = desk.mention("pond", "drowned", "Ada never could swim.")
    _ = desk.mention("pond", "storm")
    _ = desk.mention("attic", "drowned")
    report = desk.get("/warnings")
    expect report.int_at("total") == 1 and report.json_at("unreachable") == `["attic"]`
    expect report.json_at("items")
      == `[{"mention":1,"scene":"pond","fact":"drowned","line":"Ada never could swim.",`
        + `"route":["gate","hall","cellar","pond"],"choices":[1,3,5],"fixes":["gate","hall","cellar"],`
        + `"affects_choices":false}]`

    for fix in ["gate", "hall", "cellar"] {
      expect desk.add_reveal(fix, "drowned").status() == 204
      expect desk.get("/warnings").body
        == `{"total":0,"items":[],"unreachable":["attic"],"never_open":[]}`
      expect desk.delete("/scenes/{fix}/reveals/drowned").status() == 204
      expect desk.get("/warnings").body == report.body
    }
  })
}

test "where two equally short routes part, a warning takes the choice that was entered first" {
  with_server(() => {
    desk = new_desk()
    desk.add_scenes(["gate", "cellar", "library", "pond"])
    _ = desk.link("cellar", "pond")  // The oldest choice of all doesn't decide it.
    to_library = desk.link("gate", "library").int_at("id")
    _ = desk.link("gate", "cellar")
    _ = desk.link("library", "pond")
    desk.add_fact("drowned")
    _ = desk.mention("pond", "drowned")
    expect desk.get("/warnings").json_at("items.0.route") == `["gate","library","pond"]`

    _ = desk.link("gate", "library")
    expect desk.get("/warnings").json_at("items.0.route") == `["gate","library","pond"]`
    _ = desk.delete("/choices/{to_library}")
    expect desk.get("/warnings").json_at("items.0.route") == `["gate","cellar","pond"]`
  })
}

// Postgres may put a new row in an old one's place, which a short test never makes it do.
const story_stored_backwards: sql.Sql = """
  insert into story values ('tenant:72b2b9747d59f31e92a18bd3c1bdb40c', 'The Mill Pond');
  insert into st_seat (tenant, who, role) select id, '1', 'owner' from story;
  insert into scene select id, unnest(array['gate', 'cellar', 'library', 'pond']), '' from story;
  update story set opening = 'gate';
  insert into fact select id, 'drowned', 'Ada drowned.' from story;
  insert into choice select 4, id, 'cellar', 'pond', 'Go on' from story;
  insert into choice select 3, id, 'library', 'pond', 'Go on' from story;
  insert into choice select 2, id, 'gate', 'cellar', 'Go down' from story;
  insert into choice select 1, id, 'gate', 'library', 'Go up' from story;
  insert into mention select 2, id, 'pond', 'drowned', 'Poor Ada.' from story;
  insert into mention select 1, id, 'pond', 'drowned', 'Ada!' from story
  """

test "routes and pages go by ids, whatever order the rows are stored in" {
  test_db.run(main, database.Migrations.steps, inserts: [story_stored_backwards], () => {
    desk = stored_desk()
    first = desk.get("/warnings?limit=1")
    expect first.json_at("items.0.route") == `["gate","library","pond"]`
    expect first.int_at("items.0.mention") == 1 and first.int_at("next") == 1
    expect desk.get("/warnings?after=1").int_at("items.0.mention") == 2
    expect desk.get("/scenes/gate").int_at("choices.0.id") == 1
    expect desk.get("/scenes/pond").int_at("mentions.0.id") == 1
  })
}

test "paging misses no warning, even if earlier ones are fixed on the way" {
  with_server(() => {
    desk = ghost_story()
    for fact in ["locket", "storm", "locket", "drowned", "storm", "drowned", "storm"] {
      _ = desk.mention("pond", fact)
    }

    first = desk.get("/warnings?limit=2")
    expect first.int_at("total") == 4 and first.int_at("items.size") == 2
    expect first.int_at("items.0.mention") == 1 and first.int_at("items.1.mention") == 3

    _ = desk.add_reveal("gate", "locket")
    second = desk.get("/warnings?limit=2&after={first.int_at("next")}")
    expect second.int_at("items.0.mention") == 4 and second.int_at("items.1.mention") == 6
    expect second.int_at("total") == 2 and not second.contains(`"next"`)
    expect desk.get("/warnings?limit=0").status() == 400
  })
}

test "a report sees a story as it was at one moment, while a writer changes it" (pauses: [u8; 2]) {
  with_server(() => {
    desk = ghost_story()
    _ = desk.mention("pond", "drowned")
    before = desk.get("/warnings").body
    replies = race(pauses, i => {
      if i == 0 { desk.get("/warnings") } else { desk.delete("/scenes/cellar") }
    })

    after = desk.get("/warnings")
    expect replies[1].status() == 204 and after.int_at("total") == 0
    expect replies[0].body == before or replies[0].body == after.body
  })
}

fn random_story(seed: u64) -> Story {
  var rng = random.new(seed)
  var story = Story { opening: rng.below(model.scene_count), choices: [], reveals: [] }
  for _ in 0..13 {
    story.choices.push(model.Choice {
      from: rng.below(model.scene_count),
      to: rng.below(model.scene_count),
    })
  }

  for _ in 0..5 {
    story.reveals.push((rng.below(model.scene_count), rng.below(model.fact_count)))
  }

  story
}

// Enters the story, with a mention of every fact in every scene.
fn enter(story: Story, writer: Str) -> Desk {
  desk = new_desk(writer)
  desk.add_scenes(scene_names.map(name => name[..]))
  _ = desk.put("/opening", json.object().put("scene", scene_names[story.opening]).finish())
  for choice in story.choices {
    _ = desk.link(scene_names[choice.from], scene_names[choice.to])
  }

  for fact in fact_names {
    desk.add_fact(fact)
    for scene in scene_names { _ = desk.mention(scene, fact) }
  }

  for (scene, fact) in story.reveals { _ = desk.add_reveal(scene_names[scene], fact_names[fact]) }
  desk
}

fn numbers_at(reply: Reply, path: Str, names: [Text]) -> List<Int> {
  json.decode<List<Text>>(reply.json_at(path))
    .map(name => names.find(name) else panic("an unknown name"))
}

fn expect_warning(story: Story, report: Reply, at: Int, scene: Int, fact: Int) {
  expect report.text_at("items.{at}.scene") == scene_names[scene]
  expect report.text_at("items.{at}.fact") == fact_names[fact]
  expect numbers_at(report, "items.{at}.route", scene_names)
    == story.first_route_without(fact, scene)?.scenes
  expect numbers_at(report, "items.{at}.fixes", scene_names).sorted() == story.fixes(fact, scene)
}

test "the replies agree with playing each story in every way" {
  set_time_limit(5m)
  with_server(() => {
    for seed in 0..12 {
      story = random_story(u64(seed))
      desk = enter(story, "writer {seed}")
      report = desk.get("/warnings")
      var count = 0
      for fact in 0..model.fact_count {
        for scene in 0..model.scene_count {
          if not story.is_exposed(fact, scene) { continue }
          expect_warning(story, report, count, scene, fact)
          count += 1
        }
      }

      expect report.int_at("total") == count and report.int_at("items.size") == count
      for scene, name in scene_names {
        (arrivals, reply) = (story.arrivals_at(scene), desk.get("/scenes/{name}/knowledge"))
        expect numbers_at(report, "unreachable", scene_names).has(scene) == arrivals.is_empty()
        for fact in 0..model.fact_count {
          is_possible = arrivals.any(knows => knows[fact])
          expect numbers_at(reply, "possible", fact_names).has(fact) == is_possible
          expect numbers_at(reply, "certain", fact_names).has(fact)
            == (is_possible and arrivals.all(knows => knows[fact]))
        }
      }
    }
  })
}

fn set_up_studio(name: Str) -> Customer {
  desk = new_desk(name)
  (gate, hall, fact) =
    ("{name.lower_ascii()}-gate", "{name.lower_ascii()}-hall", "{name.lower_ascii()}-ghost")
  desk.add_scenes([gate, hall])
  desk.add_fact(fact)
  expect desk.link(gate, hall).status() == 201 and desk.add_reveal(hall, fact).status() == 204
  expect desk.link(hall, gate).status() == 201
  clues = List.filled_by(4, number => "{fact}-{number}")
  for clue in clues { desk.add_fact(clue) }
  expect desk.link_if(hall, gate, needs: clues[..2], unless: clues[2..]).status() == 201
  expect desk.mention(hall, fact, "{name} has seen her.").status() == 201
  writer = desk.invite("{name} writer", "writer").0.client
  editor = desk.invite("{name} editor", "editor").0.client
  (leaver, leaver_id) = desk.invite("{name} leaver", "writer")
  dismissal = desk.client.new_request("DELETE", "{desk.story}/members/{leaver_id}", "")
  Customer {
    people: [desk.client, writer, editor],
    refused: [
      (editor, "POST PUT PATCH DELETE /stories/:story/* except /stories/:story/leave"),
      (writer, "PUT DELETE /stories/:story/members/*"),
      (writer, "DELETE /stories/:story"),
    ],
    leavers: [(leaver.client, dismissal)],
  }
}

// This finds each route by itself, and fails if someone can see or change a story that isn't
// theirs, or do more than their role allows.
test "each route keeps stories apart" {
  set_time_limit(10m)
  access_test.run(with_server, set_up_studio, [
    // An owner may add any account to their own story, even one that works on another.
    :shared_input("PUT /stories/:story/members/:account", "account"),
    :untested("/accounts/*"),  // Only staff can call these, as the first test shows.
  ])
}

// Ann's story exists in only one of two worlds, and Bo has to get the same bytes in both.
test "nothing that an outsider is sent depends on someone else's story" {
  set_time_limit(10m)
  two_worlds.run(with_server, worlds => {
    (ann, bo) = (add_member("ann"), new_desk("bo"))
    bo.add_one_of_each()
    outsiders = [copy bo.client, admin()]
    story = worlds.secretly(owner: ann, outsiders, () => {
      secret = Desk { story: add_story(ann), client: ann }
      secret.add_one_of_each()
      secret.get("")
    })

    bo.add_one_of_each()
    for outsider in outsiders {
      expect outsider.post("/stories/{story.text_at("id")}/leave", "").status() == 404
    }
  })
}
