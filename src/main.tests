// These tests run the real server beside an empty database, on a simulated network and clock.
import json
import keys
import random
import sql
import server/db { Schema }
import server/scenarios { Reply }
import server/test_db
import ./clients { Desk, new_desk, race, stored_desk }
import ./model { Story, fact_names, scene_names }
import ./test_server { server_keys, with_server }

with scenarios

with Keys, keys.KeyChecks = server_keys()

// The gate leads to the hall, and from there to the pond by the library or the cellar. The pond
// loops back to the hall, and nothing leads to the attic. The hall reveals the storm, and the
// library the drowned woman.
fn ghost_story(name: Str = "ann") -> Desk {
  desk = new_desk(name)
  desk.add_scenes(["gate", "hall", "library", "cellar", "pond", "attic"])
  for (from, to) in [
    ("gate", "hall"),
    ("hall", "library"),
    ("hall", "cellar"),
    ("library", "pond"),
    ("cellar", "pond"),
    ("pond", "hall"),
    ("attic", "pond"),
  ] {
    expect desk.link(from, to).status() == 201
  }

  for (scene, fact) in [("hall", "storm"), ("library", "drowned"), ("attic", "locket")] {
    desk.add_fact(fact)
    expect desk.add_reveal(scene, fact).status() == 204
  }

  desk
}

test "what's known on arriving follows the branches and the loop" {
  with_server(() => {
    desk = ghost_story()
    expect desk.get("/scenes/gate/knowledge").body
      == `{"is_reachable":true,"certain":[],"possible":[]}`
    expect desk.get("/scenes/hall/knowledge").body
      == `{"is_reachable":true,"certain":[],"possible":["drowned","storm"]}`
    expect desk.get("/scenes/pond/knowledge").body
      == `{"is_reachable":true,"certain":["storm"],"possible":["drowned","storm"]}`
    expect desk.get("/scenes/attic/knowledge").body
      == `{"is_reachable":false,"certain":[],"possible":[]}`
    expect desk.get("/scenes/crypt/knowledge").status() == 404

    expect desk.put("/opening", `{"scene":"attic"}`).status() == 204
    expect desk.get("/scenes/pond/knowledge").json_at("certain") == `["locket"]`
  })
}

test "a story with no opening gets no report" {
  with_server(() => {
    desk = new_desk()
    expect desk.put("/scenes/gate", `{"text":""}`).status() == 204
    expect desk.get("/scenes/gate/knowledge").text_at("code") == "no_opening"
    expect desk.get("/warnings").text_at("code") == "no_opening"
  })
}

test "a premature mention comes with a route, and each of its fixes clears it" {
  with_server(() => {
    desk = ghost_story()
    _ = desk.mention("pond", "drowned", "Ada never could swim.")
    _ = desk.mention("pond", "storm")
    _ = desk.mention("attic", "drowned")
    report = desk.get("/warnings")
    expect report.int_at("total") == 1 and report.json_at("unreachable") == `["attic"]`
    expect report.json_at("items")
      == `[{"mention":1,"scene":"pond","fact":"drowned","line":"Ada never could swim.",`
        + `"route":["gate","hall","cellar","pond"],"choices":[1,3,5],"fixes":["gate","hall","cellar"],`
        + `"affects_choices":false}]`

    for fix in ["gate", "hall", "cellar"] {
      expect desk.add_reveal(fix, "drowned").status() == 204
      expect desk.get("/warnings").body
        == `{"total":0,"items":[],"unreachable":["attic"],"never_open":[]}`
      expect desk.delete("/scenes/{fix}/reveals/drowned").status() == 204
      expect desk.get("/warnings").body == report.body
    }
  })
}

test "where two equally short routes part, a warning takes the choice that was entered first" {
  with_server(() => {
    desk = new_desk()
    desk.add_scenes(["gate", "cellar", "library", "pond"])
    _ = desk.link("cellar", "pond")  // The oldest choice of all doesn't decide it.
    to_library = desk.link("gate", "library").int_at("id")
    _ = desk.link("gate", "cellar")
    _ = desk.link("library", "pond")
    desk.add_fact("drowned")
    _ = desk.mention("pond", "drowned")
    expect desk.get("/warnings").json_at("items.0.route") == `["gate","library","pond"]`

    _ = desk.link("gate", "library")
    expect desk.get("/warnings").json_at("items.0.route") == `["gate","library","pond"]`
    _ = desk.delete("/choices/{to_library}")
    expect desk.get("/warnings").json_at("items.0.route") == `["gate","cellar","pond"]`
  })
}

// Postgres may put a new row in an old one's place, which a short test never makes it do.
const story_stored_backwards: sql.Sql = """
  insert into story values ('tenant:72b2b9747d59f31e92a18bd3c1bdb40c', 'The Mill Pond');
  insert into st_seat (tenant, who, role) select id, '1', 'owner' from story;
  insert into scene select id, unnest(array['gate', 'cellar', 'library', 'pond']), '' from story;
  update story set opening = 'gate';
  insert into fact select id, 'drowned', 'Ada drowned.' from story;
  insert into choice select 4, id, 'cellar', 'pond', 'Go on' from story;
  insert into choice select 3, id, 'library', 'pond', 'Go on' from story;
  insert into choice select 2, id, 'gate', 'cellar', 'Go down' from story;
  insert into choice select 1, id, 'gate', 'library', 'Go up' from story;
  insert into mention select 2, id, 'pond', 'drowned', 'Poor Ada.' from story;
  insert into mention select 1, id, 'pond', 'drowned', 'Ada!' from story
  """

test "routes and pages go by ids, whatever order the rows are stored in" {
  test_db.run(main, database.Migrations.steps, inserts: [story_stored_backwards], () => {
    desk = stored_desk()
    first = desk.get("/warnings?limit=1")
    expect first.json_at("items.0.route") == `["gate","library","pond"]`
    expect first.int_at("items.0.mention") == 1 and first.int_at("next") == 1
    expect desk.get("/warnings?after=1").int_at("items.0.mention") == 2
    expect desk.get("/scenes/gate").int_at("choices.0.id") == 1
    expect desk.get("/scenes/pond").int_at("mentions.0.id") == 1
  })
}

test "paging misses no warning, even if earlier ones are fixed on the way" {
  with_server(() => {
    desk = ghost_story()
    for fact in ["locket", "storm", "locket", "drowned", "storm", "drowned", "storm"] {
      _ = desk.mention("pond", fact)
    }

    first = desk.get("/warnings?limit=2")
    expect first.int_at("total") == 4 and first.int_at("items.size") == 2
    expect first.int_at("items.0.mention") == 1 and first.int_at("items.1.mention") == 3

    _ = desk.add_reveal("gate", "locket")
    second = desk.get("/warnings?limit=2&after={first.int_at("next")}")
    expect second.int_at("items.0.mention") == 4 and second.int_at("items.1.mention") == 6
    expect second.int_at("total") == 2 and not second.contains(`"next"`)
    expect desk.get("/warnings?limit=0").status() == 400
  })
}

test "a report sees a story as it was at one moment, while a writer changes it" (pauses: [u8; 2]) {
  with_server(() => {
    desk = ghost_story()
    _ = desk.mention("pond", "drowned")
    before = desk.get("/warnings").body
    replies = race(pauses, i => {
      if i == 0 { desk.get("/warnings") } else { desk.delete("/scenes/cellar") }
    })

    after = desk.get("/warnings")
    expect replies[1].status() == 204 and after.int_at("total") == 0
    expect replies[0].body == before or replies[0].body == after.body
  })
}

fn random_story(seed: u64) -> Story {
  var rng = random.new(seed)
  var story = Story { opening: rng.below(model.scene_count), choices: [], reveals: [] }
  for _ in 0..13 {
    story.choices.push(model.Choice {
      from: rng.below(model.scene_count),
      to: rng.below(model.scene_count),
    })
  }

  for _ in 0..5 {
    story.reveals.push((rng.below(model.scene_count), rng.below(model.fact_count)))
  }

  story
}

// Enters the story, with a mention of every fact in every scene.
fn enter(story: Story, writer: Str) -> Desk {
  desk = new_desk(writer)
  desk.add_scenes(scene_names.map(name => name[..]))
  _ = desk.put("/opening", json.object().put("scene", scene_names[story.opening]).finish())
  for choice in story.choices {
    _ = desk.link(scene_names[choice.from], scene_names[choice.to])
  }

  for fact in fact_names {
    desk.add_fact(fact)
    for scene in scene_names { _ = desk.mention(scene, fact) }
  }

  for (scene, fact) in story.reveals { _ = desk.add_reveal(scene_names[scene], fact_names[fact]) }
  desk
}

fn numbers_at(reply: Reply, path: Str, names: [Text]) -> List<Int> {
  json.decode<List<Text>>(reply.json_at(path))
    .map(name => names.find(name) else panic("an unknown name"))
}

fn expect_warning(story: Story, report: Reply, at: Int, scene: Int, fact: Int) {
  expect report.text_at("items.{at}.scene") == scene_names[scene]
  expect report.text_at("items.{at}.fact") == fact_names[fact]
  expect numbers_at(report, "items.{at}.route", scene_names)
    == story.first_route_without(fact, scene)?.scenes
  expect numbers_at(report, "items.{at}.fixes", scene_names).sorted() == story.fixes(fact, scene)
}

test "the replies agree with playing each story in every way" {
  set_time_limit(5m)
  with_server(() => {
    for seed in 0..12 {
      story = random_story(u64(seed))
      desk = enter(story, "writer {seed}")
      report = desk.get("/warnings")
      var count = 0
      for fact in 0..model.fact_count {
        for scene in 0..model.scene_count {
          if not story.is_exposed(fact, scene) { continue }
          expect_warning(story, report, count, scene, fact)
          count += 1
        }
      }

      expect report.int_at("total") == count and report.int_at("items.size") == count
      for scene, name in scene_names {
        (arrivals, reply) = (story.arrivals_at(scene), desk.get("/scenes/{name}/knowledge"))
        expect numbers_at(report, "unreachable", scene_names).has(scene) == arrivals.is_empty()
        for fact in 0..model.fact_count {
          is_possible = arrivals.any(knows => knows[fact])
          expect numbers_at(reply, "possible", fact_names).has(fact) == is_possible
          expect numbers_at(reply, "certain", fact_names).has(fact)
            == (is_possible and arrivals.all(knows => knows[fact]))
        }
      }
    }
  })
}
