// When a report is refused, and how whole reports compare with the model's.
import json
import keys
import random
import server/scenarios { Reply }
import ./clients { Desk, new_desk }
import ./model { fact_names, scene_names }
import ./samples { add_locks, the_mill }
import ./test_server { server_keys, with_server }

with scenarios
with Keys, keys.KeyChecks = server_keys()

test "a story with no opening gets no report" {
  with_server(() => {
    desk = new_desk()
    expect desk.put("/scenes/gate", `{"text":""}`).status() == 204
    expect desk.get("/scenes/gate/knowledge").text_at("code") == "no_opening"
    expect desk.get("/warnings").text_at("code") == "no_opening"
  })
}

test "a story with too many situations gets no reports, but can still be written" {
  with_server(() => {
    desk = new_desk()
    desk.add_scenes(["hall"])
    add_locks(desk, 30)
    for path in ["/warnings", "/scenes/vault-0/knowledge"] {
      refusal = desk.get(path)
      expect refusal.status() == 409 and refusal.text_at("code") == "too_many_situations"
    }

    for lock in 3..30 { expect desk.delete("/scenes/vault-{lock}").status() == 204 }
    known = desk.get("/scenes/vault-0/knowledge")
    expect known.json_at("certain") == `["key-0"]` and known.int_at("possible.size") == 30
  })
}

fn expect_bad_facts_refused(desk: Desk) {
  unknown = desk.get("/warnings?fact=nobody")
  expect unknown.status() == 404 and unknown.text_at("code") == "no_such_fact"
  for query in ["fact=Ada", "fact=", "fact", "fact=%00", "fact=%FF", "fact={"a".repeat(49)}"] {
    expect desk.get("/warnings?{query}").status() == 400
  }
}

test "an unknown or badly formed fact is refused, and an outsider isn't told which" {
  with_server(() => {
    desk = the_mill()
    elsewhere = new_desk("cy")
    elsewhere.add_fact("nobody")
    outsider = desk.used_by(elsewhere.client)
    expect_bad_facts_refused(desk)
    expect desk.get("/warnings?fact=ada&fact=bell").status() == 400

    refusal = outsider.get("/warnings")
    for fact in ["ada", "nobody", "Ada", ""] {
      reply = outsider.get("/warnings?fact={fact}")
      expect reply.status() == 404 and reply.body == refusal.body
    }
  })
}

test "a bad fact is refused before a story with no opening is" {
  with_server(() => {
    desk = new_desk()
    desk.add_fact("ada")
    reply = desk.get("/warnings?fact=ada")
    expect reply.status() == 409 and reply.text_at("code") == "no_opening"
    expect_bad_facts_refused(desk)
  })
}

// Enters the story, with a mention of every fact in every scene.
fn enter(story: model.Story, writer: Str) -> Desk {
  desk = new_desk(writer)
  desk.add_scenes(scene_names.map(name => name[..]))
  _ = desk.put("/opening", json.object().put("scene", scene_names[story.opening]).finish())
  for choice in story.choices {
    _ = desk.link(scene_names[choice.from], scene_names[choice.to])
  }

  for fact in fact_names {
    desk.add_fact(fact)
    for scene in scene_names { _ = desk.mention(scene, fact) }
  }

  for (scene, fact) in story.reveals { _ = desk.add_reveal(scene_names[scene], fact_names[fact]) }
  desk
}

fn numbers_at(reply: Reply, path: Str, names: [Text]) -> List<Int> {
  json.decode<List<Text>>(reply.json_at(path))
    .map(name => names.find(name) else panic("an unknown name"))
}

fn expect_warning(story: model.Story, report: Reply, at: Int, scene: Int, fact: Int) {
  expect report.text_at("items.{at}.scene") == scene_names[scene]
  expect report.text_at("items.{at}.fact") == fact_names[fact]
  expect numbers_at(report, "items.{at}.route", scene_names)
    == story.first_route_without(fact, scene)?.scenes
  expect numbers_at(report, "items.{at}.fixes", scene_names).sorted() == story.fixes(fact, scene)
}

test "the replies agree with playing each story in every way" {
  set_time_limit(5m)
  with_server(() => {
    for seed in 0..12 {
      var rng = random.new(u64(seed))
      story = model.random_story_with(edit rng, choice_count: 13, has_conditions: false)
      desk = enter(story, "writer {seed}")
      report = desk.get("/warnings")
      var count = 0
      for fact in 0..model.fact_count {
        for scene in 0..model.scene_count {
          if not story.is_exposed(fact, scene) { continue }
          expect_warning(story, report, count, scene, fact)
          count += 1
        }
      }

      expect report.int_at("total") == count and report.int_at("items.size") == count
      for scene, name in scene_names {
        (arrivals, reply) = (story.arrivals_at(scene), desk.get("/scenes/{name}/knowledge"))
        expect numbers_at(report, "unreachable", scene_names).has(scene) == arrivals.is_empty()
        for fact in 0..model.fact_count {
          is_possible = arrivals.any(knows => knows[fact])
          expect numbers_at(reply, "possible", fact_names).has(fact) == is_possible
          expect numbers_at(reply, "certain", fact_names).has(fact)
            == (is_possible and arrivals.all(knows => knows[fact]))
        }
      }
    }
  })
}
