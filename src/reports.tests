// When a report is refused, and how whole reports compare with the model's.
import json
import keys
import random
import server/scenarios { Reply }
import ./clients { Desk, new_desk }
import ./model { fact_names, scene_names }
import ./samples { add_locks, the_mill }
import ./test_server { server_keys, with_server }

with scenarios
with Keys, keys.KeyChecks = server_keys()

test "a story with no opening gets no report" {
  with_server(() => {
    desk = new_desk()
    expect desk.put("/scenes/gate", `{"text":""}`).status() == 204
    expect desk.get("/scenes/gate/knowledge").text_at("code") == "no_opening"
    expect desk.get("/warnings").text_at("code") == "no_opening"
  })
}

test "a story with too many situations gets no reports, but can still be written" {
  with_server(() => {
    desk = new_desk()
    desk.add_scenes(["hall"])
    add_locks(desk, 30)
    for path in ["/warnings", "/scenes/vault-0/knowledge"] {
      refusal = desk.get(path)
      expect refusal.status() == 409 and refusal.text_at("code") == "too_many_situations"
    }

    for lock in 3..30 { expect desk.delete("/scenes/vault-{lock}").status() == 204 }
    known = desk.get("/scenes/vault-0/knowledge")
    expect known.json_at("certain") == `["key-0"]` and known.int_at("possible.size") == 30
  })
}

fn expect_bad_facts_refused(desk: Desk) {
  unknown = desk.get("/warnings?fact=nobody")
  expect unknown.status() == 404 and unknown.text_at("code") == "no_such_fact"
  for query in ["fact=Ada", "fact=", "fact", "fact=%00", "fact=%FF", "fact={"a".repeat(49)}"] {
    expect desk.get("/warnings?{query}").status() == 400
  }
}

test "an unknown or badly formed fact is refused, and an outsider isn't told which" {
  with_server(() => {
    desk = the_mill()
    elsewhere = new_desk("cy")
    elsewhere.add_fact("nobody")
    outsider = desk.used_by(elsewhere.client)
    expect_bad_facts_refused(desk)
    expect desk.get("/warnings?fact=ada&fact=bell").status() == 400

    refusal = outsider.get("/warnings")
    for fact in ["ada", "nobody", "Ada", ""] {
      reply = outsider.get("/warnings?fact={fact}")
      expect reply.status() == 404 and reply.body == refusal.body
    }
  })
}

test "a bad fact is refused before a story with no opening is" {
  with_server(() => {
    desk = new_desk()
    desk.add_fact("ada")
    reply = desk.get("/warnings?fact=ada")
    expect reply.status() == 409 and reply.text_at("code") == "no_opening"
    expect_bad_facts_refused(desk)
  })
}

// Enters the story, with a mention of every fact in every scene.
fn enter(story: model.Story, writer: Str) -> Desk {
  desk = new_desk(writer)
  desk.add_scenes(scene_names.map(name => name[..]))
  _ = desk.put("/opening", json.object().put("scene", scene_names[story.opening]).finish())
  for choice in story.choices {
    _ = desk.link(scene_names[choice.from], scene_names[choice.to])
  }

  for fact in fact_names {
    desk.add_fact(fact)
    for scene in scene_names { _ = desk.mention(scene, fact) }
  }

  for (scene, fact) in story.reveals { _ = desk.add_reveal(scene_names[scene], fact_names[fact]) }
  desk
}

fn numbers_at(reply: Reply, path: Str, names: [Text]) -> List<Int> {
  json.decode<List<Text>>(reply.json_at(path))
    .map(name => names.find(name) else panic("an unknown name"))
}

fn expect_warning(story: model.Story, report: Reply, at: Int, scene: Int, fact: Int) {
  expect report.text_at("items.{at}.scene") == scene_names[scene]
  expect report.text_at("items.{at}.fact") == fact_names[fact]
  expect numbers_at(report, "items.{at}.route", scene_names)
    == story.first_route_without(fact, scene)?.scenes
  expect numbers_at(report, "items.{at}.fixes", scene_names).sorted() == story.fixes(fact, scene)
}

test "the replies agree with playing each story in every way" {
  set_time_limit(5m)
  with_server(() => {
    for seed in 0..12 {
      var rng = random.new(u64(seed))
      story = model.random_story_with(edit rng, choice_count: 13, has_conditions: false)
      desk = enter(story, "writer {seed}")
      report = desk.get("/warnings")
      var count = 0
      for fact in 0..model.fact_count {
        for scene in 0..model.scene_count {
          if not story.is_exposed(fact, scene) { continue }
          expect_warning(story, report, count, scene, fact)
          count += 1
        }
      }

      expect report.int_at("total") == count and report.int_at("items.size") == count
      for scene, name in scene_names {
        (arrivals, reply) = (story.arrivals_at(scene), desk.get("/scenes/{name}/knowledge"))
        expect numbers_at(report, "unreachable", scene_names).has(scene) == arrivals.is_empty()
        for fact in 0..model.fact_count {
          is_possible = arrivals.any(knows => knows[fact])
          expect numbers_at(reply, "possible", fact_names).has(fact) == is_possible
          expect numbers_at(reply, "certain", fact_names).has(fact)
            == (is_possible and arrivals.all(knows => knows[fact]))
        }
      }
    }
  })
}

// Each scene mentions each fact.
fn outline_of(story: model.Story) -> (Outline, List<Mention>) {
  choices = List.filled_by(story.choices.size, at => draft.Choice {
    id: at + 1,
    scene: scene_names[story.choices[at].from],
    leads_to: scene_names[story.choices[at].to],
    needs: story.choices[at].conditions.needs.map(fact => copy fact_names[fact]),
    unless: story.choices[at].conditions.unless.map(fact => copy fact_names[fact]),
  })

  reveals = story.reveals.map(((scene, fact)) => Reveal {
    scene: scene_names[scene],
    fact: fact_names[fact],
  })

  mentions = List.filled_by(scene_names.size * fact_names.size, at => Mention {
    id: at + 1,
    scene: scene_names[at / fact_names.size],
    fact: fact_names[at % fact_names.size],
    line: "Her again.",
  })

  opening = scene_names[story.opening]
  (
    Outline.of(Draft { opening, scenes: scene_names, facts: fact_names, choices, reveals }),
    mentions,
  )
}

fn first_page(story: Outline, mentions: [Mention], most_steps: Int) -> Warnings {
  var detours = Detours()
  story_page(story, mentions, Paging {}, edit detours, most_steps)
}

test "pages that end early still give each warning once" (seed: u64) {
  var rng = random.new(seed)
  (story, mentions) = outline_of(model.random_story(edit rng))
  whole = first_page(story, mentions, most_steps: Int.max_value())
  for most_steps in [0, rng.below(5_000)] {
    page = first_page(story, mentions, most_steps)
    expect Warnings { ..page, items: whole.items, next: none } == whole
    expect read_every_page(story, mentions, 1 + rng.below(50), most_steps) == whole.items
  }
}

test "a page that's out of steps ends at the first warning that needs another search" {
  // The opening can be reached with and without the key, so the fixes of each warning take a
  // search.
  choices = model.open_choices([(0, 1), (1, 0)])
    + [model.Choice { from: 0, to: 2, conditions: model.Conditions { needs: [2] } }]
  (story, _) = outline_of(model.Story { opening: 0, choices, reveals: [(1, 2)] })
  mentions = List.filled_by(4, at => Mention {
    id: at + 1,
    scene: scene_names[2],
    fact: fact_names[[0, 0, 1, 0][at]],
    line: "Her again.",
  })

  page = first_page(story, mentions, most_steps: 0)
  expect page.items.map(warning => warning.mention) == [1, 2] and page.next == 2 and page.total == 4
  expect first_page(story, mentions, most_steps_for_a_page).items.size == 4
}

// The edit test compares suggestions with the model's too, but meets few that would cut a scene
// off.
test "a scene is suggested only if playing the story with its reveal loses no scene" (seed: u64) {
  var rng = random.new(seed)
  for _ in 0..5 {
    story = model.random_story(edit rng)
    (numbered_story, mentions) = outline_of(story)
    for mention in mentions {
      page = fact_page(numbered_story, [mention], mention.fact, Paging {})
      fix = page.items.first()?.fixes.last() else continue
      var changed = copy story
      changed.reveals.push(
        (
          scene_names.find(fix) else panic("a fix is a scene"),
          fact_names.find(mention.fact) else panic("a mention names a fact"),
        )
      )

      loses_a_scene =
        List.filled_by(model.scene_count, scene => story.loses(scene, changed)).has(true)
      expect page.suggested == if loses_a_scene { none } else { some(copy fix) }
    }
  }
}
