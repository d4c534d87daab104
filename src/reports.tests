// Asking about one fact, through the real server, and pages that end early.
import keys
import random
import server/scenarios { Reply }
import ./clients { Desk, new_desk }
import ./model { fact_names, scene_names }
import ./test_server { server_keys, with_server }

with scenarios
with Keys, keys.KeyChecks = server_keys()

// Its first scene is the opening. Each reveal and mention is a scene and a fact.
fn story_of(
  scenes: [Str],
  choices: [(Str, Str)],
  reveals: [(Str, Str)],
  mentions: [(Str, Str)],
) -> Desk {
  desk = new_desk()
  desk.add_scenes(scenes)
  for fact in ["ada", "bell", "key"] { desk.add_fact(fact) }
  for (from, to) in choices { expect desk.link(from, to).status() == 201 }
  for (scene, fact) in reveals { expect desk.add_reveal(scene, fact).status() == 204 }
  for (scene, fact) in mentions { expect desk.mention(scene, fact).status() == 201 }
  desk
}

fn the_mill() -> Desk {
  story_of(
    scenes: ["gate", "library", "cellar", "pond", "mill", "loft"],
    choices: [
      ("gate", "library"),
      ("gate", "cellar"),
      ("library", "pond"),
      ("cellar", "pond"),
      ("pond", "mill"),
      ("mill", "loft"),
    ],
    reveals: [("gate", "key"), ("library", "ada")],
    mentions: [
      ("mill", "ada"),
      ("pond", "bell"),
      ("loft", "ada"),
      ("loft", "key"),
      ("loft", "ada"),
    ],
  )
}

// A page in brief. It leaves out the fields that the reply does.
fn Desk.page(self, query: Str) -> Text {
  reply = @get("/warnings{query}")
  ids = List.filled_by(reply.int_at("items.size"), at => reply.int_at("items.{at}.mention"))
  var brief = "{ids} of {reply.int_at("total")}"
  if reply.contains(`"next"`) { brief += ", next {reply.int_at("next")}" }
  if reply.contains(`"suggested"`) { brief += ", at {reply.text_at("suggested")}" }
  brief
}

test "a fact's warnings are those that the full report has for it" {
  with_server(() => {
    desk = the_mill()
    editor = desk.new_editor()
    expect desk.page("") == "[1, 2, 3, 5] of 4"
    expect desk.page("?fact=ada") == "[1, 3, 5] of 3, at pond"
    expect desk.page("?fact=bell") == "[2] of 1, at gate"

    (all, ada) = (desk.get("/warnings"), desk.get("/warnings?fact=ada"))
    for at, place in [0, 2, 3] {
      expect ada.json_at("items.{at}") == all.json_at("items.{place}")
    }

    expect ada.json_at("items.0.fixes") == `["gate","cellar","pond"]`
    for path in ["/warnings", "/warnings?fact=ada", "/warnings?fact=bell"] {
      expect editor.get(path).body == desk.get(path).body
    }
  })
}

test "a fact's pages have only its warnings, and each has the same suggestion" {
  with_server(() => {
    desk = the_mill()
    expect desk.page("?fact=ada&limit=2") == "[1, 3] of 3, next 3, at pond"
    expect desk.page("?fact=ada&limit=2&after=3") == "[5] of 3, at pond"
    expect desk.page("?fact=ada&limit=2&after=5") == "[] of 3, at pond"
    expect desk.page("?fact=bell&limit=1") == "[2] of 1, at gate"
  })
}

test "a reveal in the suggested scene clears the fact's warnings" {
  with_server(() => {
    desk = the_mill()
    expect desk.add_reveal("pond", "ada").status() == 204
    expect desk.page("?fact=ada") == "[] of 0"
    expect desk.page("") == "[2] of 1"
  })
}

test "no scene is suggested for a fact that has no warnings, or that the opening mentions" {
  with_server(() => {
    desk = the_mill()
    expect desk.page("?fact=key") == "[] of 0"
    desk.add_fact("ghost")
    expect desk.mention("gate", "ghost").int_at("id") == 6
    expect desk.page("?fact=ghost") == "[6] of 1"
    expect desk.get("/warnings?fact=ghost").json_at("items.0.fixes") == "[]"

    expect desk.mention("gate", "ada").int_at("id") == 7
    expect desk.page("?fact=ada&limit=1") == "[1] of 4, next 1"
  })
}

test "the suggestion is early enough for a later warning that the first one's last fix misses" {
  with_server(() => {
    desk = the_mill()
    expect desk.put("/scenes/chapel", `{"text":""}`).status() == 204
    expect desk.mention("chapel", "ada").int_at("id") == 6
    expect desk.mention("pond", "ada").int_at("id") == 7
    expect desk.page("?fact=ada&limit=1") == "[1] of 4, next 1, at cellar"

    // The chapel counts once a route leads there without the reveal.
    expect desk.link("library", "chapel").status() == 201
    expect desk.page("?fact=ada&limit=1") == "[1] of 4, next 1, at cellar"
    expect desk.link("gate", "chapel").status() == 201
    expect desk.page("?fact=ada&limit=1") == "[1] of 5, next 1, at gate"
    expect desk.add_reveal("gate", "ada").status() == 204
    expect desk.page("?fact=ada") == "[] of 0"
  })
}

test "no scene is suggested if the player could then no longer leave it" {
  with_server(() => {
    desk = story_of(["gate", "pond", "mill"], choices: [], reveals: [], mentions: [("pond", "ada")])
    expect desk.link_if("gate", "pond", unless: ["ada"]).status() == 201
    expect desk.link("pond", "mill").status() == 201
    expect desk.page("?fact=ada") == "[1] of 1"
    expect desk.get("/warnings?fact=ada").json_at("items.0.fixes") == `["gate"]`

    // The reveal would still shut the first choice, but that now cuts nothing off.
    expect desk.link("gate", "pond").status() == 201
    expect desk.page("?fact=ada") == "[1] of 1, at gate"
  })
}

test "no scene is suggested if a side scene would be lost, even for another that's gained" {
  with_server(() => {
    desk = story_of(
      scenes: ["gate", "lane", "pond", "well", "crypt"],
      choices: [("gate", "lane"), ("lane", "pond")],
      reveals: [],
      mentions: [("pond", "ada")],
    )

    expect desk.link_if("lane", "well", unless: ["ada"]).status() == 201
    expect desk.link_if("lane", "crypt", needs: ["ada"]).status() == 201
    expect desk.page("?fact=ada") == "[1] of 1"
    expect desk.get("/warnings?fact=ada").json_at("items.0.fixes") == `["gate","lane"]`
    expect desk.delete("/scenes/well").status() == 204
    expect desk.page("?fact=ada") == "[1] of 1, at lane"
  })
}

// Knowing of Ada opens a hall, whose keys can be found in any order.
fn locked_hall(key_count: Int) -> Desk {
  desk =
    story_of(["gate", "pond", "hall"], [("gate", "pond")], reveals: [], mentions: [("pond", "ada")])
  expect desk.link_if("gate", "hall", needs: ["ada"]).status() == 201
  for lock in 0..key_count {
    (room, vault, key) = ("room-{lock}", "vault-{lock}", "key-{lock}")
    desk.add_scenes(["gate", room, vault])
    desk.add_fact(key)
    expect desk.add_reveal(room, key).status() == 204
    expect desk.link("hall", room).status() == 201 and desk.link(room, "hall").status() == 201
    expect desk.link_if("hall", vault, needs: [key]).status() == 201
  }

  desk
}

test "no scene is suggested if the story would then have too many situations" {
  with_server(() => {
    too_many = locked_hall(12)
    expect too_many.page("?fact=ada") == "[1] of 1"
    expect too_many.get("/warnings?fact=ada").json_at("items.0.fixes") == `["gate"]`

    desk = locked_hall(11)
    expect desk.page("?fact=ada") == "[1] of 1, at gate"
    expect desk.add_reveal("gate", "ada").status() == 204
    expect desk.page("") == "[] of 0"
  })
}

test "a fact's report covers the whole story's unreachable scenes and shut choices" {
  with_server(() => {
    desk = story_of(
      scenes: ["hall", "study", "crypt", "attic"],
      choices: [("hall", "study"), ("study", "hall")],
      reveals: [("study", "key")],
      mentions: [("crypt", "bell")],
    )

    expect desk.link_if("hall", "crypt", needs: ["key"]).int_at("id") == 3
    expect desk.link_if("hall", "attic", needs: ["bell"]).int_at("id") == 4
    expect desk.page("?fact=bell") == "[1] of 1, at study"
    expect desk.page("?fact=key") == "[] of 0"

    bell = desk.get("/warnings?fact=bell")
    expect bell.json_at("items.0.route") == `["hall","study","hall","crypt"]`
    expect bell.json_at("items.0.fixes") == `["hall","study"]`
    expect bell.json_at("items.0.affects_choices") == "true"
    for report in [bell, desk.get("/warnings?fact=key")] {
      expect report.json_at("unreachable") == `["attic"]`
      expect report.json_at("never_open") == `[{"id":4,"scene":"hall"}]`
    }
  })
}

fn expect_bad_facts_refused(desk: Desk) {
  unknown = desk.get("/warnings?fact=nobody")
  expect unknown.status() == 404 and unknown.text_at("code") == "no_such_fact"
  for query in ["fact=Ada", "fact=", "fact", "fact=%00", "fact=%FF", "fact={"a".repeat(49)}"] {
    expect desk.get("/warnings?{query}").status() == 400
  }
}

test "an unknown or badly formed fact is refused, and an outsider isn't told which" {
  with_server(() => {
    desk = the_mill()
    outsider = new_desk("cy")
    outsider.add_fact("nobody")
    expect_bad_facts_refused(desk)
    expect desk.get("/warnings?fact=ada&fact=bell").status() == 400

    refusal = outsider.client.get("{desk.story}/warnings")
    for fact in ["ada", "nobody", "Ada", ""] {
      reply = outsider.client.get("{desk.story}/warnings?fact={fact}")
      expect reply.status() == 404 and reply.body == refusal.body
    }
  })
}

test "a bad fact is refused before a story with no opening is" {
  with_server(() => {
    desk = new_desk()
    desk.add_fact("ada")
    reply = desk.get("/warnings?fact=ada")
    expect reply.status() == 409 and reply.text_at("code") == "no_opening"
    expect_bad_facts_refused(desk)
  })
}

// Each scene mentions each fact.
fn outline_of(story: model.Story) -> (Outline, List<Mention>) {
  choices = List.filled_by(story.choices.size, at => draft.Choice {
    id: at + 1,
    scene: scene_names[story.choices[at].from],
    leads_to: scene_names[story.choices[at].to],
    needs: story.choices[at].conditions.needs.map(fact => copy fact_names[fact]),
    unless: story.choices[at].conditions.unless.map(fact => copy fact_names[fact]),
  })

  reveals = story.reveals.map(((scene, fact)) => Reveal {
    scene: scene_names[scene],
    fact: fact_names[fact],
  })

  mentions = List.filled_by(scene_names.size * fact_names.size, at => Mention {
    id: at + 1,
    scene: scene_names[at / fact_names.size],
    fact: fact_names[at % fact_names.size],
    line: "Her again.",
  })

  opening = scene_names[story.opening]
  (
    Outline.of(Draft { opening, scenes: scene_names, facts: fact_names, choices, reveals }),
    mentions,
  )
}

fn first_page(story: Outline, mentions: [Mention], most_steps: Int?) -> Warnings {
  var detours = Detours()
  warnings_of(story, mentions, Paging {}, edit detours, most_steps)
}

test "pages that end early still give each warning once" (seed: u64) {
  var rng = random.new(seed)
  (story, mentions) = outline_of(model.random_story(edit rng))
  whole = first_page(story, mentions, none)
  for most_steps in [0, rng.below(5_000)] {
    page = first_page(story, mentions, most_steps)
    expect Warnings { ..page, items: whole.items, next: none } == whole
    expect read_every_page(story, mentions, 1 + rng.below(50), most_steps) == whole.items
  }
}

test "a page that's out of steps ends at the first warning that needs another search" {
  // The opening can be reached with and without the key, so the fixes of each warning take a
  // search.
  choices = model.open_choices([(0, 1), (1, 0)])
    + [model.Choice { from: 0, to: 2, conditions: model.Conditions { needs: [2] } }]
  (story, _) = outline_of(model.Story { opening: 0, choices, reveals: [(1, 2)] })
  mentions = List.filled_by(4, at => Mention {
    id: at + 1,
    scene: scene_names[2],
    fact: fact_names[[0, 0, 1, 0][at]],
    line: "Her again.",
  })

  page = first_page(story, mentions, most_steps: 0)
  expect page.items.map(warning => warning.mention) == [1, 2] and page.next == 2 and page.total == 4
  expect first_page(story, mentions, most_steps_for_a_page).items.size == 4
}

// The edit test compares suggestions with the model's too, but meets few that would cut a scene
// off.
test "a scene is suggested only if playing the story with its reveal loses no scene" (seed: u64) {
  var rng = random.new(seed)
  for _ in 0..5 {
    story = model.random_story(edit rng)
    (numbered_story, mentions) = outline_of(story)
    for mention in mentions {
      page = warnings_about(numbered_story, [mention], mention.fact, Paging {})
      fix = page.items.first()?.fixes.last() else continue
      var changed = copy story
      changed.reveals.push(
        (
          scene_names.find(fix) else panic("a fix is a scene"),
          fact_names.find(mention.fact) else panic("a mention names a fact"),
        )
      )

      loses_a_scene =
        List.filled_by(model.scene_count, scene => story.loses(scene, changed)).has(true)
      expect page.suggested == if loses_a_scene { none } else { some(copy fix) }
    }
  }
}
