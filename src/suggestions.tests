// The scene that's suggested for a fact's reveal, and when there's none.
import keys
import random
import server/scenarios
import ./clients { Desk }
import ./model { fact_names, scene_names }
import ./pages { Paging, fact_page }
import ./samples { add_locks, outline_of, story_of, the_mill }
import ./test_server { server_keys, with_server }

with scenarios
with Keys, keys.KeyChecks = server_keys()

test "a reveal in the suggested scene clears the fact's warnings" {
  with_server(() => {
    desk = the_mill()
    expect desk.add_reveal("pond", "ada").status() == 204
    expect desk.page("?fact=ada") == "[] of 0"
    expect desk.page("") == "[2] of 1"
  })
}

test "no scene is suggested for a fact that has no warnings, or that the opening mentions" {
  with_server(() => {
    desk = the_mill()
    expect desk.page("?fact=key") == "[] of 0"
    desk.add_fact("ghost")
    expect desk.mention("gate", "ghost").int_at("id") == 6
    expect desk.page("?fact=ghost") == "[6] of 1"
    expect desk.get("/warnings?fact=ghost").json_at("items.0.fixes") == "[]"

    expect desk.mention("gate", "ada").int_at("id") == 7
    expect desk.page("?fact=ada&limit=1") == "[1] of 4, next 1"
  })
}

test "the suggestion is early enough for a later warning that the first one's last fix misses" {
  with_server(() => {
    desk = the_mill()
    expect desk.put("/scenes/chapel", `{"text":""}`).status() == 204
    expect desk.mention("chapel", "ada").int_at("id") == 6
    expect desk.mention("pond", "ada").int_at("id") == 7
    expect desk.page("?fact=ada&limit=1") == "[1] of 4, next 1, at cellar"

    // The chapel counts once a route leads there without the reveal.
    expect desk.link("library", "chapel").status() == 201
    expect desk.page("?fact=ada&limit=1") == "[1] of 4, next 1, at cellar"
    expect desk.link("gate", "chapel").status() == 201
    expect desk.page("?fact=ada&limit=1") == "[1] of 5, next 1, at gate"
    expect desk.add_reveal("gate", "ada").status() == 204
    expect desk.page("?fact=ada") == "[] of 0"
  })
}

test "no scene is suggested if the player could then no longer leave it" {
  with_server(() => {
    desk = story_of(["gate", "pond", "mill"], choices: [], reveals: [], mentions: [("pond", "ada")])
    expect desk.link_if("gate", "pond", unless: ["ada"]).status() == 201
    expect desk.link("pond", "mill").status() == 201
    expect desk.page("?fact=ada") == "[1] of 1"
    expect desk.get("/warnings?fact=ada").json_at("items.0.fixes") == `["gate"]`

    // The reveal would still shut the first choice, but that now cuts nothing off.
    expect desk.link("gate", "pond").status() == 201
    expect desk.page("?fact=ada") == "[1] of 1, at gate"
  })
}

test "no scene is suggested if a side scene would be lost, even for another that's gained" {
  with_server(() => {
    desk = story_of(
      scenes: ["gate", "lane", "pond", "well", "crypt"],
      choices: [("gate", "lane"), ("lane", "pond")],
      reveals: [],
      mentions: [("pond", "ada")],
    )

    expect desk.link_if("lane", "well", unless: ["ada"]).status() == 201
    expect desk.link_if("lane", "crypt", needs: ["ada"]).status() == 201
    expect desk.page("?fact=ada") == "[1] of 1"
    expect desk.get("/warnings?fact=ada").json_at("items.0.fixes") == `["gate","lane"]`
    expect desk.delete("/scenes/well").status() == 204
    expect desk.page("?fact=ada") == "[1] of 1, at lane"
  })
}

test "no other scene is tried, even where a reveal would do no harm" {
  with_server(() => {
    desk = story_of(
      scenes: ["gate", "lane", "pond", "well"],
      choices: [("gate", "lane"), ("lane", "pond")],
      reveals: [],
      mentions: [("pond", "ada")],
    )

    expect desk.link_if("lane", "well", unless: ["ada"]).status() == 201
    expect desk.link_if("gate", "well", needs: ["ada"]).status() == 201
    expect desk.page("?fact=ada") == "[1] of 1"
    expect desk.get("/warnings?fact=ada").json_at("items.0.fixes") == `["gate","lane"]`
    expect desk.add_reveal("gate", "ada").status() == 204
    expect desk.get("/warnings").body
      == `{"total":0,"items":[],"unreachable":[],"never_open":[{"id":3,"scene":"lane"}]}`
  })
}

test "a scene is suggested even if its reveal causes another fact's warning" {
  with_server(() => {
    desk = story_of(
      scenes: ["gate", "pond", "crypt"],
      choices: [("gate", "pond")],
      reveals: [],
      mentions: [("pond", "ada"), ("crypt", "bell")],
    )

    expect desk.link_if("gate", "crypt", needs: ["ada"]).status() == 201
    expect desk.page("?fact=ada") == "[1] of 1, at gate"
    expect desk.get("/warnings?fact=ada").json_at("unreachable") == `["crypt"]`
    expect desk.add_reveal("gate", "ada").status() == 204
    expect desk.only_warning() == `2 ["gate","crypt"] [2] ["gate"] false`
  })
}

// Knowing of Ada opens a hall, whose keys can be found in any order.
fn locked_hall(key_count: Int) -> Desk {
  desk =
    story_of(["gate", "pond", "hall"], [("gate", "pond")], reveals: [], mentions: [("pond", "ada")])
  expect desk.link_if("gate", "hall", needs: ["ada"]).status() == 201
  add_locks(desk, key_count)
  desk
}

test "no scene is suggested if the story would then have too many situations" {
  with_server(() => {
    too_many = locked_hall(12)
    expect too_many.page("?fact=ada") == "[1] of 1"
    expect too_many.get("/warnings?fact=ada").json_at("items.0.fixes") == `["gate"]`

    desk = locked_hall(11)
    expect desk.page("?fact=ada") == "[1] of 1, at gate"
    expect desk.add_reveal("gate", "ada").status() == 204
    expect desk.page("") == "[] of 0"
  })
}

// The edit test compares suggestions with the model's too, but meets few that would cut a scene
// off.
test "a scene is suggested only if playing the story with its reveal loses no scene" (seed: u64) {
  var rng = random.new(seed)
  for _ in 0..5 {
    story = model.random_story(edit rng)
    (numbered_story, mentions) = outline_of(story)
    for mention in mentions {
      page = fact_page(numbered_story, [mention], mention.fact, Paging {})
      fix = page.items.first()?.fixes.last() else continue
      var changed = copy story
      changed.reveals.push(
        (
          scene_names.find(fix) else panic("a fix is a scene"),
          fact_names.find(mention.fact) else panic("a mention names a fact"),
        )
      )

      loses_a_scene =
        List.filled_by(model.scene_count, scene => story.loses(scene, changed)).has(true)
      expect page.suggested == if loses_a_scene { none } else { some(copy fix) }
    }
  }
}
