// Pages of warnings, the whole story's and one fact's.
import keys
import random
import sql { Sql }
import server/db { Schema }
import server/scenarios
import server/test_db
import ./clients { stored_desk }
import ./database { Migrations }
import ./limits { most_steps_for_a_page }
import ./main
import ./model { fact_names, scene_names }
import ./samples { ghost_story, outline_of, the_mill }
import ./test_server { server_keys, with_server }

with scenarios
with Keys, keys.KeyChecks = server_keys()

test "paging misses no warning, even if earlier ones are fixed on the way" {
  with_server(() => {
    desk = ghost_story()
    for fact in ["locket", "storm", "locket", "drowned", "storm", "drowned", "storm"] {
      _ = desk.mention("pond", fact)
    }

    first = desk.get("/warnings?limit=2")
    expect first.int_at("total") == 4 and first.int_at("items.size") == 2
    expect first.int_at("items.0.mention") == 1 and first.int_at("items.1.mention") == 3

    _ = desk.add_reveal("gate", "locket")
    second = desk.get("/warnings?limit=2&after={first.int_at("next")}")
    expect second.int_at("items.0.mention") == 4 and second.int_at("items.1.mention") == 6
    expect second.int_at("total") == 2 and not second.contains(`"next"`)
    expect desk.get("/warnings?limit=0").status() == 400
  })
}

// Postgres may put a new row in an old one's place, which a short test never makes it do.
const story_stored_backwards: Sql = """
  insert into story values ('tenant:72b2b9747d59f31e92a18bd3c1bdb40c', 'The Mill Pond');
  insert into st_seat (tenant, who, role) select id, '1', 'owner' from story;
  insert into scene select id, unnest(array['gate', 'cellar', 'library', 'pond']), '' from story;
  update story set opening = 'gate';
  insert into fact select id, 'drowned', 'Ada drowned.' from story;
  insert into choice select 4, id, 'cellar', 'pond', 'Go on' from story;
  insert into choice select 3, id, 'library', 'pond', 'Go on' from story;
  insert into choice select 2, id, 'gate', 'cellar', 'Go down' from story;
  insert into choice select 1, id, 'gate', 'library', 'Go up' from story;
  insert into mention select 2, id, 'pond', 'drowned', 'Poor Ada.' from story;
  insert into mention select 1, id, 'pond', 'drowned', 'Ada!' from story
  """

test "routes and pages go by ids, whatever order the rows are stored in" {
  test_db.run(main.main, Migrations.steps, inserts: [story_stored_backwards], () => {
    desk = stored_desk()
    first = desk.get("/warnings?limit=1")
    expect first.json_at("items.0.route") == `["gate","library","pond"]`
    expect first.int_at("items.0.mention") == 1 and first.int_at("next") == 1
    expect desk.get("/warnings?after=1").int_at("items.0.mention") == 2
    expect desk.get("/scenes/gate").int_at("choices.0.id") == 1
    expect desk.get("/scenes/pond").int_at("mentions.0.id") == 1
  })
}

test "a fact's warnings are those that the full report has for it" {
  with_server(() => {
    desk = the_mill()
    editor = desk.new_editor()
    expect desk.page("") == "[1, 2, 3, 5] of 4"
    expect desk.page("?fact=ada") == "[1, 3, 5] of 3, at pond"
    expect desk.page("?fact=bell") == "[2] of 1, at gate"

    (all, ada) = (desk.get("/warnings"), desk.get("/warnings?fact=ada"))
    for at, place in [0, 2, 3] {
      expect ada.json_at("items.{at}") == all.json_at("items.{place}")
    }

    expect ada.json_at("items.0.fixes") == `["gate","cellar","pond"]`
    for path in ["/warnings", "/warnings?fact=ada", "/warnings?fact=bell"] {
      expect editor.get(path).body == desk.get(path).body
    }
  })
}

test "a fact's pages have only its warnings, and each has the same suggestion" {
  with_server(() => {
    desk = the_mill()
    expect desk.page("?fact=ada&limit=2") == "[1, 3] of 3, next 3, at pond"
    expect desk.page("?fact=ada&limit=2&after=3") == "[5] of 3, at pond"
    expect desk.page("?fact=ada&limit=2&after=5") == "[] of 3, at pond"
    expect desk.page("?fact=bell&limit=1") == "[2] of 1, at gate"
  })
}

fn first_page(story: Outline, mentions: [Mention], most_steps: Int) -> Page {
  var detours = Detours()
  story_page(story, mentions, Paging {}, edit detours, most_steps)
}

test "pages that end early still give each warning once" (seed: u64) {
  var rng = random.new(seed)
  (story, mentions) = outline_of(model.random_story(edit rng))
  whole = first_page(story, mentions, most_steps: Int.max_value())
  for most_steps in [0, rng.below(5_000)] {
    page = first_page(story, mentions, most_steps)
    expect Page { ..page, items: whole.items, next: none } == whole
    expect read_every_page(story, mentions, 1 + rng.below(50), most_steps) == whole.items
  }
}

test "a page that's out of steps ends at the first warning that needs another search" {
  // The opening can be reached with and without the key, so the fixes of each warning take a
  // search.
  choices = model.open_choices([(0, 1), (1, 0)])
    + [model.Choice { from: 0, to: 2, conditions: model.Conditions { needs: [2] } }]
  (story, _) = outline_of(model.Story { opening: 0, choices, reveals: [(1, 2)] })
  mentions = List.filled_by(4, at => Mention {
    id: at + 1,
    scene: scene_names[2],
    fact: fact_names[[0, 0, 1, 0][at]],
    line: "Her again.",
  })

  page = first_page(story, mentions, most_steps: 0)
  expect page.items.map(warning => warning.mention) == [1, 2] and page.next == 2 and page.total == 4
  expect first_page(story, mentions, most_steps_for_a_page).items.size == 4
}
