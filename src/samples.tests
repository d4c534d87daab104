// The stories that several files of tests use.
import ./clients { Desk, new_desk }
import ./draft { Draft, Reveal }
import ./model { fact_names, scene_names }
import ./outline { Outline }
import ./warnings { Mention }

// Its first scene is the opening. Each reveal and mention is a scene and a fact.
pub fn story_of(
  scenes: [Str],
  choices: [(Str, Str)],
  reveals: [(Str, Str)],
  mentions: [(Str, Str)],
) -> Desk {
  desk = new_desk()
  desk.add_scenes(scenes)
  for fact in ["ada", "bell", "key"] { desk.add_fact(fact) }
  for (from, to) in choices { expect desk.link(from, to).status() == 201 }
  for (scene, fact) in reveals { expect desk.add_reveal(scene, fact).status() == 204 }
  for (scene, fact) in mentions { expect desk.mention(scene, fact).status() == 201 }
  desk
}

pub fn the_mill() -> Desk {
  story_of(
    scenes: ["gate", "library", "cellar", "pond", "mill", "loft"],
    choices: [
      ("gate", "library"),
      ("gate", "cellar"),
      ("library", "pond"),
      ("cellar", "pond"),
      ("pond", "mill"),
      ("mill", "loft"),
    ],
    reveals: [("gate", "key"), ("library", "ada")],
    mentions: [
      ("mill", "ada"),
      ("pond", "bell"),
      ("loft", "ada"),
      ("loft", "key"),
      ("loft", "ada"),
    ],
  )
}

// The gate leads to the hall, and from there to the pond by the library or the cellar. The pond
// loops back to the hall, and nothing leads to the attic. The hall reveals the storm, and the
// library the drowned woman.
pub fn ghost_story() -> Desk {
  desk = new_desk()
  desk.add_scenes(["gate", "hall", "library", "cellar", "pond", "attic"])
  for (from, to) in [
    ("gate", "hall"),
    ("hall", "library"),
    ("hall", "cellar"),
    ("library", "pond"),
    ("cellar", "pond"),
    ("pond", "hall"),
    ("attic", "pond"),
  ] {
    expect desk.link(from, to).status() == 201
  }

  for (scene, fact) in [("hall", "storm"), ("library", "drowned"), ("attic", "locket")] {
    desk.add_fact(fact)
    expect desk.add_reveal(scene, fact).status() == 204
  }

  desk
}

// The crypt mentions Ada, and needs the key. The study tells of both.
pub fn house() -> Desk {
  desk = new_desk()
  desk.add_scenes(["hall", "study", "crypt"])
  for fact in ["key", "ada"] {
    desk.add_fact(fact)
    expect desk.add_reveal("study", fact).status() == 204
  }

  expect desk.link("hall", "study").status() == 201 and desk.link("study", "hall").status() == 201
  expect desk.link_if("hall", "crypt", needs: ["key"]).int_at("id") == 3
  expect desk.mention("crypt", "ada").int_at("id") == 1
  desk
}

// Gives the scene `hall` a room for each key, and a vault that needs it.
pub fn add_locks(desk: Desk, count: Int) {
  for lock in 0..count {
    (room, vault, key) = ("room-{lock}", "vault-{lock}", "key-{lock}")
    desk.add_scene(room)
    desk.add_scene(vault)
    desk.add_fact(key)
    expect desk.add_reveal(room, key).status() == 204
    expect desk.link("hall", room).status() == 201 and desk.link(room, "hall").status() == 201
    expect desk.link_if("hall", vault, needs: [key]).status() == 201
  }
}

// One of the model's stories, as a report takes it. Each scene mentions each fact.
pub fn outline_of(story: model.Story) -> (Outline, List<Mention>) {
  choices = List.filled_by(story.choices.size, at => draft.Choice {
    id: at + 1,
    scene: scene_names[story.choices[at].from],
    leads_to: scene_names[story.choices[at].to],
    needs: story.choices[at].conditions.needs.map(fact => copy fact_names[fact]),
    unless: story.choices[at].conditions.unless.map(fact => copy fact_names[fact]),
  })

  reveals = story.reveals.map(((scene, fact)) => Reveal {
    scene: scene_names[scene],
    fact: fact_names[fact],
  })

  mentions = List.filled_by(scene_names.size * fact_names.size, at => Mention {
    id: at + 1,
    scene: scene_names[at / fact_names.size],
    fact: fact_names[at % fact_names.size],
    line: "Her again.",
  })

  opening = scene_names[story.opening]
  (
    Outline.of(Draft { opening, scenes: scene_names, facts: fact_names, choices, reveals }),
    mentions,
  )
}
