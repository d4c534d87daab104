const wait = Choice { id: 1, scene: "gate", leads_to: "gate", needs: ["key"], unless: ["ada"] }

const whole = Draft {
  opening: "gate",
  scenes: ["gate"],
  facts: ["ada", "key"],
  choices: [wait],
  reveals: [Reveal { scene: "gate", fact: "key" }],
}

test "a story is refused if it names a scene or a fact that it doesn't have" {
  _ = Outline.of(whole)
  for story in [
    Draft { ..whole, opening: "pond" },
    Draft { ..whole, scenes: [] },
    Draft { ..whole, choices: [Choice { ..wait, leads_to: "pond" }] },
    Draft { ..whole, choices: [Choice { ..wait, needs: ["bell"] }] },
    Draft { ..whole, choices: [Choice { ..wait, unless: ["bell"] }] },
    Draft { ..whole, reveals: [Reveal { scene: "pond", fact: "key" }] },
  ] {
    expect Outline.of(story) fails :not_whole
  }
}
