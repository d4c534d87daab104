// Why a new reveal doesn't change which routes can be played without its fact.
part of draft

proof fn exposes_the_same(
  before: Draft,
  added: Reveal,
  after: Draft,
  route: Route,
  fact: Text,
  scene: Text,
) {
  require before.gains(added, after)
  require added.fact == fact or not before.is_in_a_condition(added.fact)
  claim after.exposes(route, fact, scene)
    == (before.exposes(route, fact, scene)
      and not (added.fact == fact and passes(route.scenes, added.scene)))

  prove every row: Reveal {
    after.has_reveal(row.scene, row.fact)
      == (row == added or before.has_reveal(row.scene, row.fact))
  }

  if added.fact == fact and passes(route.scenes, added.scene) {
    prove after.reveals_on(route.scenes, fact)
  } else {
    prove after.reveals_on(route.scenes, fact) == before.reveals_on(route.scenes, fact)
    prove every at in 0..route.choices.size {
      after.can_take(route, at) == before.can_take(route, at)
    }
  }
}
