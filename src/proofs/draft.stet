// Why a new reveal doesn't change which routes can be played without its fact.
part of draft

proof fn exposes_the_same(
  before: Draft,
  added: Reveal,
  after: Draft,
  route: Route,
  fact: Text,
  scene: Text,
) {
  require before.gains(added, after)
  require added.fact == fact or not before.is_in_a_condition(added.fact)
  claim after.exposes(route, fact, scene)
    == (before.exposes(route, fact, scene)
      and not (added.fact == fact and passes(route.scenes, added.scene)))

  // Either the route never leaves the reveal's scene, or no condition names its fact.
  if added.fact != fact or not passes(route.scenes, added.scene) {
    prove every at in 0..route.choices.size {
      after.can_take(route, at) == before.can_take(route, at)
    }
  }
}
