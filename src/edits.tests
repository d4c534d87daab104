// Edits a story at random, and expects the model's answer to every request on the way.
import json
import keys
import random { Rng }
import server/scenarios
import ./clients { Desk, new_desk }
import ./model { Fact, fact_count, fact_names, random_conditions, scene_count, scene_names }
import ./service_model { Answer, Page, Request, Service, Warning }
import ./test_server { server_keys, with_server }

with scenarios
with Keys, keys.KeyChecks = server_keys()

data Session { desk: Desk, model: Service }

fn Session.send(edit self, request: Request) -> Answer {
  answer = @desk.send(request)
  expect answer == @model.answer(request)
  answer
}

fn random_edit(edit rng: Rng) -> Request {
  (scene, fact) = (rng.below(scene_count), rng.below(fact_count))
  text = "Draft {rng.below(1000)}"
  match rng.below(21) {
    0..=2 => :put_scene(scene, text)
    3 => :delete_scene(scene)
    4 => :set_opening(scene)
    5..=8 => :add_choice(scene, rng.below(scene_count), random_conditions(edit rng, fact_count))
    9 => :delete_choice(rng.below(20))
    10 => :put_fact(fact, text)
    11 => :delete_fact(fact)
    12 => :add_reveal(scene, fact)
    13 | 14 => :delete_reveal(scene, fact)
    15 | 16 => :add_mention(scene, fact, text)
    17..=19 => :put_conditions(rng.below(20), random_conditions(edit rng, fact_count))
    else => :delete_mention(rng.below(15))
  }
}

// The last fact isn't mentioned or in a condition yet, so that it can be deleted.
fn Session.write_first_draft(edit self, edit rng: Rng) {
  for scene in 0..scene_count { _ = @send(:put_scene(scene, "It is dark.")) }
  for fact in 0..fact_count { _ = @send(:put_fact(fact, "Something happened.")) }
  for _ in 0..16 {
    conditions = random_conditions(edit rng, fact_count - 1)
    _ = @send(:add_choice(rng.below(scene_count), rng.below(scene_count), conditions))
  }

  for _ in 0..7 {
    _ = @send(:add_reveal(rng.below(scene_count), rng.below(fact_count)))
  }

  for line in 0..10 {
    _ = @send(:add_mention(rng.below(scene_count), rng.below(fact_count - 1), "Line {line}"))
  }

  _ = @send(:set_opening(rng.below(scene_count)))
}

fn Session.read_warnings(edit self, limit: Int) -> List<Warning> {
  var warnings = List<Warning>(), after = 0
  loop {
    page = json.decode<Page>(@send(:warnings(after, limit)).body)
    warnings.extend(page.items)
    after = page.next else {
      expect warnings.size == page.total
      return warnings
    }
  }
}

// A reveal in one of a warning's fixes has to clear it. That causes no other warning, unless a
// condition names its fact.
fn Session.take_a_fix(edit self, edit rng: Rng) {
  before = @read_warnings(50)
  fixable = before.filter(warning => not warning.fixes.is_empty())
  chosen = rng.choice(fixable) else return
  fix = chosen.fixes[rng.below(chosen.fixes.size)]
  scene = scene_names.find(fix) else panic("a fix is a scene")
  fact = fact_names.find(chosen.fact) else panic("a warning names a fact")
  expect @send(:add_reveal(scene, fact)).status == 204
  for warning in @read_warnings(50) {
    expect warning.mention != chosen.mention
    expect chosen.affects_choices or before.any(earlier => earlier.mention == warning.mention)
  }
}

// A reveal in a fact's suggested scene has to leave that fact with no warnings.
fn Session.take_the_suggestion(edit self, fact: Fact) {
  asked = @send(:warnings_about(fact, 0, 1))
  if asked.status == 404 { return }
  suggested = json.decode<Page>(asked.body).suggested else return
  scene = scene_names.find(suggested) else panic("a suggestion is a scene")
  expect @send(:add_reveal(scene, fact)).status == 204
  expect json.decode<Page>(@send(:warnings_about(fact, 0, 1)).body).total == 0
}

test "every reply agrees with the model while a story is edited" (seed: u64) {
  set_time_limit(5m)
  with_server(() => {
    var rng = random.new(seed), session = Session { desk: new_desk(), model: Service() }
    session.write_first_draft(edit rng)
    for step in 1..=40 {
      _ = session.send(random_edit(edit rng))
      _ = session.read_warnings(limit: 1 + rng.below(8))
      _ = session.send(:warnings_about(rng.below(fact_count), rng.below(12), 1 + rng.below(4)))
      _ = session.send(:knowledge(rng.below(scene_count)))
      if step % 10 == 0 { session.take_a_fix(edit rng) }
    }

    for fact in 0..fact_count { session.take_the_suggestion(fact) }
    _ = session.send(:facts)
    for scene in 0..scene_count { _ = session.send(:scene(scene)) }
  })
}

test "a page holds 50 warnings, and the next has the rest" {
  with_server(() => {
    var session = Session { desk: new_desk(), model: Service() }
    _ = session.send(:put_scene(0, ""))
    _ = session.send(:put_fact(0, "Something happened."))
    _ = session.send(:set_opening(0))
    for line in 1..=51 {
      _ = session.send(:add_mention(0, 0, "Line {line}"))
      if line >= 50 { expect session.read_warnings(50).size == line }
    }

    expect session.desk.get("/warnings").body == session.model.answer(:warnings(0, 50)).body
    expect session.desk.get("/warnings?limit=51").status() == 400
    for after in [Int.min_value(), 51, Int.max_value()] { _ = session.send(:warnings(after, 1)) }
  })
}
