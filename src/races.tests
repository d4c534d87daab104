// Requests that overlap have to get the answers that they'd get one after the other. Most of these
// tests slow the database down, and start one request at each statement of another in turn, so they
// don't depend on which orders a simulation has time for.
import concurrency_check { Timing }
import keys
import tasks
import server/scenarios { set_peer }
import ./clients { Desk, add_account, add_story, admin, new_desk, race, with_token }
import ./model { Conditions, always_open }
import ./samples { ghost_story }
import ./service_model { Answer, Request, Service }
import ./test_server { server_keys, with_server }

with scenarios
with Keys, keys.KeyChecks = server_keys()

const round_trip = 100ms

// No write makes this many round trips to the database, and no read makes that many.
const most_trips = 12
const most_trips_to_read = 17

// The model's numbers for these names.
const weir = 0
const gate = 1
const pond = 2
const attic = 3
const storm = 0
const drowned = 1
const locket = 2

// The gate leads to the pond by the weir, which tells of the storm. The pond mentions the drowned
// woman, whom only it reveals.
const first_draft: List<Request> = [
  :put_scene(gate, ""),
  :put_scene(weir, ""),
  :put_scene(pond, ""),
  :set_opening(gate),
  :add_choice(gate, weir, always_open),
  :add_choice(weir, pond, always_open),
  :put_fact(storm, "A storm came."),
  :put_fact(drowned, "Ada drowned."),
  :add_reveal(weir, storm),
  :add_reveal(pond, drowned),
  :add_mention(pond, drowned, "Poor Ada."),
]

const reads_of_many_tables: List<Request> = [
  :warnings(0, 50),
  :warnings_about(drowned, 0, 50),
  :warnings_about(storm, 0, 50),
  :knowledge(pond),
  :scene(weir),
]

const reads: List<Request> = reads_of_many_tables + [:scene(gate), :scene(pond), :facts]

// The admin's account isn't locked by a write, so only the story's lock keeps this desk's apart.
fn enter_first_draft() -> (Desk, Service) {
  desk = Desk { client: admin(), story: add_story(admin()) }
  var model = Service()
  for request in first_draft { expect desk.send(request) == model.answer(request) }
  (desk, model)
}

// Starts each call after its own delay, while the database is slow.
fn overlap<T: Owned>(delays: [Duration], call: concurrent fn(Int) -> T) -> List<T> {
  set_peer("sql", :slow(round_trip))
  results = tasks.map_index(delays.size, at => {
    _ = tasks.sleep(delays[at])
    call(at)
  })

  set_peer("sql", :ok)
  results
}

// The second of two calls starts well before the first, well after it, and at each trip between.
fn staggered_pairs() -> List<List<Duration>> {
  List.filled_by(2 * most_trips, trips => [
    round_trip * most_trips,
    round_trip * trips + round_trip / 2,
  ])
}

const writes: List<Request> = [
  :put_scene(attic, ""),
  :delete_scene(weir),
  :delete_scene(pond),
  :set_opening(pond),
  :add_choice(gate, pond, always_open),
  :add_choice(weir, gate, Conditions { needs: [drowned], unless: [storm] }),
  :put_conditions(2, Conditions { needs: [drowned], unless: [storm] }),
  :delete_choice(2),
  :put_fact(storm, "It passed."),
  :delete_fact(storm),
  :add_reveal(weir, drowned),
  :delete_reveal(weir, storm),
  :add_mention(weir, storm, "What a night."),
  :delete_mention(1),
]

test "a read sees all of a write or none of it, wherever the write commits" {
  set_time_limit(2m)
  write = each(writes)
  with_server(() => {
    // An account's reports take turns, so each read has an editor of its own.
    editors = List.filled_by(2 * most_trips + most_trips_to_read, at => add_account("editor {at}"))
    for asked in reads_of_many_tables {
      (desk, first) = enter_first_draft()
      for (_, id) in editors {
        expect desk.put("/members/{id}", `{"role":"editor"}`).status() == 204
      }

      var model = first
      (before, written, after) = (model.answer(asked), model.answer(write), model.answer(asked))

      // A read starts at every trip, apart from the one at which the write does.
      delays = List.filled_by(2 * most_trips + most_trips_to_read, at => round_trip * at)
      answers = overlap(delays, at => {
        if at == most_trips_to_read { return desk.send(write) }
        desk.used_by(editors[at].0).send(asked)
      })

      expect answers[most_trips_to_read] == written
      for at, answer in answers {
        expect at == most_trips_to_read or answer == before or answer == after
      }

      expect answers.has(before) and answers.has(after)
    }
  })
}

test "a report sees a story as it was at one moment, while a writer changes it" (pauses: [u8; 2]) {
  with_server(() => {
    desk = ghost_story()
    _ = desk.mention("pond", "drowned")
    before = desk.get("/warnings").body
    replies = race(pauses, i => {
      if i == 0 { desk.get("/warnings") } else { desk.delete("/scenes/cellar") }
    })

    after = desk.get("/warnings")
    expect replies[1].status() == 204 and after.int_at("total") == 0
    expect replies[0].body == before or replies[0].body == after.body
  })
}

const rivals: List<[Request; 2]> = [
  [:add_choice(pond, weir, always_open), :delete_scene(weir)],
  [:add_reveal(weir, drowned), :delete_scene(weir)],
  [:add_mention(weir, storm, "What a night."), :delete_scene(weir)],
  [:set_opening(weir), :delete_scene(weir)],
  [:put_scene(weir, "It roars."), :delete_scene(weir)],
  [:add_reveal(gate, storm), :delete_fact(storm)],
  [:add_mention(gate, storm, "What a night."), :delete_fact(storm)],
  [:add_choice(gate, pond, always_open), :add_choice(gate, gate, always_open)],
  [:add_mention(gate, storm, "What a night."), :add_mention(weir, drowned, "Ada?")],
  [:put_scene(weir, "It roars."), :put_scene(weir, "It is still.")],
  [:delete_choice(1), :delete_choice(1)],
  [:add_choice(gate, pond, Conditions { needs: [storm] }), :delete_fact(storm)],
  [:put_conditions(2, Conditions { unless: [storm] }), :delete_fact(storm)],
  [:put_conditions(2, Conditions { unless: [storm] }), :delete_choice(2)],
  [
    :put_conditions(2, Conditions { needs: [storm] }),
    :put_conditions(2, Conditions { needs: [drowned] }),
  ],
]

// The answers to both writes and then to every read, if the one at `first` goes first.
fn in_turn(take model: Service, pair: [Request; 2], first: Int) -> List<Answer> {
  var answers: List<Answer> = [model.answer(pair[first]), model.answer(pair[1 - first])]
  answers.swap(0, first)
  answers + reads.map(asked => model.answer(asked))
}

test "two rival writes take turns, however they overlap" {
  set_time_limit(2m)
  pair = each(rivals)
  with_server(() => {
    var winners = Set<Int>()
    for delays in staggered_pairs() {
      (desk, model) = enter_first_draft()
      answers = overlap(delays, at => desk.send(pair[at])) + reads.map(asked => desk.send(asked))
      winner = if answers == in_turn(model, pair, 0) { 0 } else { 1 }
      expect answers == in_turn(model, pair, winner)
      winners.add(winner)
    }

    expect winners.size == 2
  })
}

test "a scene that's deleted while it's being linked leaves no choice behind" (pauses: [u8; 2]) {
  with_server(() => {
    desk = new_desk()
    desk.add_scenes(["gate", "hall"])
    statuses = race(pauses, i => {
      if i == 0 { desk.link("gate", "hall").status() } else { desk.delete("/scenes/hall").status() }
    })

    expect statuses == [201, 204] or statuses == [404, 204]
    expect desk.get("/scenes/gate").int_at("choices.size") == 0
  })
}

table Dismissal  | refusal: Int {
  removed        | 404
  made_an_editor | 403
  token_replaced | 401
}

test "a writer changes nothing once their dismissal has been answered" {
  set_time_limit(2m)
  dismissal = each(Dismissal.all)
  with_server(() => {
    var statuses = Set<Int>()
    for delays in staggered_pairs() {
      (desk, _) = enter_first_draft()
      (bo, id) = desk.invite("bo", "writer")
      replies = overlap(delays, at => {
        if at == 0 { return bo.link("gate", "pond") }

        dismissed = match dismissal {
          :removed => desk.delete("/members/{id}")
          :made_an_editor => desk.put("/members/{id}", `{"role":"editor"}`)
          :token_replaced => admin().post("/accounts/{id}/token", "")
        }

        expect dismissed.status() == if dismissal is :token_replaced { 201 } else { 204 }
        desk.get("/scenes/gate")
      })

      statuses.add(replies[0].status())
      expect replies[1].int_at("choices.size") == if replies[0].status() == 201 { 2 } else { 1 }
      expect desk.get("/scenes/gate").body == replies[1].body
    }

    expect statuses == Set.of([201, dismissal.refusal])
  })
}

test "a stolen staff token can't outlast its replacement, however it races to renew itself" {
  set_time_limit(2m)
  with_server(() => {
    var statuses = Set<Int>()
    for delays in staggered_pairs() {
      (thief, id) = add_account("bo", "staff")
      replies = overlap(delays, at => [copy thief, admin()][at].post("/accounts/{id}/token", ""))
      statuses.add(replies[0].status())
      expect with_token("bo", replies[1].text_at("token")).get("/stories").status() == 200
    }

    expect statuses == Set.of([201, 401])
  })
}

test "of two staff who replace each other's tokens, just one succeeds" {
  set_time_limit(2m)
  with_server(
    () => for delays in staggered_pairs() {
      staff = [add_account("ann", "staff"), add_account("bo", "staff")]
      statuses =
        overlap(delays, at => staff[at].0.post("/accounts/{staff[1 - at].1}/token", "").status())
      expect statuses.sorted() == [201, 401]
    }
  )
}

// Two writers whose writes build on each other, and an editor.
const callers: List<List<Request>> = [
  [:put_fact(locket, "It was hers."), :add_mention(weir, locket, "Her locket!")],
  [:add_reveal(gate, locket), :delete_scene(weir)],
  [:warnings(0, 50), :knowledge(pond)],
]

test "three callers at once get the answers of some order of their requests" (pauses: [u8; 3]) {
  with_server(() => {
    (desk, first) = enter_first_draft()
    calls = race(pauses, at => {
      callers[at].map(
        request => concurrency_check.call(request, Timing {}, sent => desk.send(sent))
      )
    })

    history = concurrency_check.merge(calls)
    expect history.all(call => call.result is not none)
    expect concurrency_check.find_violation(
      first,
      history,
      (model, call) => call.result == model.answer(call.request),
    ) is none
  })
}
