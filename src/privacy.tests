// Nobody sees or changes a story beyond their role in it.
import keys
import server/access_test { Customer }
import server/scenarios
import server/two_worlds
import ./clients { Desk, add_member, add_story, admin, new_desk }
import ./test_server { server_keys, with_server }

with scenarios
with Keys, keys.KeyChecks = server_keys()

fn set_up_studio(name: Str) -> Customer {
  desk = new_desk(name)
  (gate, hall, fact) =
    ("{name.lower_ascii()}-gate", "{name.lower_ascii()}-hall", "{name.lower_ascii()}-ghost")
  desk.add_scenes([gate, hall])
  desk.add_fact(fact)
  expect desk.link(gate, hall).status() == 201 and desk.add_reveal(hall, fact).status() == 204
  expect desk.link(hall, gate).status() == 201
  clues = List.filled_by(4, number => "{fact}-{number}")
  for clue in clues { desk.add_fact(clue) }
  expect desk.link_if(hall, gate, needs: clues[..2], unless: clues[2..]).status() == 201
  expect desk.mention(hall, fact, "{name} has seen her.").status() == 201
  writer = desk.invite("{name} writer", "writer").0.client
  editor = desk.invite("{name} editor", "editor").0.client
  (leaver, leaver_id) = desk.invite("{name} leaver", "writer")
  dismissal = desk.client.new_request("DELETE", "{desk.story}/members/{leaver_id}", "")
  Customer {
    people: [desk.client, writer, editor],
    refused: [
      (editor, "POST PUT PATCH DELETE /stories/:story/* except /stories/:story/leave"),
      (writer, "PUT DELETE /stories/:story/members/*"),
      (writer, "DELETE /stories/:story"),
    ],
    leavers: [(leaver.client, dismissal)],
  }
}

// This finds each route by itself, and fails if someone can see or change a story that isn't
// theirs, or do more than their role allows.
test "each route keeps stories apart" {
  set_time_limit(10m)
  access_test.run(with_server, set_up_studio, [
    // An owner may add any account to their own story, even one that works on another.
    :shared_input("PUT /stories/:story/members/:account", "account"),
    :untested("/accounts/*"),  // Only staff can call these, as accounts.tests shows.
  ])
}

// Ann's story exists in only one of two worlds, and Bo has to get the same bytes in both.
test "nothing that an outsider is sent depends on someone else's story" {
  set_time_limit(10m)
  two_worlds.run(with_server, worlds => {
    (ann, bo) = (add_member("ann"), new_desk("bo"))
    bo.add_one_of_each()
    outsiders = [copy bo.client, admin()]
    story = worlds.secretly(owner: ann, outsiders, () => {
      secret = Desk { story: add_story(ann), client: ann }
      secret.add_one_of_each()
      secret.get("")
    })

    bo.add_one_of_each()
    for outsider in outsiders {
      expect outsider.post("/stories/{story.text_at("id")}/leave", "").status() == 404
    }
  })
}
