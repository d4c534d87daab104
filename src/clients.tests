// The people who call the server in tests, and their usual requests.
import json
import tasks
import server/scenarios { Reply, TestClient, as_user }
import ./model { Conditions, Fact, fact_names, scene_names }
import ./service_model { Answer, Request }
import ./test_server { admin_token }

pub fn with_token(name: Str, token: Str) -> TestClient {
  as_user(name).with_header("authorization", "Bearer {token}")
}

pub fn admin() -> TestClient { with_token("admin", admin_token) }

pub fn add_account(name: Str, role: Str = "member") -> (TestClient, Int) {
  body = json.object().text("name", name).text("role", role).finish()
  id = admin().post("/accounts", body).int_at("id")
  (with_token(name, admin().post("/accounts/{id}/token", "").text_at("token")), id)
}

pub fn add_member(name: Str) -> TestClient { add_account(name).0 }

// Returns the new story's path.
pub fn add_story(owner: TestClient, title: Str = "The Mill Pond") -> Text {
  "/stories/{owner.post("/stories", json.object().put("title", title).finish()).text_at("id")}"
}

// A member at work on one story.
pub data Desk { client: TestClient, story: Text }

pub fn new_desk(name: Str = "ann") -> Desk {
  client = add_member(name)
  Desk { story: add_story(client, "{name}'s story"), client }
}

// The admin, at the story that the database started with.
pub fn stored_desk() -> Desk {
  Desk { client: admin(), story: "/stories/{admin().get("/stories").text_at("items.0.id")}" }
}

pub fn Desk.get(self, path: Str) -> Reply { @client.get("{@story}{path}") }
pub fn Desk.put(self, path: Str, body: Str = "") -> Reply { @client.put("{@story}{path}", body) }
pub fn Desk.post(self, path: Str, body: Str) -> Reply { @client.post("{@story}{path}", body) }
pub fn Desk.delete(self, path: Str) -> Reply { @client.delete("{@story}{path}") }

pub fn Desk.add_scene(self, name: Str) {
  expect @put("/scenes/{name}", `{"text":"It is dark."}`).status() == 204
}

// The first of these opens the story.
pub fn Desk.add_scenes(self, names: [Str]) {
  for name in names { @add_scene(name) }
  expect @put("/opening", json.object().put("scene", names[0]).finish()).status() == 204
}

pub fn Desk.link(self, from: Str, to: Str) -> Reply {
  @post("/scenes/{from}/choices", json.object().put("leads_to", to).put("label", "Go on").finish())
}

pub fn Desk.link_if(self, from: Str, to: Str, needs: [Text] = [], unless: [Text] = []) -> Reply {
  body = json.object()
    .put("leads_to", to)
    .put("label", "Go on")
    .put("needs", needs)
    .put("unless", unless)
  @post("/scenes/{from}/choices", body.finish())
}

pub fn Desk.add_fact(self, fact: Str) {
  expect @put("/facts/{fact}", `{"description":"Something happened."}`).status() == 204
}

pub fn Desk.add_reveal(self, scene: Str, fact: Str) -> Reply {
  @put("/scenes/{scene}/reveals/{fact}")
}

pub fn Desk.mention(self, scene: Str, fact: Str, line: Str = "She is still down there.") -> Reply {
  @post("/scenes/{scene}/mentions", json.object().put("fact", fact).put("line", line).finish())
}

// Adds one of each thing that a story holds.
pub fn Desk.add_one_of_each(self) {
  @add_scenes(["gate", "hall"])
  @add_fact("drowned")
  expect @link_if("gate", "hall", unless: ["drowned"]).status() == 201
  expect @add_reveal("hall", "drowned").status() == 204
  expect @mention("hall", "drowned").status() == 201
}

// Someone else at the same story, whether or not they belong to it.
pub fn Desk.used_by(self, client: TestClient) -> Desk { Desk { client, story: @story } }

// Adds an account, and gives it a role in the desk's story. Returns its desk and its id.
pub fn Desk.invite(self, name: Str, role: Str) -> (Desk, Int) {
  (client, id) = add_account(name)
  expect @put("/members/{id}", json.object().put("role", role).finish()).status() == 204
  (@used_by(client), id)
}

pub fn Desk.new_editor(self) -> Desk { @invite("bo", "editor").0 }
pub fn Desk.new_outsider(self) -> Desk { @used_by(add_member("cy")) }

// A page in brief. It leaves out the fields that the reply does.
pub fn Desk.page(self, query: Str) -> Text {
  reply = @get("/warnings{query}")
  ids = List.filled_by(reply.int_at("items.size"), at => reply.int_at("items.{at}.mention"))
  var brief = "{ids} of {reply.int_at("total")}"
  if reply.contains(`"next"`) { brief += ", next {reply.int_at("next")}" }
  if reply.contains(`"suggested"`) { brief += ", at {reply.text_at("suggested")}" }
  brief
}

// Expects just one warning, and returns its mention, route, choices, fixes and affects_choices.
pub fn Desk.only_warning(self) -> Text {
  report = @get("/warnings")
  expect report.int_at("total") == 1
  ["mention", "route", "choices", "fixes", "affects_choices"]
    .map(field => report.json_at("items.0.{field}"))
    .join(" ")
}

// Follows `next` through a list, two items at a time, and returns one field of each page's items.
pub fn pages_of_two(client: TestClient, path: Str, field: Str) -> List<List<Text>> {
  var pages = List<List<Text>>(), after = ""
  loop {
    reply = client.get("{path}?limit=2{after}")
    pages.push(
      List.filled_by(reply.int_at("items.size"), at => reply.text_at("items.{at}.{field}"))
    )
    if not reply.contains(`"next"`) { return pages }
    after = "&after={reply.text_at("next")}"
  }
}

// Sends one of the model's requests to the real server.
pub fn Desk.send(self, request: Request) -> Answer {
  reply = match request {
    :put_scene(scene, text) => @put("/scenes/{scene_names[scene]}", one_field("text", text))
    :delete_scene(scene) => @delete("/scenes/{scene_names[scene]}")
    :set_opening(scene) => @put("/opening", one_field("scene", scene_names[scene]))
    :add_choice(from, to, Conditions { needs, unless }) =>
      @link_if(scene_names[from], scene_names[to], names_of(needs), names_of(unless))
    :put_conditions(id, Conditions { needs, unless }) => @put(
      "/choices/{id}/conditions",
      json.object().put("needs", names_of(needs)).put("unless", names_of(unless)).finish(),
    )
    :delete_choice(id) => @delete("/choices/{id}")
    :put_fact(fact, text) => @put("/facts/{fact_names[fact]}", one_field("description", text))
    :delete_fact(fact) => @delete("/facts/{fact_names[fact]}")
    :add_reveal(scene, fact) => @add_reveal(scene_names[scene], fact_names[fact])
    :delete_reveal(scene, fact) =>
      @delete("/scenes/{scene_names[scene]}/reveals/{fact_names[fact]}")
    :add_mention(scene, fact, line) => @mention(scene_names[scene], fact_names[fact], line)
    :delete_mention(id) => @delete("/mentions/{id}")
    :scene(scene) => @get("/scenes/{scene_names[scene]}")
    :facts => @get("/facts")
    :knowledge(scene) => @get("/scenes/{scene_names[scene]}/knowledge")
    :warnings(after, limit) => @get("/warnings?after={after}&limit={limit}")
    :warnings_about(fact, after, limit) =>
      @get("/warnings?fact={fact_names[fact]}&after={after}&limit={limit}")
  }

  status = reply.status()
  if status < 400 { return Answer { status, body: reply.body } }
  Answer { status, body: json.parse(reply.body).at("code").opt_text() else "" }
}

fn names_of(facts: [Fact]) -> List<Text> { facts.map(fact => copy fact_names[fact]) }

pub fn one_field(name: Str, value: Str) -> Text { json.object().put(name, value).finish() }

// Runs a caller for each pause, after that many tenths of a millisecond. A simulation of the whole
// server tries only a few orders of its tasks, so have the test generate the pauses, since each
// input is then run in another order.
pub fn race<T: Owned>(pauses: [u8], caller: concurrent fn(Int) -> T) -> List<T> {
  simulate(only: [], () => tasks.map_index(pauses.size, at => {
    _ = tasks.sleep(100us * Int(pauses[at]))
    caller(at)
  }))
}
