// Writers enter scenes, and say which scene opens the story.
import error
import json { Json }
import sql { Row }
import server/db { Page, Tx }
import server/http
import server/owned
import server/row
import server/verbs { Verbs }
import ./access { Member }
import ./choices { ShownChoice }
import ./database
import ./limits { Name, Prose, Quota }
import ./lookups

pub fn add_routes(edit router: http.Router<access.Bearer>) {
  router.query("GET /stories/:story/scenes", list_scenes)
  router.query("GET /stories/:story/scenes/:scene", show_scene)
  router.change("PUT /stories/:story/scenes/:scene", put_scene)
  router.change("DELETE /stories/:story/scenes/:scene", delete_scene)
  router.change("PUT /stories/:story/opening", set_opening)
}

data Listed is Json, Row { name: Text }

fn list_scenes(member: Member, edit tx: Tx, paging: owned.Wanted<1000>) -> Page<Listed> {
  tx.page<Listed>(member.scenes(), "name", paging.page())
}

data Mention is Json, Row { id: Int, fact: Text, line: Text }

data Scene is Json {
  name: Text,
  text: Text,
  choices: List<ShownChoice>,
  reveals: List<Text>,
  mentions: List<Mention>,
}

fn show_scene(member: Member, edit tx: Tx, scene: Name) -> Scene {
  lookups.check_scene(member, edit tx, scene)
  Scene {
    name: scene,
    text: row.required(tx.one<Text>("select text from {member.scenes()} where name = {scene}")),
    choices: choices.in_scene(member, edit tx, scene),
    reveals: tx.all<Text>(
      "select fact from {member.reveals()} where scene = {scene} order by fact"
    ),
    mentions: tx.all<Mention>(
      "select * from {member.mentions()} where scene = {scene} order by id"
    ),
  }
}

data NewScene is Json { text: Prose }

// Adds the scene, or replaces its text and leaves the rest of it alone.
fn put_scene(member: Member, edit tx: Tx, scene: Text, new: NewScene) {
  scenes = member.scenes_to_edit()
  name = limits.check_name("scene", scene)
  tx.execute("""
    insert into {scenes} (name, text) values ({name}, {new.text})
    on conflict (story_id, name) do update set text = excluded.text
    """)
  Quota.scenes.enforce(edit tx, member.scenes())
}

// The choices that lead to the scene go with it, as does all that it holds.
fn delete_scene(member: Member, edit tx: Tx, scene: Name) {
  scenes = member.scenes_to_edit()
  if tx.one<Text>("select id from {member.story_row()} where opening = {scene}") is not none {
    fail error.conflict("Choose another opening first.", code: "is_opening")
  }

  database.plan_by_keys(edit tx)
  tx.must_change("delete from {scenes} where name = {scene}")
}

data Opening is Json { scene: Name }

fn set_opening(member: Member, edit tx: Tx, opening: Opening) {
  update = member.set_opening(opening.scene)
  lookups.check_scene(member, edit tx, opening.scene)
  tx.execute(update)
}
