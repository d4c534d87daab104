// Writers enter scenes and the choices that link them, and say which scene opens the story.
import error
import json { Json }
import sql { Row }
import server/db { Page, Tx }
import server/http { Created }
import server/owned
import server/row
import server/verbs { Verbs }
import ./access { Member }
import ./conditions { Conditions, NewConditions }
import ./database
import ./limits { Line, Name, Prose, Quota }

pub fn add_routes(edit router: http.Router<access.Bearer>) {
  router.query("GET /stories/:story/scenes", list_scenes)
  router.query("GET /stories/:story/scenes/:scene", show_scene)
  router.change("PUT /stories/:story/scenes/:scene", put_scene)
  router.change("DELETE /stories/:story/scenes/:scene", delete_scene)
  router.change("PUT /stories/:story/opening", set_opening)
  router.change("POST /stories/:story/scenes/:scene/choices", add_choice)
  router.change("DELETE /stories/:story/choices/:id", delete_choice)
}

// Fails with 404 unless the story has this scene.
pub fn check_exists(member: Member, edit tx: Tx, scene: Str) {
  if tx.one<Text>("select name from {member.scenes()} where name = {scene}") is none {
    fail error.new(404, "The story has no such scene.", code: "no_such_scene")
  }
}

data Listed is Json, Row { name: Text }

fn list_scenes(member: Member, edit tx: Tx, paging: owned.Wanted<1000>) -> Page<Listed> {
  tx.page<Listed>(member.scenes(), "name", paging.page())
}

data ChoiceRow is Row { id: Int, leads_to: Text, label: Text }
data Choice is Json { id: Int, leads_to: Text, label: Text, needs: List<Text>, unless: List<Text> }
data Mention is Json, Row { id: Int, fact: Text, line: Text }

data Scene is Json {
  name: Text,
  text: Text,
  choices: List<Choice>,
  reveals: List<Text>,
  mentions: List<Mention>,
}

fn show_scene(member: Member, edit tx: Tx, scene: Name) -> Scene {
  check_exists(member, edit tx, scene)
  Scene {
    name: scene,
    text: row.required(tx.one<Text>("select text from {member.scenes()} where name = {scene}")),
    choices: choices_in(member, edit tx, scene),
    reveals: tx.all<Text>(
      "select fact from {member.reveals()} where scene = {scene} order by fact"
    ),
    mentions: tx.all<Mention>(
      "select * from {member.mentions()} where scene = {scene} order by id"
    ),
  }
}

fn choices_in(member: Member, edit tx: Tx, scene: Name) -> List<Choice> {
  rows = tx.all<ChoiceRow>("select * from {member.choices()} where scene = {scene} order by id")
  ids = rows.map(choice => choice.id)
  var by_choice = conditions.by_choice(edit tx, member.conditions().where("choice = any({ids})"))
  rows.map(choice => {
    its = by_choice.swap_remove(choice.id) else Conditions {}
    Choice {
      id: choice.id,
      leads_to: choice.leads_to,
      label: choice.label,
      needs: its.needs,
      unless: its.unless,
    }
  })
}

data NewScene is Json { text: Prose }

// Adds the scene, or replaces its text and leaves the rest of it alone.
fn put_scene(member: Member, edit tx: Tx, scene: Text, new: NewScene) {
  scenes = member.scenes_to_edit()
  name = limits.check_name("scene", scene)
  tx.execute("""
    insert into {scenes} (name, text) values ({name}, {new.text})
    on conflict (story_id, name) do update set text = excluded.text
    """)
  Quota.scenes.enforce(edit tx, member.scenes())
}

// The choices that lead to the scene go with it, as does all that it holds.
fn delete_scene(member: Member, edit tx: Tx, scene: Name) {
  scenes = member.scenes_to_edit()
  if tx.one<Text>("select id from {member.story_row()} where opening = {scene}") is not none {
    fail error.conflict("Choose another opening first.", code: "is_opening")
  }

  database.plan_by_keys(edit tx)
  tx.must_change("delete from {scenes} where name = {scene}")
}

data Opening is Json { scene: Name }

fn set_opening(member: Member, edit tx: Tx, opening: Opening) {
  update = member.set_opening(opening.scene)
  check_exists(member, edit tx, opening.scene)
  tx.execute(update)
}

data NewChoice is Json {
  leads_to: Name,
  label: Line,
  needs: List<Name> = [],
  unless: List<Name> = [],
}

pub data Added is Json { id: Int }

fn add_choice(member: Member, edit tx: Tx, scene: Name, new: NewChoice) -> Created<Added> {
  choices = member.choices_to_edit()
  its_conditions = NewConditions { needs: new.needs, unless: new.unless }.checked()
  check_exists(member, edit tx, scene)
  check_exists(member, edit tx, new.leads_to)
  id = member.new_choice_id(edit tx)
  tx.execute("""
    insert into {choices} (id, scene, leads_to, label)
    values ({id}, {scene}, {new.leads_to}, {new.label})
    """)
  its_conditions.add_to(member, edit tx, id)
  Quota.choices.enforce(edit tx, member.choices())
  Created(Added { id })
}

fn delete_choice(member: Member, edit tx: Tx, id: Int) {
  choices = member.choices_to_edit()
  database.plan_by_keys(edit tx)
  tx.must_change("delete from {choices} where id = {id}")
}
