// Writers enter the choices that link scenes, and their conditions. This also reads them back.
import error
import json { Json }
import sql { Row }
import server/db { Tx }
import server/http { Created }
import server/verbs { Verbs }
import ./access { ConditionTable, Member }
import ./added { Added }
import ./conditions { Conditions, NewConditions }
import ./database
import ./draft
import ./limits { Line, Name, Quota }
import ./lookups

pub fn add_routes(edit router: http.Router<access.Bearer>) {
  router.change("POST /stories/:story/scenes/:scene/choices", add_choice)
  router.change("DELETE /stories/:story/choices/:id", delete_choice)
  router.change("PUT /stories/:story/choices/:id/conditions", put_conditions)
}

data NewChoice is Json {
  leads_to: Name,
  label: Line,
  needs: List<Name> = [],
  unless: List<Name> = [],
}

fn add_choice(member: Member, edit tx: Tx, scene: Name, new: NewChoice) -> Created<Added> {
  choices = member.choices_to_edit()
  its_conditions = NewConditions { needs: new.needs, unless: new.unless }.checked()
  lookups.check_scene(member, edit tx, scene)
  lookups.check_scene(member, edit tx, new.leads_to)
  id = member.new_choice_id(edit tx)
  tx.execute("""
    insert into {choices} (id, scene, leads_to, label)
    values ({id}, {scene}, {new.leads_to}, {new.label})
    """)
  its_conditions.add_to(member, edit tx, id)
  Quota.choices.enforce(edit tx, member.choices())
  Created(Added { id })
}

fn delete_choice(member: Member, edit tx: Tx, id: Int) {
  choices = member.choices_to_edit()
  database.plan_by_keys(edit tx)
  tx.must_change("delete from {choices} where id = {id}")
}

fn put_conditions(member: Member, edit tx: Tx, id: Int, new: NewConditions) {
  rows = member.conditions_to_edit()
  conditions = new.checked()
  _ = error.found(tx.one<Int>("select id from {member.choices()} where id = {id}"))
  tx.execute("delete from {rows} where choice = {id}")
  conditions.add_to(member, edit tx, id)
}

// ## Reading them

data ChoiceRow is Row { id: Int, scene: Text, leads_to: Text, label: Text }

pub data ShownChoice { id: Int, leads_to: Text, label: Text, needs: List<Text>, unless: List<Text> }
pub ShownChoice is Json

pub fn in_scene(member: Member, edit tx: Tx, scene: Name) -> List<ShownChoice> {
  rows = tx.all<ChoiceRow>("select * from {member.choices()} where scene = {scene} order by id")
  ids = rows.map(row => row.id)
  with_conditions(edit tx, rows, member.conditions().where("choice = any({ids})"), (row, its) => {
    ShownChoice {
      id: row.id,
      leads_to: row.leads_to,
      label: row.label,
      needs: its.needs,
      unless: its.unless,
    }
  })
}

// It doesn't read the labels, which no report shows, and which can come to 24 MB.
pub fn for_a_report(member: Member, edit tx: Tx) -> List<draft.Choice> {
  rows =
    tx.all<ChoiceRow>("select id, scene, leads_to, '' as label from {member.choices()} order by id")
  with_conditions(edit tx, rows, member.conditions(), (row, its) => {
    draft.Choice {
      id: row.id,
      scene: row.scene,
      leads_to: row.leads_to,
      needs: its.needs,
      unless: its.unless,
    }
  })
}

// Makes a choice of each row and its own conditions, which are among those that are `stored`.
fn with_conditions<Choice>(
  edit tx: Tx,
  take rows: List<ChoiceRow>,
  stored: sql.Rows<ConditionTable>,
  make: fn(take ChoiceRow, take Conditions) -> Choice,
) -> List<Choice> {
  var by_choice = conditions.by_choice(edit tx, stored), choices = List<Choice>()
  for row in take rows {
    its = by_choice.swap_remove(row.id) else Conditions {}
    choices.push(make(row, its))
  }

  choices
}
