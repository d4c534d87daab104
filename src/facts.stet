// Writers enter facts, the scenes that reveal them, and the lines that assume them.
import error
import json { Json }
import sql { Row }
import server/db { Page, Tx }
import server/http { Created }
import server/owned
import server/verbs { Verbs }
import ./access { Member }
import ./added { Added }
import ./database
import ./limits { Line, Name, Quota }
import ./lookups

pub fn add_routes(edit router: http.Router<access.Bearer>) {
  router.query("GET /stories/:story/facts", list_facts)
  router.change("PUT /stories/:story/facts/:fact", put_fact)
  router.change("DELETE /stories/:story/facts/:fact", delete_fact)
  router.change("PUT /stories/:story/scenes/:scene/reveals/:fact", add_reveal)
  router.change("DELETE /stories/:story/scenes/:scene/reveals/:fact", delete_reveal)
  router.change("POST /stories/:story/scenes/:scene/mentions", add_mention)
  router.change("DELETE /stories/:story/mentions/:id", delete_mention)
}

data Fact is Json, Row { name: Text, description: Text }

fn list_facts(member: Member, edit tx: Tx, paging: owned.Wanted<1000>) -> Page<Fact> {
  tx.page<Fact>(member.facts(), "name", paging.page())
}

data NewFact is Json { description: Line }

fn put_fact(member: Member, edit tx: Tx, fact: Text, new: NewFact) {
  facts = member.facts_to_edit()
  name = limits.check_name("fact", fact)
  tx.execute("""
    insert into {facts} (name, description) values ({name}, {new.description})
    on conflict (story_id, name) do update set description = excluded.description
    """)
  Quota.facts.enforce(edit tx, member.facts())
}

// A fact's reveals go with it. Its mentions have to go first, or their warnings would vanish while
// the lines stayed in the story. So do the conditions that name it.
fn delete_fact(member: Member, edit tx: Tx, fact: Name) {
  facts = member.facts_to_edit()
  if tx.one<Int>("select id from {member.mentions()} where fact = {fact} limit 1") is not none {
    fail error.conflict("A scene still mentions this fact.", code: "is_mentioned")
  }

  if tx.one<Int>("select choice from {member.conditions()} where fact = {fact} limit 1")
      is not none {
    fail error.conflict("A choice's conditions still name this fact.", code: "is_in_condition")
  }

  database.plan_by_keys(edit tx)
  tx.must_change("delete from {facts} where name = {fact}")
}

fn add_reveal(member: Member, edit tx: Tx, scene: Name, fact: Name) {
  reveals = member.reveals_to_edit()
  lookups.check_scene(member, edit tx, scene)
  lookups.check_fact(member, edit tx, fact)
  tx.execute("""
    insert into {reveals} (scene, fact) values ({scene}, {fact})
    on conflict (story_id, scene, fact) do nothing
    """)
  Quota.reveals.enforce(edit tx, member.reveals())
}

fn delete_reveal(member: Member, edit tx: Tx, scene: Name, fact: Name) {
  tx.must_change("delete from {member.reveals_to_edit()} where scene = {scene} and fact = {fact}")
}

data NewMention is Json { fact: Name, line: Line }

fn add_mention(member: Member, edit tx: Tx, scene: Name, new: NewMention) -> Created<Added> {
  mentions = member.mentions_to_edit()
  lookups.check_scene(member, edit tx, scene)
  lookups.check_fact(member, edit tx, new.fact)
  id = member.new_mention_id(edit tx)
  tx.execute(
    "insert into {mentions} (id, scene, fact, line) values ({id}, {scene}, {new.fact}, {new.line})"
  )
  Quota.mentions.enforce(edit tx, member.mentions())
  Created(Added { id })
}

fn delete_mention(member: Member, edit tx: Tx, id: Int) {
  tx.must_change("delete from {member.mentions_to_edit()} where id = {id}")
}
