// Refuses a name that the story doesn't have, so that a misspelled one doesn't become a new one.
import error
import server/db { Tx }
import ./access { Member }

// Fails with 404 unless the story has this scene.
pub fn check_scene(member: Member, edit tx: Tx, scene: Str) {
  if tx.one<Text>("select name from {member.scenes()} where name = {scene}") is none {
    fail error.new(404, "The story has no such scene.", code: "no_such_scene")
  }
}

// Fails with 404 unless the story has this fact.
pub fn check_fact(member: Member, edit tx: Tx, fact: Str) {
  if tx.one<Text>("select name from {member.facts()} where name = {fact}") is none {
    fail error.new(404, "The story has no such fact.", code: "no_such_fact")
  }
}
