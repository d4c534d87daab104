// What the player has to know, and mustn't know, for a choice to be open.
import error
import json { Json }
import sql { Row }
import server/db { Tx }
import ./access { Member }
import ./limits { Name, most_facts_in_conditions }
import ./lookups

pub data NewConditions { needs: List<Name> = [], unless: List<Name> = [] }
pub NewConditions is Json

// Each list is sorted, and has no repeats.
pub data Conditions { needs: List<Text> = [], unless: List<Text> = [] }

// Fails with 400 if the lists clash, or name too many facts.
pub fn NewConditions.checked(self) -> Conditions {
  (needs, unless) = (distinct(@needs), distinct(@unless))
  if needs.size + unless.size > most_facts_in_conditions {
    fail error.bad_request(
      "A choice's conditions can name at most {most_facts_in_conditions} facts.",
      code: "too_many_conditions",
    )
  }

  if needs.any(fact => unless.has(fact)) {
    fail error.bad_request("A fact can't be in both needs and unless.", code: "conditions_clash")
  }

  Conditions { needs, unless }
}

fn distinct(names: [Name]) -> List<Text> {
  var list: List<Text> = names.map(name => "{name}").sorted()
  list.dedup()
  list
}

// Stores the conditions of a choice that has none. Fails with 404 if a fact is unknown.
pub fn Conditions.add_to(self, member: Member, edit tx: Tx, choice: Int) {
  rows = member.conditions_to_edit()
  for fact in @needs + @unless {
    lookups.check_fact(member, edit tx, fact)
    tx.execute(
      "insert into {rows} (choice, fact, is_needed) values ({choice}, {fact}, {@needs.has(fact)})"
    )
  }
}

data Condition is Row { choice: Int, fact: Text, is_needed: Bool }

// Reads these rows, by the id of their choice. A choice with no conditions is left out.
pub fn by_choice(edit tx: Tx, rows: sql.Rows<access.ConditionTable>) -> Map<Int, Conditions> {
  var found = Map<Int, Conditions>()
  for row in tx.all<Condition>("select choice, fact, is_needed from {rows} order by choice, fact") {
    edit conditions = found.get_or_insert(row.choice, Conditions {})
    if row.is_needed { conditions.needs.push(row.fact) } else { conditions.unless.push(row.fact) }
  }

  found
}
