// How much one account or story may store. The sizes keep a story's analysis to a few seconds.
import error
import json
import sql
import server/db { Tx }
import server/row
import ./situations { Limit }

pub table Quota | most: Int {
  stories       | 1_000
  members       | 200
  scenes        | 5_000
  choices       | 20_000
  facts         | 2_000
  reveals       | 50_000
  mentions      | 20_000
}

// Fails with 409 if a write has left more rows than the quota allows, which rolls that write back.
pub fn Quota.enforce<T: sql.Named>(self, edit tx: Tx, rows: sql.Rows<T>) {
  if row.required(tx.one<Int>("select count(*) from {rows}")) > @most {
    fail error.conflict("The limit of {@most} {self} has been reached.", code: "quota")
  }
}

// A story may be over this, but then it gets no reports.
pub const report_limit = Limit { situations: 25_000, choices: 100_000 }

// A page of the full report ends early rather than search past this. That takes about 4 s, which
// leaves time for the rest of the report, and for a slower machine.
pub const most_steps_for_a_page = 10_000_000_000

// For each account, counting those that wait their turn.
pub const most_reports_in_progress = 4

// In one choice's `needs` and `unless` together.
pub const most_facts_in_conditions = 8

pub type AccountName = Text where 1 <= it.char_count() <= 100
pub type Title = Text where 1 <= it.char_count() <= 200
pub type Prose = Text where it.char_count() <= 10_000

// A choice's label, a fact's description, or a line that a scene quotes.
pub type Line = Text where 1 <= it.char_count() <= 300

// What writers call a scene or a fact. There's only one way to spell each, in a path or a body.
pub type Name = Text where is_name(it), "must be 1 to 48 of a-z, 0-9, - and _"

// Fails with 400 unless `text` can name a new scene or fact. A `Name` in a path would get 404.
pub fn check_name(field: Str, text: Text) -> Name {
  // It's read as a name in a body is, so that the refusal has the type's own message.
  json.decode<Name>(json.quote(text)) catch e {
    fail error.with_field(error.bad_request(e.reason_as_sentence()), field)
  }
}

fn is_name(text: Str) -> Bool {
  1 <= text.size <= 48 and text.bytes.all(c => c is 'a'..='z' | '0'..='9' | '-' | '_')
}
