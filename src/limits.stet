// How much one account or story may store. The sizes keep a story's analysis to about a second.
import error

pub table Quota | most: Int {
  stories       | 1_000
  members       | 200
}

// Fails with 409 if a write has left more than the quota allows, which rolls that write back.
pub fn Quota.enforce(self, count: Int) {
  if count > @most {
    fail error.conflict("The limit of {@most} {self} has been reached.", code: "quota")
  }
}

pub type Title = Text where 1 <= it.char_count() <= 200
