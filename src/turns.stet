// Each account's reports are worked out one at a time, so that they leave the server's other cores
// and connections to everyone else.
import error
import server/db { Tx }
import server/http
import server/slots
import ./access { Member, Reader }
import ./limits { most_reports_in_progress }

const in_progress = slots.Limit { name: "reports", max_per_key: most_reports_in_progress }

// Waits for the account's earlier reports, loads rows from one snapshot, and then answers from
// those. Fails with 429 if the account has too many in progress.
pub fn report<Rows: Copy + Owned, Reply: Copy + Owned>(
  reader: Reader,
  request: http.Request,
  load: fn(Member, edit Tx) -> Rows fails error.Error,
  answer: pure fn(Rows) -> Reply fails error.Error,
) -> Reply {
  // The snapshot has ended, so the work keeps none of the database's connections.
  claim before http.Request.compute(_, _) { db.snapshot returned _ }

  slots.try_run(in_progress, reader.account(), () => {
    slots.run_when_free("reports for {reader.account()}", () => 1, forever, () => {
      rows = db.snapshot(tx => load(reader.admit_again(edit tx), edit tx))
      request.compute(() => answer(rows))
    }) else fail error.unavailable("The request ended before its turn came.")
  }) else fail too_many()
}

fn too_many() -> error.Error {
  refusal = error.new(
    429,
    "An account can have {most_reports_in_progress} reports in progress at once.",
    code: "too_many_reports",
  )

  error.with_retry_after(refusal, 1s)
}
