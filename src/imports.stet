// Importing deliveries and returns from the order system's export.
import calls
import fields
import server/backend { Now, Staff }
import ../share/import_limits { max_bytes }
import ./import_file
import ./import_plan { Counts, Verdict }
import ./state { database }

// One problem or warning, about the row with that number.
pub data Remark { row: Int, order: Text, kind: RemarkKind, text: Text }

pub Remark is fields.Fields

pub type RemarkKind = lost_return | problem | warning

pub data Preview { counts: Counts, remarks: List<Remark> }

// This saves nothing. It's a mutation only because a query can't be sent a file.
export mutation preview(staff: Staff, now: Now, file: calls.Upload<max_bytes>) -> Preview {
  safe to repeat

  db = database.state()
  today = db.today(now)
  verdicts = import_plan.judge(db, staff, import_file.read(file.bytes), today)
  Preview { counts: import_plan.count(verdicts, today), remarks: verdicts.flat_map(remarks_on) }
}

fn remarks_on(verdict: Verdict) -> List<Remark> {
  (row, order) = (verdict.row.number, verdict.row.order)
  warnings = verdict.warnings.map(text => Remark { row, order, kind: :warning, text })
  :problem(reasons) = verdict.outcome else return warnings
  kind: RemarkKind = if verdict.loses_return() { :lost_return } else { :problem }
  reasons.map(text => Remark { row, order, kind, text }) + warnings
}
