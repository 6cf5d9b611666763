// Importing deliveries and returns from the order system's export.
import calls
import fields
import server/backend { Now, Staff, Tx }
import ../share/import_limits { max_bytes }
import ./deliveries
import ./import_file
import ./import_plan { Counts, Outcome, Verdict }
import ./returns
import ./state { database, Import, State }
import ./trial { Stamp }

// One problem or warning, about the row with that number.
pub data Remark { row: Int, order: Text, kind: RemarkKind, text: Text }

pub Remark is fields.Fields

pub type RemarkKind = lost_return | problem | warning

pub data Preview { counts: Counts, remarks: List<Remark>, obstacle: Text?, fingerprint: Text }

// This saves nothing. It's a mutation only because a query can't be sent a file.
export mutation preview(staff: Staff, now: Now, file: calls.Upload<max_bytes>) -> Preview {
  safe to repeat

  db = database.state()
  today = db.today(now)
  verdicts = import_plan.judge(db, staff, import_file.read(file.bytes), today)
  counts = import_plan.count(verdicts, today)
  Preview {
    counts,
    remarks: verdicts.flat_map(remarks_on),
    obstacle: obstacle(counts),
    fingerprint: import_plan.fingerprint(verdicts, today),
  }
}

fn remarks_on(verdict: Verdict) -> List<Remark> {
  (row, order) = (verdict.row.number, verdict.row.order)
  kind: RemarkKind = if verdict.loses_return() { :lost_return } else { :problem }
  verdict.problems.map(text => Remark { row, order, kind, text })
    + verdict.warnings.map(text => Remark { row, order, kind: :warning, text })
}

// The file isn't kept, so the page sends it again, with the fingerprint that its preview had.
export mutation confirm(
  staff: Staff,
  edit db: State,
  edit tx: Tx,
  file: calls.Upload<max_bytes>,
  fingerprint: Text,
) {
  today = db.today(tx.now)
  verdicts = import_plan.judge(db, staff, import_file.read(file.bytes), today)
  if import_plan.fingerprint(verdicts, today) != fingerprint {
    fail calls.invalid("Something has changed since that preview, so nothing was imported.")
      .with_code("stale_preview")
  }

  counts = import_plan.count(verdicts, today)
  if obstacle(counts) is some(reason) { fail calls.invalid(reason) }
  for verdict in verdicts { save(edit db, edit tx, verdict.outcome) }

  db.imports.insert(tx.new_id(), Import {
    confirmed: Stamp { by: tx.user_id, at: tx.now },
    file_name: file.client_file_name,
    deliveries: counts.new_deliveries,
    returns: counts.with_return + counts.new_returns,
    left_out: counts.problems,
  })
}

// Why a file with these counts can't be confirmed, if it can't.
fn obstacle(counts: Counts) -> Text? {
  if counts.lost_returns > 0 {
    return "Nothing can be imported until the file is mended, since a row with a problem has a return. Leaving that out would flatter the results."
  }

  if counts.new_deliveries + counts.new_returns == 0 {
    return "This file has nothing new to record."
  }

  none
}

fn save(edit db: State, edit tx: Tx, outcome: Outcome) {
  id = match outcome {
    :new_delivery(delivery, _) => deliveries.add(edit db, edit tx, delivery, is_imported: true)
    :new_return(trial_id, _) => trial_id
    :problem | :already_recorded => return
  }

  if outcome.returned() is some(back) { returns.add(edit db, tx, id, back, is_imported: true) }
}
