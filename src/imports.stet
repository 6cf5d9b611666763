// Importing deliveries and returns from the order system's export.
import calls
import fields
import server/backend { Now, Staff, Tx }
import ../share/import_limits { max_bytes }
import ./import_file { Row }
import ./import_plan { Counts, Verdict }
import ./import_saving
import ./state { database, Import, State }
import ./trial { Stamp }

// One problem or warning, about the row with that number.
pub data Remark { row: Int, order: Text, kind: RemarkKind, text: Text }

pub Remark is fields.Fields

pub type RemarkKind = lost_return | problem | warning

pub data Preview {
  counts: Counts,
  remarks: List<Remark>,
  ignored_columns: List<Text>,
  obstacle: Text?,
  fingerprint: Text,
}

// This saves nothing. It's a mutation only because a query can't be sent a file.
export mutation preview(staff: Staff, now: Now, file: calls.Upload<max_bytes>) -> Preview {
  safe to repeat

  db = database.state()
  today = db.today(now)
  sheet = import_file.read(file.bytes)
  verdicts = import_plan.judge(db, staff, sheet.rows, today)
  counts = import_plan.count(verdicts, today)
  Preview {
    counts,
    remarks: verdicts.flat_map(remarks_on),
    ignored_columns: sheet.ignored_columns,
    obstacle: obstacle(counts),
    fingerprint: import_plan.fingerprint(verdicts, today),
  }
}

fn remarks_on(verdict: Verdict) -> List<Remark> {
  (row, order) = (verdict.row.number, verdict.row.order)
  kind: RemarkKind = if verdict.loses_return() { :lost_return } else { :problem }
  verdict.problems.map(text => Remark { row, order, kind, text })
    + verdict.warnings.map(text => Remark { row, order, kind: :warning, text })
}

// The file isn't kept, so the page sends it again, with the fingerprint that its preview had.
export mutation confirm(
  staff: Staff,
  edit db: State,
  edit tx: Tx,
  file: calls.Upload<max_bytes>,
  fingerprint: Text,
) {
  rows = import_file.read(file.bytes).rows
  record(staff, edit db, edit tx, file.client_file_name, rows, fingerprint)
}

// The rows are judged again here, in the transaction that saves them.
fn record(
  staff: Staff,
  edit db: State,
  edit tx: Tx,
  file_name: Str,
  rows: [Row],
  fingerprint: Str,
) {
  spec day = (old db).today((old tx).now)
  spec plan = import_plan.judge(old db, staff, rows, day)
  claim if succeeds {
    import_plan.fingerprint(plan, day) == fingerprint
      and import_saving.has_saved_just(old db, db, plan)
      and db.imports.size() == (old db).imports.size() + 1
  }

  // An import can't flatter the results by overlooking a return.
  claim if succeeds {
    every row in rows {
      if row.mentions_return() { import_saving.is_returned(db, row.order) }
    }
  }

  today = db.today(tx.now)
  verdicts = import_plan.judge(db, staff, rows, today)
  if import_plan.fingerprint(verdicts, today) != fingerprint {
    fail calls.invalid("Something has changed since that preview, so nothing was imported.")
      .with_code("stale_preview")
  }

  counts = import_plan.count(verdicts, today)
  if obstacle(counts) is some(reason) { fail calls.invalid(reason) }
  prove every verdict in verdicts { not verdict.loses_return() }
  (id, confirmed) = (tx.new_id(), Stamp.of(tx))
  import_saving.save_all(edit db, edit tx, id, verdicts)
  prove every i, row in rows {
    if row.mentions_return() { import_saving.is_returned(db, row.order) }
  } by {
    import_saving.no_return_is_lost(old db, db, confirmed, id, verdicts[i])
  }

  db.imports.insert(id, Import {
    confirmed,
    file_name,
    deliveries: counts.new_deliveries,
    returns: verdicts.count(it => it.outcome.returned() is not none),
    left_out: counts.problems,
  })
}

// Why a file with these counts can't be confirmed, if it can't.
fn obstacle(counts: Counts) -> Text? {
  if counts.lost_returns > 0 {
    return "Nothing can be imported until the file is mended, since a row with a problem has a return. Leaving that out would flatter the results."
  }

  if counts.new_deliveries + counts.new_returns == 0 {
    return "This file has nothing new to record."
  }

  none
}
