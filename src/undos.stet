// Undoing an import of the wrong file.
import calls
import server/backend { Now, Staff, Tx }
import ./access
import ./corrections
import ./returns
import ./state { State, Undo }
import ./trial { Stamp }
import ./undo_plan { Amounts, Step }

pub data Question { file_name: Text, undone: Amounts, kept: Amounts, fingerprint: Text }

export query question(staff: Staff, db: State, now: Now, import_id: Text) -> Question {
  entry = access.import_to_undo(db, staff, import_id)
  plan = undo_plan.steps(db, undo_plan.origin_of(db, import_id, entry.confirmed), now)
  Question {
    file_name: entry.file_name,
    undone: undo_plan.count(plan, :undone),
    kept: undo_plan.count(plan, :kept),
    fingerprint: undo_plan.fingerprint(plan),
  }
}

// The plan is made again here, in the transaction that carries it out.
export mutation confirm(
  staff: Staff,
  edit db: State,
  edit tx: Tx,
  import_id: Text,
  fingerprint: Text,
) {
  entry = access.import_to_undo(db, staff, import_id)
  plan = undo_plan.steps(db, undo_plan.origin_of(db, import_id, entry.confirmed), tx.now)
  if undo_plan.fingerprint(plan) != fingerprint {
    fail calls.invalid("Something has changed since you were asked, so nothing was undone.")
      .with_code("stale_question")
  }

  undone = undo_plan.count(plan, :undone)
  if undone == Amounts {} { fail calls.invalid("There's nothing to undo.") }
  confirmed = Stamp { by: tx.user_id, at: tx.now }
  for step in plan { take_step(edit db, step, confirmed) }
  db.undos.insert(import_id, Undo {
    confirmed,
    deliveries: undone.deliveries,
    returns: undone.returns,
  })
}

fn take_step(edit db: State, step: Step, stamp: Stamp) {
  if step.returned is :undone {
    returns.erase(edit db, step.trial_id, stamp, is_by_undo: true)
  }

  if step.delivery is :undone { corrections.erase(edit db, step.trial_id, stamp) }
}
