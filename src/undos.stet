// Undoing an import of the wrong file.
import server/backend { Now, Staff }
import ./access
import ./state { State }
import ./undo_plan { Amounts }

pub data Question { file_name: Text, undone: Amounts, kept: Amounts, fingerprint: Text }

export query question(staff: Staff, db: State, now: Now, import_id: Text) -> Question {
  entry = access.import_to_undo(db, staff, import_id)
  plan = undo_plan.steps(db, undo_plan.origin_of(db, import_id, entry.confirmed), now)
  Question {
    file_name: entry.file_name,
    undone: undo_plan.count(plan, :undone),
    kept: undo_plan.count(plan, :kept),
    fingerprint: undo_plan.fingerprint(plan),
  }
}
