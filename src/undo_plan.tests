import ./state { Import }
import ./trial { Return }
import ./helpers/states { sample_state, stamp_on, trial_for }

const today = "2027-03-02"

// Adds an entry that Sam confirmed as that day began, and its one delivery, which has a return.
fn add_import(edit db: State, id: Str, on: Str, has_id: Bool) {
  confirmed = stamp_on(on)
  db.imports.insert(id, Import { confirmed, file_name: id, deliveries: 1, returns: 1, left_out: 0 })
  var saved = trial_for(id, on)
  saved.returned = Return { day: saved.delivered_on, reason: :pain, recorded: confirmed }
  saved.note(confirmed, :returned(saved.delivered_on))
  for edit line in saved.history {
    line.source = if has_id { :by_import(id) } else { :by_unnamed_import }
  }

  db.trials.insert(id, saved)
}

fn plan_for(db: State, id: Str) -> List<Step> {
  confirmed = db.imports.get(id)?.confirmed else never
  steps(db, origin_of(db, id, confirmed), stamp_on(today).at)
}

test "two imports with the same stamp are told apart" {
  var db = sample_state()
  for id in ["a", "b"] { add_import(edit db, id, today, has_id: true) }
  expect plan_for(db, "b") == [Step { trial_id: "b", returned: :undone, delivery: :undone }]
}

test "an import from before there were undos is known by its stamp, unless that's shared" {
  var db = sample_state()
  add_import(edit db, "a", "2027-03-01", has_id: false)
  add_import(edit db, "b", today, has_id: false)
  db.trials.insert("typed", trial_for("typed", today))
  expect plan_for(db, "a") == [Step { trial_id: "a", returned: :kept, delivery: :kept }]
  expect plan_for(db, "b") == [Step { trial_id: "b", returned: :undone, delivery: :undone }]

  add_import(edit db, "c", today, has_id: false)
  expect plan_for(db, each("b", "c")).is_empty()
}
