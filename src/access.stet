// Who may see and do what. Queries and mutations get their rows from these functions, and don't
// test the user themselves. Only a caller who is staff has a `Staff` to pass.

import calls
import time { Date }
import server/backend { Staff }
import server/private_rows
import ./state { Model, State }
import ./trial { Trial }
import ./trial_file { TrialFile }

// ## Staff

// Every model with its id, in the order that they were added.
pub fn models(db: State, _: Staff) -> List<(Text, Model)> { db.models.all().to_list() }

pub fn model(db: State, _: Staff, id: Str) -> Model {
  db.models.get(id) else fail calls.not_found("That model has been removed.")
}

pub fn file(db: State, staff: Staff, id: Str, today: Date) -> TrialFile {
  saved = db.trials.get(id) else fail calls.not_found("There's no such delivery.")
  open_for_staff(db, staff, id, saved, today)
}

pub fn all_files(db: State, staff: Staff, today: Date) -> List<TrialFile> {
  db.trials.all().map(row => open_for_staff(db, staff, row.key(), row.value(), today))
}

// Staff may read every trial.
pub fn open_for_staff(db: State, _: Staff, id: Str, saved: Trial, today: Date) -> TrialFile {
  trial_file.open(db, private_rows.read_as(saved.contact.owner), id, saved, today)
    else panic("the reader is the trial's own")
}
