// Who may see a trial's private parts, and who may answer for it. An export gets a customer's name,
// address or answers from here, along with most of its other rows. Only a caller who is staff has a
// `Staff` to pass.
//
// Some code behind staff's exports reads rows that aren't private straight from the tables, as
// `undo_plan.steps` does. Who may change an account is tested in people.stet and invitations.stet.

import calls
import time { Date }
import unicode
import server/backend { Staff, User }
import server/private_rows
import ../share/stages { Stage }
import ./census
import ./deliveries { Delivery }
import ./state { Import, Model, Removal, State }
import ./trial { Trial }
import ./trial_file { TrialFile }

// ## Staff

// Every model with its id, in the order that they were added.
pub fn models(db: State, _: Staff) -> List<(Text, Model)> { db.models.all().to_list() }

pub fn model(db: State, _: Staff, id: Str) -> Model {
  db.models.get(id) else fail calls.not_found("That model has been removed.")
}

pub fn file(db: State, staff: Staff, id: Str, today: Date) -> TrialFile {
  saved = db.trials.get(id) else fail calls.not_found("There's no such delivery.")
  open_for_staff(db, staff, id, saved, today)
}

pub fn file_of_order(db: State, staff: Staff, order: Str, today: Date) -> TrialFile? {
  (id, saved) = try db.trials.find(it => it.order, unicode.name_key(order))
  open_for_staff(db, staff, id, saved, today)
}

// The order number of the earliest delivery to be recorded with this one's address, model and date.
pub fn order_like(db: State, _: Staff, delivery: Delivery) -> Text? {
  likeness = (trial.customer_key("{delivery.email}"), delivery.model_id, delivery.delivered_on)
  db.trials.all_with_key(it => it.likeness, likeness).limit(1).values().first()?.order
}

pub fn all_files(db: State, staff: Staff, today: Date) -> List<TrialFile> {
  db.trials.all().map(row => open_for_staff(db, staff, row.key(), row.value(), today))
}

// Every removed delivery, with the id that it had.
pub fn removals(db: State, _: Staff) -> List<(Text, Removal)> { db.removals.all().to_list() }

pub fn removals_of_order(db: State, _: Staff, order: Str) -> List<Removal> {
  db.removals.all_with_key(it => it.order, unicode.name_key(order)).values()
}

// Every import with its id, in the order that they were confirmed.
pub fn imports(db: State, _: Staff) -> List<(Text, Import)> { db.imports.all().to_list() }

pub fn import_to_undo(db: State, _: Staff, id: Str) -> Import {
  if db.undos.has(id) { fail calls.invalid("That import has already been undone.") }
  db.imports.get(id) else fail calls.not_found("There's no such import.")
}

pub fn files_of_model(db: State, staff: Staff, model_id: Str, today: Date) -> List<TrialFile> {
  spec trials = census.trials_of(db, model_id)
  claim result.size == trials.size
  claim every i, (id, saved) in trials { result[i].counts_as(db, id, saved, today) }

  var files = List<TrialFile>()
  for (id, saved) in take rows_of_model(db, model_id) {
    files.push(open_for_staff(db, staff, id, saved, today))
  }

  files
}

fn rows_of_model(db: State, model_id: Str) -> List<(Text, Trial)> {
  claim identical(result[..], census.trials_of(db, model_id))

  rows = db.trials.all_with_key(it => it.model, model_id).to_list()

  // The index and the table both give the rows in the order of their ids.
  proof same_members_sorted(rows, census.trials_of(db, model_id), (a, b) => a.0 < b.0)
  rows
}

// Staff may read every trial.
pub fn open_for_staff(db: State, _: Staff, id: Str, take saved: Trial, today: Date) -> TrialFile {
  reader = private_rows.read_as(saved.customer())
  trial_file.open(db, reader, id, saved, today) else panic("the reader is the trial's own")
}

// Whoever a trial belongs to can read its answers and give new ones.
pub fn check_may_reassign(db: State, staff_id: Str, id: Str, new_customer: Str) {
  if db.has_answers(id) {
    fail calls.invalid("This customer has answered, so their address can't change.", field: "email")
  }

  if db.customer_keys.get(staff_id) == new_customer {
    fail calls.invalid("That's your own address, so ask a colleague to change it.", field: "email")
  }
}

// ## Customers

pub spec fn trials_owned(db: State, key: Str) -> [(Text, Trial)] {
  db.trials.entries().filter(row => row.1.contact.owner == key)
}

pub fn has_own_trial(db: State, user: User) -> Bool {
  claim result == (db.customer_keys.row(user.id) is some(key) and trials_owned(db, key).size > 0)

  key = db.customer_keys.get(user.id) else return false
  spec own = db.trials.rows_with(it => it.customer, key)
  prove if own.size() > 0 {
    own.has(own.keys()[0]) and db.trials.row(own.keys()[0])?.contact.owner == key
  }

  db.trials.count_by(it => it.customer, key) > 0
}

pub fn own_files(db: State, user: User, today: Date) -> List<TrialFile> {
  key = db.customer_keys.get(user.id) else return []
  rows_of_customer(db, key).map(((id, saved)) => {
    open_for_customer(db, user, id, saved, today) else panic("the trial is the user's own")
  })
}

fn rows_of_customer(db: State, key: Str) -> List<(Text, Trial)> {
  claim identical(result[..], trials_owned(db, key))

  rows = db.trials.all_with_key(it => it.customer, key).to_list()
  prove every (id, _) in trials_owned(db, key) {
    db.trials.rows_with(it => it.customer, key).has(id)
  }

  proof same_members_sorted(rows, trials_owned(db, key), (a, b) => a.0 < b.0)
  rows
}

// Returns none if the trial is someone else's.
pub fn open_for_customer(db: State, user: User, id: Str, saved: Trial, today: Date) -> TrialFile? {
  claim if result is not none { db.customer_keys.get(user.id) == saved.contact.owner }

  key = try db.customer_keys.get(user.id)
  trial_file.open(db, private_rows.read_as(key), id, saved, today)
}

pub spec fn may_answer(db: State, user_id: Str, id: Str, stage: Stage, today: Date) -> Bool {
  db.trials.get(id) is some(it)
    and db.customer_keys.get(user_id) == it.contact.owner
    and it.returned is none
    and not db.answers.has((id, Int(stage)))
    and stages.open_stage(today.day_number() - it.delivered_on.day_number()) == stage
}

pub fn trial_to_answer(db: State, user_id: Str, id: Str, stage: Stage, today: Date) -> Trial {
  claim succeeds == may_answer(db, user_id, id, stage, today)

  // A stranger is told the same as if there were no such trial.
  missing = "That mattress isn't on your account."
  saved = db.trials.get(id) else fail calls.not_found(missing)
  if db.customer_keys.get(user_id) != saved.customer() { fail calls.not_found(missing) }

  if db.answers.has((id, Int(stage))) {
    fail calls.invalid("You've already answered this questionnaire.")
  }

  if saved.returned is not none {
    fail calls.invalid("This mattress has been returned, so there's nothing more to answer.")
  }

  night = saved.night_on(today)
  if night < stage.first_night { fail calls.invalid("This questionnaire isn't open yet.") }
  if stage.has_ended(night) { fail calls.invalid("Sorry, this questionnaire has closed.") }
  saved
}
