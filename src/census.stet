// What the results have to be, in terms of the saved rows. Only claims use this. It spells out the
// windows and the ratings again, so that one slip can't change both it and the code that counts.
import time { Date }
import server/private_rows
import ../share/counting { Category, Tally }
import ../share/stages { Stage }
import ./state { State }
import ./trial { Trial }

pub spec fn nights(saved: Trial, day: Date) -> Int {
  day.day_number() - saved.delivered_on.day_number()
}

// This is none until the trial's window has ended.
pub spec fn category_of(db: State, id: Text, saved: Trial, today: Date, stage: Stage) -> Category? {
  (position, last_night) = match stage {
    :week => (0, 13)
    :month => (1, 43)
    :three_months => (2, 100)
  }

  if nights(saved, today) <= last_night { return none }
  if saved.returned is some(back) and nights(saved, back.day) <= last_night { return :returned }
  stored = db.answers.row((id, position)) else return :silent
  rating = stored.read(private_rows.read_as(saved.contact.owner))?.rating
  if rating == :very_happy or rating == :fairly_happy { :happy } else { :unhappy }
}

pub spec fn trials_of(db: State, model_id: Str) -> [(Text, Trial)] {
  db.trials.entries().filter(row => row.1.model_id == model_id)
}

// How many of a model's trials are in this category. With none, it's those still to come.
pub spec fn count(
  db: State,
  model_id: Str,
  today: Date,
  finished_only: Bool,
  stage: Stage,
  category: Category?,
) -> Int {
  trials_of(db, model_id).count(row => is_in(db, row, today, finished_only, stage, category))
}

pub spec fn is_in(
  db: State,
  row: (Text, Trial),
  today: Date,
  finished_only: Bool,
  stage: Stage,
  category: Category?,
) -> Bool {
  (id, saved) = row
  (not finished_only or nights(saved, today) > 100)
    and category_of(db, id, saved, today, stage) == category
}

// ## What must never happen

// However much later the results are read, and whatever has been answered by then.
pub proof fn a_saved_return_stays_counted(
  db: State,
  later_db: State,
  id: Text,
  saved: Trial,
  today: Date,
  later_day: Date,
  stage: Stage,
  later_stage: Stage,
) {
  require category_of(db, id, saved, today, stage) == :returned and Int(stage) <= Int(later_stage)
  claim (category_of(later_db, id, saved, later_day, later_stage) == :returned)
    == later_stage.has_ended(nights(saved, later_day))
}
