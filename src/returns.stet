// Recording a return, dated by when the customer asked for it, and mending a slip.
import calls { Seen }
import time { Date }
import server/backend { Staff, Tx }
import ../share/counting
import ../share/return_reasons { ReturnReason }
import ../share/stages { Stage }
import ./access
import ./census
import ./deliveries { Shown, ShownReturn }
import ./state { State }
import ./trial { Return, Source, Stamp, Trial }

export mutation record(
  staff: Staff,
  edit db: State,
  edit tx: Tx,
  seen: Seen<Shown>,
  returned_on: Date,
  reason: ReturnReason,
) {
  // A return that was refused, or saved with another date, would flatter the results.
  spec id = seen.value.id
  spec day = (old db).today((old tx).now)
  claim succeeds
    == ((old db).trials.row(id) is some(was)
      and was.returned is none
      and was.delivered_on <= returned_on <= day
      and seen.value == deliveries.shown(access.open_for_staff(old db, staff, id, was, day)))
  claim if succeeds {
    db.trials.differs_only_at(old db.trials, id)
      and db.trials.row(id) is some(saved)
      and saved.returned is some(back)
      and (back.day, back.reason) == (returned_on, reason)
  }

  file = access.file(db, staff, seen.value.id, db.today(tx.now))
  if file.trial.returned is not none { fail calls.invalid("That return is already recorded.") }
  seen.check_unchanged(deliveries.shown(file))
  add(edit db, tx, file.id, ShownReturn { day: returned_on, reason }, :by_hand)
}

// A return is checked and saved here, whether it's typed or imported.
pub fn add(edit db: State, tx: Tx, id: Str, returned: ShownReturn, source: Source) {
  saved = db.trials.get(id) else panic("the caller has found the delivery")
  if saved.returned is not none { panic("the caller has found that it has no return") }
  ShownReturn { day, reason } = returned
  check_date(day, saved.delivered_on, db.today(tx.now))

  recorded = Stamp.of(tx)
  var changed = Trial { ..saved, returned: Return { day, reason, recorded } }
  changed.note(recorded, :returned(day), source: source)
  db.trials.put(id, changed)
}

pub fn check_date(returned_on: Date, delivered_on: Date, today: Date) {
  if returned_on > today {
    fail calls.invalid("Record a return once it has been asked for.", field: "returned_on")
  }

  if returned_on < delivered_on {
    fail calls.invalid("That's before the mattress was delivered.", field: "returned_on")
  }
}

// An earlier date can only count the return at more stages, so this has no time limit.
export mutation move_earlier(
  staff: Staff,
  edit db: State,
  edit tx: Tx,
  seen: Seen<Shown>,
  returned_on: Date,
) {
  spec id = seen.value.id
  spec day = (old db).today((old tx).now)
  claim succeeds
    == ((old db).trials.row(id) is some(was)
      and was.returned is some(back)
      and was.delivered_on <= returned_on < back.day
      and returned_on <= day
      and seen.value == deliveries.shown(access.open_for_staff(old db, staff, id, was, day)))
  claim if succeeds {
    db.trials.differs_only_at(old db.trials, id)
      and identical(db.answers, (old db).answers)
      and (old db).trials.row(id) is some(was)
      and was.returned is some(back)
      and db.trials.row(id) is some(saved)
      and saved
        == Trial { ..was, returned: Return { ..back, day: returned_on }, history: saved.history }
  }

  // Whenever the results are read, its customer is counted as they would have been, or as returned.
  claim if succeeds and (old db).trials.row(id) is some(was) and db.trials.row(id) is some(saved) {
    every read_on: Date {
      every stage: Stage {
        counting.is_same_or_returned(
          census.category_of(old db, id, was, read_on, stage),
          census.category_of(db, id, saved, read_on, stage),
        )
      }
    }
  }

  today = db.today(tx.now)
  file = access.file(db, staff, seen.value.id, today)
  returned = file.trial.returned else fail calls.invalid("That return has been taken back.")
  seen.check_unchanged(deliveries.shown(file))
  if returned_on >= returned.day {
    fail calls.invalid("A return's date can only be moved earlier.", field: "returned_on")
  }

  check_date(returned_on, file.trial.delivered_on, today)
  var changed = Trial { ..file.trial, returned: Return { ..returned, day: returned_on } }
  changed.note(Stamp.of(tx), :return_moved(returned.day, returned_on))
  db.trials.put(file.id, changed)
}

export mutation take_back(staff: Staff, edit db: State, edit tx: Tx, seen: Seen<Shown>) {
  file = access.file(db, staff, seen.value.id, db.today(tx.now))
  returned = file.trial.returned else fail calls.invalid("That return has already been taken back.")
  seen.check_unchanged(deliveries.shown(file))
  if not returned.recorded.is_fresh(tx.now) {
    fail calls.forbidden("That return was recorded over 24 hours ago, so it stays in the count.")
  }

  erase(edit db, file.id, Stamp.of(tx), :by_hand)
}

// A return is taken back here, whether by hand or by undoing an import.
pub fn erase(edit db: State, id: Str, stamp: Stamp, source: Source) {
  saved = db.trials.get(id) else panic("the caller has found the delivery")
  var changed = Trial { ..saved, returned: none }
  changed.note(stamp, :return_taken_back, source: source)
  db.trials.put(id, changed)
}
