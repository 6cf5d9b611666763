// Mending a delivery that was recorded wrongly. Each limit here stops a correction from being used
// to take someone out of the results.
import calls { Edit, Seen }
import server/backend { Staff, Tx }
import ../share/stages { Stage }
import ./access
import ./deliveries { Delivery, Shown }
import ./reminders
import ./state { Removal, State }
import ./trial { Contact, Stamp, Trial }

const settled = "This trial is under way, so it stays in the results with its date and its model."

const silent_for_good = "That date would count this customer as silent for good. If it's right, remove this delivery and record it again."

export mutation correct(
  staff: Staff,
  edit db: State,
  edit tx: Tx,
  id: Text,
  change: Edit<Delivery>,
) -> Delivery {
  today = db.today(tx.now)
  file = access.file(db, staff, id, today)
  was = deliveries.shown(file).delivery
  wanted = change.over(was)
  Delivery { name, email, order, model_id, delivered_on } = wanted
  var corrected = Trial { ..file.trial, order, model_id, contact: Contact { name, email }.sealed() }

  if model_id != file.trial.model_id or delivered_on != file.trial.delivered_on {
    if db.is_settled(id, file.trial, tx.now) { fail calls.forbidden(settled) }
    corrected.delivered_on = delivered_on
  }

  if corrected.customer() != file.trial.customer() {
    access.check_may_reassign(db, tx.user_id, id, corrected.customer())
  }

  deliveries.check_delivery(db, id, wanted, today)

  // Such a date would settle the trial at once, so a typing mistake couldn't be mended.
  skips_a_window =
    delivered_on != was.delivered_on and Stage.week.has_ended(corrected.night_on(today))
  if skips_a_window and not corrected.recorded.is_fresh(tx.now) {
    fail calls.invalid(silent_for_good, field: "delivered_on")
  }

  stamp = Stamp.of(tx)
  note_differences(edit corrected, file.trial, name != was.name, stamp)
  if delivered_on != was.delivered_on or email != was.email {
    reminders.schedule(edit db, id, corrected, tx.now)
  }

  db.trials.put(id, corrected)
  wanted
}

fn note_differences(edit now: Trial, was: Trial, is_renamed: Bool, stamp: Stamp) {
  if now.delivered_on != was.delivered_on { now.note(stamp, :date_changed(was.delivered_on)) }
  if now.model_id != was.model_id { now.note(stamp, :model_changed) }
  if now.customer() != was.customer() { now.note(stamp, :email_changed) }
  if is_renamed { now.note(stamp, :name_changed) }
  if now.order != was.order { now.note(stamp, :order_changed) }
}

export mutation remove(staff: Staff, edit db: State, edit tx: Tx, seen: Seen<Shown>) {
  id = seen.value.id
  file = access.file(db, staff, id, db.today(tx.now))
  if db.is_settled(id, file.trial, tx.now) { fail calls.forbidden(settled) }
  seen.check_unchanged(deliveries.shown(file))
  erase(edit db, id, Stamp.of(tx))
}

// A delivery is removed and listed here, whether by hand or by undoing an import.
pub fn erase(edit db: State, id: Str, stamp: Stamp) {
  saved = db.trials.get(id) else panic("the caller has found the delivery")
  db.trials.remove(id)
  db.removals.insert(id, Removal {
    order: saved.order,
    model_id: saved.model_id,
    model_name: db.models.get(saved.model_id)?.name else panic("a trial's model exists"),
    delivered_on: saved.delivered_on,
    removed: stamp,
    had_return: saved.history.any(entry => entry.event is :returned(_)),
  })
}
