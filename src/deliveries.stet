// Recording a delivery, which starts a trial.
import calls
import email { Email }
import time { Date }
import unicode
import server/backend { Now, Staff, Tx }
import ../share/return_reasons { ReturnReason }
import ./access
import ./bylines { Byline }
import ./reminders
import ./state { database, State }
import ./timeline { Timeline }
import ./trial_file { TrialFile }
import ./trial { Contact, Event, OrderNumber, PersonName, Source, Stamp, Trial }

// What staff type about a delivery.
pub data Delivery {
  name: PersonName,
  email: Email,
  order: OrderNumber,
  model_id: Text,
  delivered_on: Date,
}

// The company's date, which may not be the one where the browser is.
export query today(_: Staff, db: State, now: Now) -> Date { db.today(now) }

// What staff saw when they decided something about a delivery. It's refused if this has changed.
pub data Shown { id: Text, delivery: Delivery, returned: ShownReturn? }
pub data ShownReturn { day: Date, reason: ReturnReason }

pub fn shown(file: TrialFile) -> Shown {
  Trial { order, model_id, delivered_on, returned, .. } = file.trial
  Contact { name, email: address } = file.contact
  Shown {
    id: file.id,
    delivery: Delivery { name, email: address, order, model_id, delivered_on },
    returned: returned.map(back => ShownReturn { day: back.day, reason: back.reason }),
  }
}

pub data HistoryLine { added: Byline, event: Event, source: Source }

pub data DeliveryPage {
  shown: Shown,
  course: Timeline,
  history: List<HistoryLine>,
  is_settled: Bool,
  may_take_back_return: Bool,
}

export query one(staff: Staff, now: Now, id: Text) -> DeliveryPage {
  db = database.state()
  file = access.file(db, staff, id, db.today(now))
  DeliveryPage {
    shown: shown(file),
    course: timeline.of(file),
    history: file.trial.history.map(entry => {
      HistoryLine { added: bylines.of(db, entry.stamp), event: entry.event, source: entry.source }
    }),
    is_settled: db.is_settled(id, file.trial, now),
    may_take_back_return: file.trial.returned is some(back) and back.recorded.is_fresh(now),
  }
}

export mutation record(_: Staff, edit db: State, edit tx: Tx, delivery: Delivery) -> Text {
  spec is_new_order = every id: Text {
    (old db).trials.row(id) is not some(other)
      or unicode.name_key(other.order) != unicode.name_key(delivery.order)
  }

  claim succeeds
    == (is_new_order
      and (old db).models.has(delivery.model_id)
      and delivery.delivered_on.year >= 2000
      and delivery.delivered_on <= (old db).today(tx.now))
  claim if succeeds {
    db.trials.differs_only_at(old db.trials, result)
      and (old db).trials.row(result) is none
      and db.trials.row(result) is some(saved)
      and (saved.order, saved.model_id, saved.delivered_on)
        == (delivery.order, delivery.model_id, delivery.delivered_on)
      and saved.contact.owner == trial.customer_key("{delivery.email}")
      and saved.returned is none
  }

  add(edit db, edit tx, delivery, :by_hand)
}

// A delivery is checked and saved here, whether it's typed or imported. Returns its id.
pub fn add(edit db: State, edit tx: Tx, delivery: Delivery, source: Source) -> Text {
  id = tx.new_id()
  check_delivery(db, id, delivery, db.today(tx.now))
  Delivery { name, email: address, order, model_id, delivered_on } = delivery
  contact = Contact { name, email: address }.sealed()
  recorded = Stamp.of(tx)
  var started = Trial { order, model_id, delivered_on, contact, recorded }
  started.note(recorded, :delivered, source: source)
  reminders.schedule(edit db, id, started, tx.now)
  db.trials.insert(id, started)
  id
}

pub spec fn is_saved_as(delivery: Delivery, saved: Trial) -> Bool {
  (saved.order, saved.model_id, saved.delivered_on)
      == (delivery.order, delivery.model_id, delivery.delivered_on)
    and saved.contact == Contact { name: delivery.name, email: delivery.email }.sealed()
}

pub fn check_delivery(db: State, id: Str, delivery: Delivery, today: Date) {
  if not db.models.has(delivery.model_id) {
    fail calls.invalid("Choose one of the models in the list.", field: "model_id")
  }

  check_date(delivery.delivered_on, today)
  (other_id, other) = db.trials.find(it => it.order, unicode.name_key(delivery.order)) else return
  if other_id != id {
    fail calls.invalid("Order {other.order} is already recorded.", field: "order")
  }
}

pub fn check_date(delivered_on: Date, today: Date) {
  if delivered_on > today {
    fail calls.invalid("Record a delivery once it has happened.", field: "delivered_on")
  }

  if delivered_on.year < 2000 { fail calls.invalid("Check the year.", field: "delivered_on") }
}
