// Recording a delivery, which starts a trial.
import calls
import email { Email }
import time { Date }
import unicode
import server/backend { Now, Staff, Tx }
import ./access
import ./state { State }
import ./trial { Contact, OrderNumber, PersonName, Stamp, Trial }

// What staff type about a delivery.
pub data Delivery {
  name: PersonName,
  email: Email,
  order: OrderNumber,
  model_id: Text,
  delivered_on: Date,
}

// The company's date, which may not be the one where the browser is.
export query today(_: Staff, db: State, now: Now) -> Date { db.today(now) }

export query one(staff: Staff, db: State, now: Now, id: Text) -> Delivery {
  file = access.file(db, staff, id, db.today(now))
  Trial { order, model_id, delivered_on, .. } = file.trial
  Delivery { name: file.contact.name, email: file.contact.email, order, model_id, delivered_on }
}

export mutation record(staff: Staff, edit db: State, edit tx: Tx, delivery: Delivery) -> Text {
  id = tx.new_id()
  check_delivery(db, id, delivery, db.today(tx.now))
  Delivery { name, email: address, order, model_id, delivered_on } = delivery
  contact = Contact { name, email: address }.sealed()
  recorded = Stamp { by: staff.id, at: tx.now }
  db.trials.insert(id, Trial { order, model_id, delivered_on, contact, recorded })
  id
}

fn check_delivery(db: State, id: Str, delivery: Delivery, today: Date) {
  if not db.models.has(delivery.model_id) {
    fail calls.invalid("Choose one of the models in the list.", field: "model_id")
  }

  if delivery.delivered_on > today {
    fail calls.invalid("Record a delivery once it has happened.", field: "delivered_on")
  }

  if delivery.delivered_on.year < 2000 {
    fail calls.invalid("Check the year.", field: "delivered_on")
  }

  (other_id, other) = db.trials.find(it => it.order, unicode.name_key(delivery.order)) else return
  if other_id != id {
    fail calls.invalid("Order {other.order} is already recorded.", field: "order")
  }
}
