// One mattress on trial with one customer, as it's saved.
import codec
import email { Email }
import sha256
import smtp
import time { Date }
import server/private_rows { Private }
import server/saved_state { Tx }
import ../share/questions { Agreement, Answer, Comment, Firmness, Rating }
import ../share/return_reasons { ReturnReason }
import ../share/stages

// A form shows the message that follows each `where`.
pub type PersonName = Text
  where not it.is_blank() and it.char_count() <= 100, "Enter a name of up to 100 characters."

pub type OrderNumber = Text
  where not it.is_blank() and it.char_count() <= 40, "Enter an order number of up to 40 characters."

pub data Contact { name: PersonName, email: Email }

// Which account did something, and when.
pub data Stamp { by: Text, at: Moment }

pub fn Stamp.of(tx: Tx) -> Stamp { Stamp { by: tx.user_id, at: tx.now } }

// Staff have this long to undo a slip, even one that has been counted.
pub fn Stamp.is_fresh(self, now: Moment) -> Bool { now < @at + 24h }

// `day` is when the customer asked for it. A collection may come after the last window has ended.
pub data Return { day: Date, reason: ReturnReason, recorded: Stamp }

// Something that staff did. It has no names or addresses in it, since it isn't private.
pub type Event =
  | delivered
  | date_changed(was: Date)
  | model_changed
  | email_changed
  | name_changed
  | order_changed
  | returned(day: Date)
  | return_taken_back
  | customer_disabled
  | customer_enabled
  | return_moved(was: Date, day: Date)

// A stamp alone may not tell two imports apart. A line that was imported before there were undos
// has no `import_id`.
pub data Entry {
  stamp: Stamp,
  event: Event,
  is_imported: Bool = false,
  import_id: Text? = none,
  is_by_undo: Bool = false,
}

pub data Trial {
  order: OrderNumber,
  model_id: Text,
  delivered_on: Date,
  contact: Private<Contact>,
  recorded: Stamp,
  returned: Return? = none,
  history: List<Entry> = [],
} where returned is not some(back) or delivered_on <= back.day

// So that the `where` above can't be dropped unnoticed.
pub proof fn no_return_comes_before_its_delivery(saved: Trial) {
  claim if saved.returned is some(back) { saved.delivered_on <= back.day }
}

// A delivery is usually recorded before its customer has an account, so it belongs to their email
// address. Any code can read a private row's owner, so that's the address's hash.
pub fn customer_key(address: Str) -> Text {
  codec.hex(sha256.sha256(as_mailed(address).lower_ascii()))
}

// An account may be ann@müller.de, whose mail and deliveries go to ann@xn--mller-kva.de.
fn as_mailed(address: Str) -> Text {
  if address.is_ascii() { return address }
  parsed = smtp.Address.parse_international(address) else return address
  parsed.with_ascii_domain().as_str()
}

pub fn Contact.sealed(self) -> Private<Contact> { Private(customer_key("{@email}"), self) }

pub fn Trial.note(edit self, stamp: Stamp, event: Event, import_id: Text? = none) {
  @history.push(Entry { stamp, event, is_imported: import_id is not none, import_id })
}

pub fn Trial.customer(self) -> Text { @contact.owner }

pub fn Trial.night_on(self, day: Date) -> Int { stages.nights_between(@delivered_on, day) }

pub data SavedAnswer {
  rating: Rating,
  firmness: Firmness,
  agreement: Agreement,
  comment: Comment,
  at: Moment,
}

pub fn SavedAnswer.new(given: Answer, at: Moment) -> SavedAnswer {
  Answer { rating, firmness, agreement, comment } = given
  SavedAnswer { rating, firmness, agreement, comment, at }
}

pub fn SavedAnswer.given(self) -> Answer {
  Answer { rating: @rating, firmness: @firmness, agreement: @agreement, comment: @comment }
}
