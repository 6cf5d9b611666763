// One mattress on trial with one customer, as it's saved.
import codec
import email { Email }
import sha256
import smtp
import time { Date }
import server/private_rows { Private }
import server/saved_state { Tx }
import server/store
import ../share/questions { Agreement, Answer, Comment, Firmness, Rating }
import ../share/return_reasons { ReturnReason }
import ../share/stages

// A form shows the message that follows each `where`.
pub type PersonName = Text
  where not it.is_blank() and it.char_count() <= 100, "Enter a name of up to 100 characters."

pub type OrderNumber = Text
  where not it.is_blank() and it.char_count() <= 40, "Enter an order number of up to 40 characters."

pub data Contact { name: PersonName, email: Email }

// Which account did something, and when.
pub data Stamp { by: Text, at: Moment }

pub fn Stamp.of(tx: Tx) -> Stamp { Stamp { by: tx.user_id, at: tx.now } }

// Staff have this long to undo a slip, even one that has been counted.
pub fn Stamp.is_fresh(self, now: Moment) -> Bool { now < @at + 24h }

// `day` is when the customer asked for it. A collection may come after the last window has ended.
pub data Return { day: Date, reason: ReturnReason, recorded: Stamp }

// Something that staff did. It has no names or addresses in it, since it isn't private.
pub type Event =
  | delivered
  | date_changed(was: Date)
  | model_changed
  | email_changed
  | name_changed
  | order_changed
  | returned(day: Date)
  | return_taken_back
  | customer_disabled
  | customer_enabled
  | return_moved(was: Date, day: Date)

// Where a history's line came from.
pub type Source =
  | by_hand
  | by_import(import_id: Text)  // A stamp alone may not tell two imports apart.
  | by_unnamed_import           // Only a release from before there were undos saved these.
  | by_undo

// A line of a history.
pub data Entry { stamp: Stamp, event: Event, source: Source = :by_hand }

pub Entry is store.Row {
  version = 2

  fn upgrade(take old: EntryV1) -> Entry {
    Entry { stamp: old.stamp, event: old.event, source: old.source() }
  }
}

// A line as earlier releases saved it. Keep this for as long as any data or backup may have one.
data EntryV1 {
  stamp: Stamp,
  event: Event,
  is_imported: Bool = false,
  import_id: Text? = none,
  is_by_undo: Bool = false,
}

pub EntryV1 is store.Row

// Their rules only gave an id to an imported line, and no import was also an undo.
fn EntryV1.source(self) -> Source {
  if @is_by_undo { return :by_undo }
  if @import_id is some(id) { return :by_import(id) }
  if @is_imported { :by_unnamed_import } else { :by_hand }
}

pub data Trial {
  order: OrderNumber,
  model_id: Text,
  delivered_on: Date,
  contact: Private<Contact>,
  recorded: Stamp,
  returned: Return? = none,
  history: List<Entry> = [],
} where returned is not some(back) or delivered_on <= back.day

// So that the `where` above can't be dropped unnoticed.
pub proof fn no_return_comes_before_its_delivery(saved: Trial) {
  claim if saved.returned is some(back) { saved.delivered_on <= back.day }
}

// A delivery is usually recorded before its customer has an account, so it belongs to their email
// address. Any code can read a private row's owner, so that's the address's hash.
pub fn customer_key(address: Str) -> Text {
  codec.hex(sha256.sha256(as_mailed(address).lower_ascii()))
}

// An account may be ann@müller.de, whose mail and deliveries go to ann@xn--mller-kva.de.
fn as_mailed(address: Str) -> Text {
  if address.is_ascii() { return address }
  parsed = smtp.Address.parse_international(address) else return address
  parsed.with_ascii_domain().as_str()
}

pub fn Contact.sealed(self) -> Private<Contact> { Private(customer_key("{@email}"), self) }

// Every line of a history is added here.
pub fn Trial.note(edit self, stamp: Stamp, event: Event, source: Source = :by_hand) {
  @history.push(Entry { stamp, event, source })
}

pub fn Trial.customer(self) -> Text { @contact.owner }

pub fn Trial.night_on(self, day: Date) -> Int { stages.nights_between(@delivered_on, day) }

pub data SavedAnswer {
  rating: Rating,
  firmness: Firmness,
  agreement: Agreement,
  comment: Comment,
  at: Moment,
}

pub fn SavedAnswer.new(given: Answer, at: Moment) -> SavedAnswer {
  Answer { rating, firmness, agreement, comment } = given
  SavedAnswer { rating, firmness, agreement, comment, at }
}

pub fn SavedAnswer.given(self) -> Answer {
  Answer { rating: @rating, firmness: @firmness, agreement: @agreement, comment: @comment }
}
