// Works out what each row of an export would record, without saving anything.
import codec
import email { Email }
import json { Json }
import sha256
import time { Date }
import unicode
import server/backend { Staff }
import ../share/return_reasons { ReturnReason }
import ../share/stages { Stage }
import ./access
import ./deliveries { Delivery, ShownReturn }
import ./import_file { Row }
import ./import_warnings
import ./returns
import ./state { State }
import ./trial { OrderNumber, PersonName }
import ./trial_file { TrialFile }

pub type Outcome =
  | problem
  | new_delivery(delivery: Delivery, returned: ShownReturn?)
  | new_return(trial_id: Text, returned: ShownReturn)
  | already_recorded

Outcome is Json

// The return that this would record.
pub fn Outcome.returned(self) -> ShownReturn? {
  match self {
    :new_delivery(_, returned) => returned
    :new_return(_, returned) => returned
    :problem | :already_recorded => none
  }
}

pub data Verdict { row: Row, outcome: Outcome, problems: List<Text>, warnings: List<Text> }

pub fn judge(db: State, staff: Staff, rows: [Row], today: Date) -> List<Verdict> {
  claim result.size == rows.size
  claim every i, row in rows {
    result[i].row == row and is_true_to(db, row, result[i].outcome)
  }

  var numbers_by_order = Map<Text, List<Int>>()
  for row in rows {
    numbers_by_order.get_or_insert(unicode.name_key(row.order), []).push(row.number)
  }

  rows.map(row => {
    sharing = numbers_by_order.get(unicode.name_key(row.order)) else panic("each row was added")
    judge_row(db, staff, row, sharing.first_where(number => number != row.number), today)
  })
}

// `twin` is the number of another row that has this one's order.
fn judge_row(db: State, staff: Staff, row: Row, twin: Int?, today: Date) -> Verdict {
  claim result.row == row and is_true_to(db, row, result.outcome)

  recorded = access.file_of_order(db, staff, row.order, today)
  var problems = List<Text>()
  outcome = outcome_of(db, row, twin, recorded, today, edit problems)
  removed = access.removals_of_order(db, staff, row.order)
  var warnings = import_warnings.revivals(outcome, recorded, removed)
  if recorded is some(file) { warnings.append(import_warnings.differences(row, file)) }
  if outcome is :new_delivery(delivery, _)
      and access.order_like(db, staff, delivery) is some(order) {
    warnings.push(import_warnings.likeness(order))
  }

  Verdict { row, outcome, problems, warnings }
}

// Unless a row is a problem, its outcome has its own cells, and goes by what's saved for its order.
pub spec fn is_true_to(db: State, row: Row, outcome: Outcome) -> Bool {
  match outcome {
    :problem => true
    :new_delivery(delivery, returned) => (every id: Text { not has_order(db, id, row.order) })
      and delivery.order == row.order
      and delivery.name == row.name
      and Email.read(row.email) == delivery.email
      and Date.parse(row.delivered_on) == delivery.delivered_on
      and db.models.row(delivery.model_id) is some(model)
      and unicode.name_key(model.name) == unicode.name_key(row.model)
      and match returned {
        some(back) => Date.parse(row.return_asked_on) == back.day
        none => not row.mentions_return()
      }
    :new_return(id, back) => has_order(db, id, row.order)
      and db.trials.row(id)?.returned is none
      and Date.parse(row.return_asked_on) == back.day
    :already_recorded => any id: Text {
      has_order(db, id, row.order)
        and (db.trials.row(id)?.returned is not none or not row.mentions_return())
    }
  }
}

pub spec fn has_order(db: State, id: Text, order: Text) -> Bool {
  db.trials.row(id) is some(saved) and unicode.name_key(saved.order) == unicode.name_key(order)
}

fn outcome_of(
  db: State,
  row: Row,
  twin: Int?,
  recorded: TrialFile?,
  today: Date,
  edit problems: List<Text>,
) -> Outcome {
  if twin is some(number) and row.order != "" {
    problems.push("Row {number} has the same order number.")
  }

  if row.return_asked_on == "" and row.return_reason != "" {
    problems.push("It has a reason for a return, but no return date.")
  }

  file = recorded else {
    delivery = read_delivery(db, row, today, edit problems)
    returned = read_return(row, Date.parse(row.delivered_on), today, edit problems)
    if delivery is some(valid) and problems.is_empty() { return :new_delivery(valid, returned) }
    return :problem
  }

  returned = if file.trial.returned is none {
    read_return(row, file.trial.delivered_on, today, edit problems)
  } else {
    none
  }

  if not problems.is_empty() { return :problem }
  if returned is some(back) { :new_return(file.id, back) } else { :already_recorded }
}

// Each cell is read even if an earlier one has a problem, so that staff can mend them all at once.
fn read_delivery(db: State, row: Row, today: Date, edit problems: List<Text>) -> Delivery? {
  order = OrderNumber.of(row.order)
  if order is none {
    problems.push("It needs an order number of up to 40 characters.")
  }

  name = PersonName.of(row.name)
  if name is none { problems.push("It needs a name of up to 100 characters.") }
  address = Email.read(row.email)
  if address is none { problems.push(unusable_address(row.email)) }
  model = db.models.find(it => it.name, unicode.name_key(row.model))
  if model is none { problems.push("There's no model called \"{row.model}\".") }

  delivered_on = try read_date("delivery", row.delivered_on, edit problems)
  deliveries.check_date(delivered_on, today) catch e {
    problems.push("The delivery is dated {delivered_on}. {e.message}")
    return none
  }

  (model_id, _) = try model
  Delivery { name: try name, email: try address, order: try order, model_id, delivered_on }
}

fn unusable_address(cell: Str) -> Text {
  if cell.is_ascii() { return "\"{cell}\" isn't an email address." }
  "\"{cell}\" has to be written in ASCII, as müller.de is in xn--mller-kva.de."
}

// Returns none if the row has no return, or if it has a problem.
fn read_return(
  row: Row,
  delivered_on: Date?,
  today: Date,
  edit problems: List<Text>,
) -> ShownReturn? {
  if row.return_asked_on == "" { return none }
  day = try read_date("return", row.return_asked_on, edit problems)
  returns.check_date(day, try delivered_on, today) catch e {
    problems.push("The return is dated {day}. {e.message}")
    return none
  }

  listed = ReturnReason.all.first_where(it => it.label.equals_no_case_ascii(row.return_reason))
  ShownReturn { day, reason: listed else :other }
}

fn read_date(subject: Str, cell: Str, edit problems: List<Text>) -> Date? {
  day = Date.parse(cell)
  if day is none {
    problems.push(
      "The {subject}'s date is \"{cell}\", and has to be a real one, written like 2027-02-22."
    )
  }

  day
}

// ## Counting the rows

// Leaving such a row out would flatter the results.
pub fn Verdict.loses_return(self) -> Bool { @outcome is :problem and @row.mentions_return() }

fn Outcome.is_past_first_window(self, today: Date) -> Bool {
  self is :new_delivery(delivery, _)
    and Stage.week.has_ended(stages.nights_between(delivery.delivered_on, today))
}

fn Outcome.is_due(self, today: Date) -> Bool {
  self is :new_delivery(delivery, none)
    and stages.open_stage(stages.nights_between(delivery.delivered_on, today)) is not none
}

pub data Counts {
  // Each row is one of these.
  new_deliveries: Int = 0,
  new_returns: Int = 0,
  already_recorded: Int = 0,
  problems: Int = 0,

  // These are among the new deliveries.
  past_night_13: Int = 0,
  with_return: Int = 0,
  due: Int = 0,

  // These are among the problems.
  lost_returns: Int = 0,
}

pub fn count(verdicts: [Verdict], today: Date) -> Counts {
  Counts {
    new_deliveries: verdicts.count(it => it.outcome is :new_delivery(_, _)),
    new_returns: verdicts.count(it => it.outcome is :new_return(_, _)),
    already_recorded: verdicts.count(it => it.outcome is :already_recorded),
    problems: verdicts.count(it => it.outcome is :problem),
    past_night_13: verdicts.count(it => it.outcome.is_past_first_window(today)),
    with_return: verdicts.count(it => it.outcome is :new_delivery(_, some(_))),
    due: verdicts.count(it => it.outcome.is_due(today)),
    lost_returns: verdicts.count(it => it.loses_return()),
  }
}

// ## Telling whether a preview still holds

// How a row is counted, and what it records. If it records nothing, its warnings may change freely.
data Promise { row: Int, outcome: Outcome, counts: Counts, warnings: List<Text> }

Promise is Json

// Two plans have the same fingerprint just when each row is counted and recorded in the same way.
pub fn fingerprint(verdicts: [Verdict], today: Date) -> Text {
  promises = verdicts.map(verdict => Promise {
    row: verdict.row.number,
    outcome: verdict.outcome,
    counts: count([verdict], today),
    warnings: if verdict.outcome is :problem | :already_recorded { [] } else { verdict.warnings },
  })

  codec.hex(sha256.sha256(json.encode(promises)))
}
