// What staff should know about a row, though it doesn't stop the row from being imported.
import unicode
import ./import_file { Row }
import ./import_plan { Outcome }
import ./state { Removal }
import ./trial
import ./trial_file { TrialFile }

// What's saved stays, since staff may have corrected it.
pub fn differences(row: Row, file: TrialFile) -> List<Text> {
  var found = List<Text>()
  if row.name != unicode.trim(file.contact.name) {
    found.push(difference("name", row.name, file.contact.name))
  }

  if trial.customer_key(row.email) != file.trial.customer() {
    found.push(difference("address", row.email, "{file.contact.email}"))
  }

  if unicode.name_key(row.model) != unicode.name_key(file.model) {
    found.push(difference("model", row.model, file.model))
  }

  if row.delivered_on != "{file.trial.delivered_on}" {
    found.push(difference("delivery's date", row.delivered_on, "{file.trial.delivered_on}"))
  }

  if file.trial.returned is some(back)
      and row.return_asked_on != ""
      and row.return_asked_on != "{back.day}" {
    found.push(difference("return's date", row.return_asked_on, "{back.day}"))
  }

  found
}

fn difference(subject: Str, in_file: Str, saved: Str) -> Text {
  "The {subject} is \"{in_file}\" in the file. It's saved as \"{saved}\", which stays."
}

// Staff may have corrected that order's number, or the customer may have bought two.
pub fn likeness(order: Str) -> Text {
  "Order {order} has the same address, model and delivery date, so this may be the same mattress."
}

// What the row would put back, after staff had undone it.
pub fn revivals(outcome: Outcome, recorded: TrialFile?, removed: [Removal]) -> List<Text> {
  var found = List<Text>()
  if outcome is :new_delivery(_, _) and not removed.is_empty() {
    found.push("A delivery with this order number was removed, and this records it again.")
  }

  was_taken_back = removed.any(removal => removal.had_return)
    or (recorded is some(file) and file.trial.history.any(it => it.event is :return_taken_back))
  if was_taken_back and outcome.returned() is not none {
    found.push("A return was taken back on this order, and this records one again.")
  }

  found
}
