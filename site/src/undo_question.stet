// Asks before an import is undone, saying just what that would do.
import widgets/dialog
import widgets/toasts
import ../../src/undo_plan { Amounts }
import ../../src/undos { Outcome, Question }

pub fn ask_and_undo(import_id: Text) {
  var preface = ""
  loop {
    asked = await Server.undos.question(import_id)
    if asked.undone == Amounts {} {
      toasts.show(why_nothing(asked), kind: :warning, duration: 0s)
      return
    }

    is_confirmed = await dialog.confirm(
      "Undo the import of {asked.file_name}?",
      detail: preface + describe(asked),
      accept: "Undo the import",
      is_destructive: true,
    )
    if not is_confirmed { return }
    outcome = await Server.undos.confirm(import_id, asked.fingerprint) catch e {
      if e.code != "stale_question" { fail e }
      preface = "{e.message} "
      continue
    }

    return tell(outcome)
  }
}

fn tell(outcome: Outcome) {
  if outcome.kept == Amounts {} {
    return toasts.show("The import has been undone.", kind: :success)
  }

  toasts.show(
    "The import was only partly undone: {in_words(outcome.undone)} went, and {in_words(outcome.kept)} stay.",
    kind: :warning,
    duration: 0s,
  )
}

pub fn in_words(amounts: Amounts) -> Text {
  "{amounts.deliveries.with_noun("delivery", "deliveries")} and {amounts.returns.with_noun("return", "returns")}"
}

fn describe(asked: Question) -> Text {
  Amounts { deliveries, returns } = asked.undone
  "This will take back {returns.with_noun("return", "returns")} and remove {deliveries.with_noun("delivery", "deliveries")}.{why_kept(asked.kept)} An import can only be undone once."
}

fn why_nothing(asked: Question) -> Text {
  why = if asked.kept == Amounts {} {
    " All that it recorded has been removed or taken back."
  } else {
    why_kept(asked.kept)
  }

  "There's nothing to undo for {asked.file_name}.{why}"
}

fn why_kept(kept: Amounts) -> Text {
  var why = ""
  if kept.returns > 0 {
    why += " An undo has to keep {kept.returns.with_noun("return", "returns")}, since the import is over 24 hours old."
  }

  if kept.deliveries > 0 {
    why += " An undo has to keep {kept.deliveries.with_noun("delivery", "deliveries")}, since one can't be removed with an answer or a return, or after 24 hours once its first questionnaire has opened."
  }

  why
}
