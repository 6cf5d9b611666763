// All that's known about one model: its counts, what was answered, and why mattresses came back.
import server/backend { Now, Staff }
import ../share/questions { Agreement, Firmness, Rating }
import ../share/return_reasons { ReturnReason }
import ../share/stages { Stage }
import ./access
import ./results { ModelResult }
import ./state { State }
import ./trial_file { TrialFile }

pub data Choice { key label: Text, count: Int }

pub data Quote {
  key trial_id: Text,
  name: Text,
  rating: Rating,
  text: Text,
  at: Moment,
  is_returned: Bool,
}

// The answers of those who are counted at one stage, including any who then returned the mattress.
pub data StageAnswers { ratings: List<Choice>, firmness: List<Choice>, agreement: List<Choice> }

// `late_returns` were asked for after night 100, so no stage counts them as returned. `removed`
// is how many of the model's deliveries were removed, whether or not they'd have finished.
pub data Report {
  summary: ModelResult,
  stage: Stage,
  answers: StageAnswers,
  quotes: List<Quote>,
  reasons: List<Choice>,
  late_returns: Int,
  removed: Int,
}

const max_quotes = 30

export query one(
  staff: Staff,
  db: State,
  now: Now,
  id: Text,
  stage: Stage,
  finished_only: Bool,
) -> Report {
  claim if succeeds {
    result.summary.is_true_of(db, id, db.today(now), finished_only)
  }

  name = access.model(db, staff, id).name
  files = results.chosen_files(db, staff, id, db.today(now), finished_only)
  reasons = files.filter_map(file => file.trial.returned?.reason)
  Report {
    summary: results.summarize(id, name, files),
    stage,
    answers: answers_at(files, stage),
    quotes: newest_quotes(files, stage),
    reasons: choices(ReturnReason.all, reasons, reason => reason.label),
    late_returns: files.count(is_late_return),
    removed: db.removals.count_by(it => it.model, id),
  }
}

fn choices<T: Equal>(offered: [T], chosen: [T], label: fn(T) -> Text) -> List<Choice> {
  offered.map(option => Choice { label: label(option), count: chosen.count(it => it == option) })
}

fn answers_at(files: [TrialFile], stage: Stage) -> StageAnswers {
  given =
    files.filter_map(file => if stage.has_ended(file.night) { file.answer(stage) } else { none })
  StageAnswers {
    ratings: choices(Rating.all, given.map(it => it.rating), it => it.label),
    firmness: choices(Firmness.all, given.map(it => it.firmness), it => it.label),
    agreement: choices(Agreement.all, given.map(it => it.agreement), it => it.label),
  }
}

// A comment shows as soon as it's sent, since staff may be able to help before the window ends.
fn newest_quotes(files: [TrialFile], stage: Stage) -> List<Quote> {
  var quotes = files.filter_map(file => quote_from(file, stage))
  quotes.sort_by(quote => quote.at)
  quotes.reverse()
  quotes.truncate(max_quotes)
  quotes
}

fn quote_from(file: TrialFile, stage: Stage) -> Quote? {
  given = try file.answer(stage)
  if given.comment.is_blank() { return none }
  Quote {
    trial_id: file.id,
    name: file.contact.name,
    rating: given.rating,
    text: given.comment,
    at: given.at,
    is_returned: file.trial.returned is not none,
  }
}

fn is_late_return(file: TrialFile) -> Bool {
  file.trial.returned is not none and not file.sleeper().is_returned_by(:three_months)
}
