// The staff's table of deliveries. The server searches, sorts and pages it, since it only grows.
import fields
import text_search
import time { Date }
import unicode
import extra/data_table { Query, ServerPage }
import server/backend { Now, Staff }
import ../share/progress { Progress, Status }
import ./access
import ./state { State }
import ./trial_file { TrialFile }

pub data DeliveryRow {
  id: Text,
  name: Text,
  email: Text,
  order: Text,
  model: Text,
  delivered_on: Date,
  status: Status,
  week: Progress,
  month: Progress,
  three_months: Progress,
}

pub DeliveryRow is fields.Fields

export query page(staff: Staff, db: State, now: Now, query: Query) -> ServerPage<DeliveryRow> {
  var rows = access.all_files(db, staff, db.today(now)).map(row_for)
  words = query.search_words()
  (models, statuses) = (query.filter_values("model"), query.filter_values("status"))
  rows.retain(row => is_chosen(models, row.model) and is_chosen(statuses, row.status.name))
  rows.retain(row => words.all(word => text_search.contains(searched_text(row), word)))

  order = query.order("-delivered_on")
  match order.field {
    "name" => rows.sort_by(row => text_search.fold(row.name))
    "model" => rows.sort_by(row => unicode.name_key(row.model))
    "status" => rows.sort_by(row => Int(row.status))
    else => rows.sort_by(row => row.delivered_on)
  }

  if order.is_descending { rows.reverse() }
  query.page_of(rows)
}

// A filter with nothing ticked lets everything through.
fn is_chosen(ticked: [Text], value: Str) -> Bool { ticked.is_empty() or ticked.has(value) }

fn searched_text(row: DeliveryRow) -> Text { "{row.name} {row.email} {row.order}" }

fn row_for(file: TrialFile) -> DeliveryRow {
  sleeper = file.sleeper()
  DeliveryRow {
    id: file.id,
    name: file.contact.name,
    email: "{file.contact.email}",
    order: file.trial.order,
    model: file.model,
    delivered_on: file.trial.delivered_on,
    status: progress.status(sleeper),
    week: progress.at_stage(sleeper, :week),
    month: progress.at_stage(sleeper, :month),
    three_months: progress.at_stage(sleeper, :three_months),
  }
}
