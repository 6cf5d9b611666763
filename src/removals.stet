// The staff's list of removed deliveries. The server searches and pages it, since it only grows.
import fields
import text_search
import time { Date }
import extra/data_table { Query, ServerPage }
import server/backend { Staff }
import ./access
import ./bylines { Byline }
import ./state { database, Removal, State }

pub data RemovalRow {
  id: Text,
  order: Text,
  model: Text,
  delivered_on: Date,
  removed: Byline,
  had_return: Bool,
}

pub RemovalRow is fields.Fields

// The latest removal is first.
export query page(staff: Staff, query: Query) -> ServerPage<RemovalRow> {
  (db, words) = (database.state(), query.search_words())
  var rows = access.removals(db, staff).map(((id, removal)) => row_for(db, id, removal))
  rows.retain(row => words.all(word => text_search.contains(searched_text(row), word)))
  rows.sort_by(row => row.removed.at)
  rows.reverse()
  query.page_of(rows)
}

fn searched_text(row: RemovalRow) -> Text {
  "{row.order} {row.model} {row.removed.by} {row.removed.address}"
}

fn row_for(db: State, id: Str, removal: Removal) -> RemovalRow {
  RemovalRow {
    id,
    order: removal.order,
    model: removal.model_name,
    delivered_on: removal.delivered_on,
    removed: bylines.of(db, removal.removed),
    had_return: removal.had_return,
  }
}
