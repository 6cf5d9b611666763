// The staff's list of removed deliveries. The server searches and pages it, since it only grows.
import fields
import text_search
import time { Date }
import extra/data_table { Query, ServerPage }
import server/backend { Staff }
import ./access
import ./account
import ./state { database, Removal, State }

pub data RemovalRow {
  id: Text,
  order: Text,
  model: Text,
  delivered_on: Date,
  at: Moment,
  by: Text,
  address: Text,
  had_return: Bool,
}

pub RemovalRow is fields.Fields

// The latest removal is first.
export query page(staff: Staff, query: Query) -> ServerPage<RemovalRow> {
  (db, words) = (database.state(), query.search_words())
  var rows = access.removals(db, staff).map(((id, removal)) => row_for(db, id, removal))
  rows.retain(row => words.all(word => text_search.contains(searched_text(row), word)))
  rows.sort_by(row => row.at)
  rows.reverse()
  query.page_of(rows)
}

fn searched_text(row: RemovalRow) -> Text { "{row.order} {row.model} {row.by} {row.address}" }

fn row_for(db: State, id: Str, removal: Removal) -> RemovalRow {
  RemovalRow {
    id,
    order: removal.order,
    model: removal.model_name,
    delivered_on: removal.delivered_on,
    at: removal.removed.at,
    by: account.name_of(db, removal.removed.by),
    address: account.address_of(removal.removed.by),
    had_return: removal.had_return,
  }
}
