// The staff's list of imports. The server pages it, since it only grows.
import fields
import extra/data_table { Query, ServerPage }
import server/backend { Staff }
import ./access
import ./bylines { Byline }
import ./state { database, Import, State, Undo }

pub data ImportRow {
  id: Text,
  confirmed: Byline,
  file_name: Text,
  deliveries: Int,
  returns: Int,
  left_out: Int,
  undo: ShownUndo?,
}

pub data ShownUndo { confirmed: Byline, deliveries: Int, returns: Int }

pub ImportRow is fields.Fields

// The latest import is first.
export query page(staff: Staff, query: Query) -> ServerPage<ImportRow> {
  db = database.state()
  query.page_of(access.imports(db, staff).reversed().map(((id, entry)) => row_for(db, id, entry)))
}

fn row_for(db: State, id: Str, entry: Import) -> ImportRow {
  Import { confirmed, file_name, deliveries, returns, left_out } = entry
  undo = db.undos.get(id).map(saved => shown(db, saved))
  ImportRow {
    id,
    confirmed: bylines.of(db, confirmed),
    file_name,
    deliveries,
    returns,
    left_out,
    undo,
  }
}

fn shown(db: State, undo: Undo) -> ShownUndo {
  Undo { confirmed, deliveries, returns } = undo
  ShownUndo { confirmed: bylines.of(db, confirmed), deliveries, returns }
}
