// The staff's table of imports.
import locale
import extra/data_table { Query }
import ../../src/import_list { ImportRow, ShownUndo }
import ./layout { Shell }
import ./undo_question

fn columns() -> List<data_table.Column> {
  [
    data_table.column("file_name", "File", sortable: false, cell_class: "wrapping"),
    data_table.column("at", "Imported", sortable: false),
    data_table.column("by", "Imported by", sortable: false),
    data_table.column("deliveries", "Deliveries", sortable: false, numeric: true),
    data_table.column("returns", "Returns", sortable: false, numeric: true),
    data_table.column("left_out", "Rows left out", sortable: false, numeric: true),
    data_table.column("undo", "Undone", sortable: false, cell_class: "wrapping"),
  ]
}

view ImportListScreen(
  edit page: Int = 1,
  edit page_size: Int = 25,
) at "/deliveries/imports" in Shell {
  live query = Query { page: @page, page_size: @page_size }
  live found = await Server.import_list.page(Query { page: @page, page_size: @page_size })
  live table = data_table.table(
    @found.rows,
    row => row.id,
    columns(),
    @query,
    server_total: @found.total,
    is_loading: @found.query != @query,
    on.query: (@page, @page_size) = (value.page, value.page_size),
  )

  action undo(import_id: Text) {
    skip if running

    await undo_question.ask_and_undo(import_id)
  }

  <title>"Imports"</title>
  <hgroup>
    <h1>"Imports"</h1>
    <p>"The latest is first, and an entry stays even if it's undone. The files aren't kept."</p>
  </hgroup>
  <data_table.Table table={@table} label="Imports" empty="Nothing has been imported yet.">
    view cell(row, field) { <Cell row={row} field={field} on.undo={undo(row.id)}/> }
  </data_table.Table>
  <data_table.Footer table={@table}/>
}

view Cell(row: ImportRow, field: Str, on.undo) {
  match field {
    "file_name" => "{row.file_name}"
    "at" => "{locale.date_time(row.at)}"
    "by" => <div class="two-lines">
      <span>{row.by}</span><small class="muted">{row.address}</small>
    </div>
    "deliveries" => "{row.deliveries.with_commas()}"
    "returns" => "{row.returns.with_commas()}"
    "left_out" => "{row.left_out.with_commas()}"
    else => if row.undo is some(undo) {
      <Undone undo={undo}/>
    } else {
      <button class="small" aria-label="Undo {row.file_name}" on.click={on.undo()}>"Undo"</button>
    }
  }
}

view Undone(undo: ShownUndo) {
  <div class="two-lines undone">
    <span>
      "Took {undo.deliveries.with_noun("delivery", "deliveries")} and {undo.returns.with_noun("return", "returns")}"
    </span>
    <small class="muted">"{undo.by} ({undo.address}), {locale.date_time(undo.at)}"</small>
  </div>
}
