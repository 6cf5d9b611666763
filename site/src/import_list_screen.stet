// The staff's table of imports.
import extra/data_table { Query }
import ../../src/import_list { ImportRow, ShownUndo }
import ../../src/undo_plan { Amounts }
import ./byline_views { When, Who, WhoAndWhen }
import ./layout { Shell }
import ./undo_question { in_words }

fn columns() -> List<data_table.Column> {
  [
    data_table.column("file_name", "File", sortable: false, cell_class: "wrapping"),
    data_table.column("confirmed.at", "Imported", sortable: false),
    data_table.column("confirmed.by", "Imported by", sortable: false),
    data_table.column("deliveries", "Deliveries", sortable: false, numeric: true),
    data_table.column("returns", "Returns", sortable: false, numeric: true),
    data_table.column("left_out", "Rows left out", sortable: false, numeric: true),
    data_table.column("undo", "Undone", sortable: false, cell_class: "wrapping"),
  ]
}

view ImportListScreen(
  edit page: Int = 1,
  edit page_size: Int = 25,
) at "/deliveries/imports" in Shell {
  live query = Query { page: @page, page_size: @page_size }

  // An awaited query runs before the view is drawn, so it can't use `@query`.
  live found = await Server.import_list.page(Query { page: @page, page_size: @page_size })
  live table = data_table.table(
    @found.rows,
    row => row.id,
    columns(),
    @query,
    server_total: @found.total,
    is_loading: @found.query != @query,
    on.query: (@page, @page_size) = (value.page, value.page_size),
  )

  action undo(import_id: Text) {
    skip if running

    await undo_question.ask_and_undo(import_id)
  }

  <title>"Imports"</title>
  <hgroup>
    <h1>"Imports"</h1>
    <p>"The latest is first, and an entry stays even if it's undone. The files aren't kept."</p>
  </hgroup>
  <data_table.Table table={@table} label="Imports" empty="Nothing has been imported yet.">
    view cell(row, field) { <Cell row={row} field={field} on.undo={undo(row.id)}/> }
  </data_table.Table>
  <data_table.Footer table={@table}/>
}

view Cell(row: ImportRow, field: Str, on.undo) {
  match field {
    "file_name" => "{row.file_name}"
    "confirmed.at" => <When byline={row.confirmed}/>
    "confirmed.by" => <Who byline={row.confirmed}/>
    "deliveries" => "{row.deliveries.with_commas()}"
    "returns" => "{row.returns.with_commas()}"
    "left_out" => "{row.left_out.with_commas()}"
    else => if row.undo is some(undo) {
      <Undone undo={undo}/>
    } else {
      <button class="small" aria-label="Undo {row.file_name}" on.click={on.undo()}>"Undo"</button>
    }
  }
}

view Undone(undo: ShownUndo) {
  <div class="two-lines undone">
    <span>"Took {in_words(Amounts { deliveries: undo.deliveries, returns: undo.returns })}"</span>
    <WhoAndWhen byline={undo.confirmed} class="muted"/>
  </div>
}
