// The staff's table of removed deliveries.
import locale
import extra/data_table { DataTable, Query }
import ../../src/removals { RemovalRow }
import ./byline_views { When, Who }
import ./layout { Shell }

fn columns() -> List<data_table.Column> {
  [
    data_table.column("order", "Order", sortable: false),
    data_table.column("model", "Model", sortable: false, cell_class: "model-name"),
    data_table.column("delivered_on", "Delivered", sortable: false),
    data_table.column("removed.at", "Removed", sortable: false),
    data_table.column("removed.by", "Removed by", sortable: false),
    data_table.column("had_return", "Return", sortable: false),
  ]
}

view RemovalsScreen(
  edit search: Text = "",
  edit page: Int = 1,
  edit page_size: Int = 25,
) at "/deliveries/removed" in Shell {
  live query = Query { search: @search, page: @page, page_size: @page_size }

  // An awaited query runs before the view is drawn, so it can't use `@query`.
  live found =
    await Server.removals.page(Query { search: @search, page: @page, page_size: @page_size })

  live table = data_table.table(
    @found.rows,
    row => row.id,
    columns(),
    @query,
    server_total: @found.total,
    is_loading: @found.query != @query,
    on.query: (@search, @page, @page_size) = (value.search, value.page, value.page_size),
  )

  <title>"Removed deliveries"</title>
  <hgroup>
    <h1>"Removed deliveries"</h1>
    <p>"These are in no count. The latest removal is first, and nobody can change this list."</p>
  </hgroup>
  <DataTable table={@table} label="Removed deliveries" empty="No removals have been recorded.">
    view cell(row, field) { <Cell row={row} field={field}/> }
  </DataTable>
}

view Cell(row: RemovalRow, field: Str) {
  match field {
    "order" => "{row.order}"
    "model" => "{row.model}"
    "delivered_on" => "{locale.date(row.delivered_on)}"
    "removed.at" => <When byline={row.removed}/>
    "removed.by" => <Who byline={row.removed}/>
    else => <span class="badge" class.warning={row.had_return}>
      if row.had_return { "Once had a return" } else { "Never had a return" }
    </span>
  }
}
