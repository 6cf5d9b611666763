// The staff's table of deliveries.
import icons { Icon }
import locale
import extra/data_table { DataTable, FilterOption, Query }
import ../../share/progress { Status }
import ../../src/delivery_list { DeliveryRow }
import ../../src/models { ListedModel }
import ./delivery_forms { NewDeliveryDialog }
import ./layout { Shell }
import ./marks { ProgressMark }
import ../../src/deliveries

fn columns_for(listed: [ListedModel]) -> List<data_table.Column> {
  by_model = listed.map(model => FilterOption { value: model.name, label: model.name })
  by_status = Status.all.map(status => FilterOption { value: status.name, label: status.label })
  [
    data_table.column("name", "Customer"),
    data_table.column("order", "Order", sortable: false),
    data_table.column("model", "Model", options: by_model, cell_class: "model-name"),
    data_table.column("delivered_on", "Delivered"),
    data_table.column("status", "Status", options: by_status),
    data_table.column("week", "One week", sortable: false),
    data_table.column("month", "One month", sortable: false),
    data_table.column("three_months", "Three months", sortable: false),
  ]
}

view DeliveriesScreen(
  edit search: Text = "",
  edit filter: Text = "",
  edit sort: Text = "",
  edit page: Int = 1,
  edit page_size: Int = 25,
) at "/deliveries" in Shell {
  live query = Query {
    search: @search,
    filter: @filter,
    sort: @sort,
    page: @page,
    page_size: @page_size,
  }

  // An awaited query runs before the view is drawn, so it can't use `@query`.
  live found = await Server.delivery_list.page(Query {
    search: @search,
    filter: @filter,
    sort: @sort,
    page: @page,
    page_size: @page_size,
  })

  live listed = await Server.models.list()
  live today = await Server.deliveries.today()
  live columns = columns_for(@listed)
  live table = data_table.table(
    @found.rows,
    row => row.id,
    @columns,
    @query,
    default_sort: "-delivered_on",
    server_total: @found.total,
    is_loading: @found.query != @query,
    on.query: (@search, @filter, @sort, @page, @page_size) = value.parts(),
  )
  var is_recording = false

  <title>"Deliveries"</title>
  <header>
    <hgroup><h1>"Deliveries"</h1><p>"Open one to read its answers or record a return."</p></hgroup>
    <div class="row">
      <a class="button ghost" href="/deliveries/removed">"Removed deliveries"</a>
      <a class="button ghost" href="/deliveries/imports">"Past imports"</a>
      <a class="button" href="/deliveries/import"><Icon name={icons.upload}/>"Import a file"</a>
      <button class="primary" disabled={@listed.is_empty()} on.click={@is_recording = true}>
        <Icon name={icons.plus}/>"Record a delivery"
      </button>
    </div>
  </header>
  if @listed.is_empty() {
    <p class="empty"><span>"First " <a href="/models">"add a model"</a> " to deliver."</span></p>
  } else {
    <DataTable table={@table} label="Deliveries" empty="No deliveries have been recorded yet.">
      view cell(row, field) { <Cell row={row} field={field}/> }
    </DataTable>
  }
  if @is_recording {
    <NewDeliveryDialog listed={@listed} today={@today} on.close={@is_recording = false}/>
  }
}

view Cell(row: DeliveryRow, field: Str) {
  match field {
    "name" => {
      <div class="two-lines">
        <a class="row-link" href="/deliveries/{row.id}">{row.name}</a>
        <small class="muted">{row.email}</small>
      </div>
    }
    "order" => "{row.order}"
    "model" => "{row.model}"
    "delivered_on" => "{locale.date(row.delivered_on)}"
    "status" => <span class="badge" class.primary={row.status is :answer_due}>
      {row.status.label}
    </span>
    "week" => <ProgressMark reached={row.week}/>
    "month" => <ProgressMark reached={row.month}/>
    else => <ProgressMark reached={row.three_months}/>
  }
}
