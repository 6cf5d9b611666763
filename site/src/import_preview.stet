// What a file would record, and what's wrong with it.
import extra/data_table { DataTable, FilterOption }
import ../../src/import_plan { Counts }
import ../../src/imports { Remark, RemarkKind }

pub view Counted(counts: Counts) {
  <dl class="stats">
    <Count label="New deliveries" count={counts.new_deliveries}/>
    <Count label="New returns" count={counts.new_returns}/>
    <Count label="Already recorded" count={counts.already_recorded}/>
    <Count label="Problems" count={counts.problems}/>
  </dl>
  if counts.new_deliveries > 0 {
    <p class="among-new">
      "Of the new deliveries, {counts.past_night_13.with_noun("is", "are")} past night 13, {counts.with_return.with_noun("has", "have")} a return, and {counts.due.with_noun("has", "have")} a questionnaire due."
    </p>
  }
  if counts.past_night_13 > 0 {
    <p class="muted">
      "Those past night 13 will count as silent for each questionnaire that they've missed, unless they had asked for a return by its end."
    </p>
  }
}

view Count(label: Str, count: Int) {
  <div><dt>{label}</dt><dd>{count.with_commas()}</dd></div>
}

// One of these may be a misspelled return_reason.
pub view IgnoredColumns(names: List<Text>) {
  named = names.filter(name => name != "").map(name => "\"{name}\"")

  if not names.is_empty() {
    <p class="alert ignored">
      if not named.is_empty() {
        "The import ignores the {if named.size == 1 { "column" } else { "columns" }} {named.join(", ")}. "
      }
      if names.has("") { "A column with no name is ignored." }
    </p>
  }
}

table label_of(kind: RemarkKind) -> Str {
  :lost_return => "Problem with a return"
  :problem     => "Problem"
  :warning     => "Warning"
}

fn columns() -> List<data_table.Column> {
  kinds = RemarkKind.all.map(kind => FilterOption { value: kind.name, label: label_of(kind) })
  [
    data_table.column("row", "Where"),
    data_table.column("order", "Order", sortable: false, cell_class: "wrapping"),
    data_table.column("kind", "Kind", options: kinds),
    data_table.column("text", "Details", sortable: false, cell_class: "wrapping"),
  ]
}

pub view Remarks(remarks: List<Remark>) {
  live table = data_table.table(remarks, it => "{it.row} {it.text}", columns())

  if remarks.is_empty() {
    <p class="muted">"There are no problems or warnings."</p>
  } else {
    <DataTable table={@table} label="Problems and warnings">
      view cell(remark, field) { <Cell remark={remark} field={field}/> }
    </DataTable>
  }
}

view Cell(remark: Remark, field: Str) {
  match field {
    "row" => "Row {remark.row}"
    "order" => "{remark.order}"
    "kind" => <span
      class="badge"
      class.danger={remark.kind is :lost_return}
      class.warning={remark.kind is :problem}
    >
      {label_of(remark.kind)}
    </span>
    else => "{remark.text}"
  }
}
