// The log of every callout, to search, filter and sort.
import fields
import messages { translate }
import extra/data_table { DataTable, FilterOption, column }
import ../../share/callout { Kind }
import ../../src/callouts { Summary }
import ./callout_forms { RecordButton }
import ./layout { Shell }
import ./words

// The table sorts and searches by these fields, and its cells draw them in words.
data LogRow { id: Text, alarm: Moment, when: Text, kind: Kind, place: Text }

LogRow is fields.Fields

fn LogRow.new(summary: Summary) -> LogRow {
  details = summary.details
  LogRow {
    id: summary.id,
    alarm: details.date.at(details.time),
    when: words.when(details),
    kind: details.kind,
    place: details.place,
  }
}

fn log_columns() -> List<data_table.Column> {
  kinds = Kind.all.map(kind => FilterOption { value: kind.name, label: words.kind_name(kind) })
  [
    column("alarm", translate("Alarm"), also_shows: ["when"]),
    column("kind", translate("Emergency"), options: kinds, cell_class: "wrap", also_shows: [
      "place",
    ]),
  ]
}

view CalloutsScreen() at "/" in Shell {
  live summaries = await Server.callouts.list()
  live rows = @summaries.map(summary => LogRow(summary))
  live columns = log_columns()
  live table = data_table.table(@rows, row => row.id, @columns, default_sort: "-alarm")

  <title>{translate("Callouts")}</title>
  <main class="flow">
    <header><h1>{translate("Callouts")}</h1><RecordButton/></header>
    <DataTable
      table={@table}
      label={translate("Callouts")}
      empty={translate("No callouts have been recorded yet.")}
    >
      view cell(row, field) { <LogCell row={row} field={field}/> }
    </DataTable>
  </main>
}

view LogCell(row: LogRow, field: Str) {
  match field {
    "alarm" => <a class="row-link" href="/callouts/{row.id}">{row.when}</a>
    else => <div class="two-lines">{words.kind_name(row.kind)} <small>{row.place}</small></div>
  }
}
