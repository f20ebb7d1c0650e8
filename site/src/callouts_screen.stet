// The log of every callout, to search, filter and sort.
import fields
import messages { translate }
import extra/data_table { FilterOption, column }
import ../../share/callout { Kind }
import ../../share/summary { Status, Summary, status_of }
import ../../src/callouts
import ./address_table { AddressTable }
import ./asking_screen { AskingLink }
import ./callout_forms { RecordButton }
import ./causes { Cause, CauseLabel, cause_name, cause_of }
import ./layout { Shell }
import ./status_views { StatusBadge, status_name }
import ./words

// The table sorts and searches by these fields, and its cells draw them in words.
data LogRow {
  id: Text,
  alarm: Moment,
  when: Text,
  kind: Kind,
  place: Text,
  minute: Int?,
  turnout: Int,
  is_mistake: Bool,

  // A callout that was recorded by mistake has neither, so no search or filter finds it by them.
  cause: Cause?,
  status: Status?,
}

LogRow is fields.Fields

fn LogRow.new(summary: Summary) -> LogRow {
  details = summary.details
  LogRow {
    id: summary.id,
    alarm: details.date.at(details.time),
    when: words.when(details),
    kind: details.kind,
    place: details.place,
    minute: summary.verdict.minute,
    turnout: summary.verdict.turnout,
    is_mistake: summary.is_mistake,
    cause: if summary.is_mistake { none } else { cause_of(summary.verdict) },
    status: if summary.is_mistake { none } else { status_of(summary.outlook) },
  }
}

fn log_columns() -> List<data_table.Column> {
  kinds = Kind.all.map(kind => FilterOption { value: kind.name, label: words.kind_name(kind) })
  causes = Cause.all.map(cause => FilterOption { value: cause.name, label: cause_name(cause) })
  statuses =
    Status.all.map(status => FilterOption { value: status.name, label: status_name(status) })
  [
    column("alarm", translate("Alarm"), cell_class: "log-when", also_shows: ["when"]),
    column("kind", translate("Emergency"), options: kinds, cell_class: "wrap", also_shows: [
      "place",
    ]),
    column("turnout", translate("Came"), cell_class: "log-turnout", searchable: false),
    column("minute", translate("Full crew in"), cell_class: "log-minute", searchable: false),
    column("cause", translate("Waiting for"), options: causes, cell_class: "log-cause"),
    column("status", translate("Result"), options: statuses, cell_class: "log-status"),
  ]
}

view CalloutsScreen(
  edit search: Text = "",
  edit filter: Text = "",
  edit sort: Text = "",
  edit page: Int = 1,
  edit page_size: Int = 25,
) at "/callouts" in Shell {
  live summaries = await Server.callouts.list()
  live rows = @summaries.map(summary => LogRow(summary))
  live columns = log_columns()

  <title>{translate("Callouts")}</title>
  <main class="flow log">
    <header><h1>{translate("Callouts")}</h1><AskingLink/><RecordButton/></header>
    <AddressTable
      rows={@rows}
      id_of={row => row.id}
      columns={@columns}
      default_sort="-alarm"
      label={translate("Callouts")}
      empty={translate("No callouts have been recorded yet.")}
      search={edit @search}
      filter={edit @filter}
      sort={edit @sort}
      page={edit @page}
      page_size={edit @page_size}
    >
      view cell(row, field) { <LogCell row={row} field={field}/> }
    </AddressTable>
  </main>
}

view LogCell(row: LogRow, field: Str) {
  match field {
    "alarm" => <a class="row-link" href="/callouts/{row.id}">{row.when}</a>
    "kind" => <div class="two-lines">{words.kind_name(row.kind)} <small>{row.place}</small></div>
    "turnout" => "{row.turnout}"
    "minute" if row.is_mistake => <span class="badge">{translate("Recorded by mistake")}</span>
    "minute" if row.minute is some(minute) => <strong>{words.minutes(minute)}</strong>
    "minute" => <span class="badge danger">{translate("No full crew")}</span>
    "cause" if row.cause is some(cause) => <CauseLabel cause={cause}/>
    "status" if row.status is some(status) => <StatusBadge status={status}/>
    else => <span class="wide-only">"–"</span>
  }
}
