// Everyone in the company, with the days on which each could drive or lead.
import avatar { Avatar }
import icons { Icon }
import locale
import messages { translate }
import time
import extra/data_table { column }
import ../../share/qualifications { History, Period, Skill }
import ../../src/roster
import ./address_table { AddressTable }
import ./layout { Shell }
import ./qualifications_form { QualificationsDialog }

fn roster_columns(may_edit: Bool) -> List<data_table.Column> {
  var columns: List<data_table.Column> = [
    column("name", translate("Name")),
    column("can_drive", translate("Driver"), searchable: false),
    column("can_lead", translate("Leader"), searchable: false),
  ]

  if may_edit { columns.push(data_table.actions_column(translate("Edit"))) }
  columns
}

view CompanyScreen(
  edit search: Text = "",
  edit filter: Text = "",
  edit sort: Text = "",
  edit page: Int = 1,
  edit page_size: Int = 25,
) at "/company" in Shell {
  live company = await Server.roster.everyone()
  live volunteers = @company.volunteers
  live columns = roster_columns(@company.may_edit)
  var editing_id: Text? = none

  <title>{translate("Company")}</title>
  <main class="flow">
    <hgroup>
      <h1>{translate("Company")}</h1>
      <p>
        {translate(
          "An arrival counts with the qualifications that its volunteer held on the day of the callout."
        )}
      </p>
    </hgroup>
    <dl class="stats">
      <div><dt>{translate("Volunteers")}</dt><dd>{@volunteers.size}</dd></div>
      <div>
        <dt>{translate("Can drive today")}</dt><dd>{@volunteers.count(it => it.can_drive)}</dd>
      </div>
      <div>
        <dt>{translate("Can lead today")}</dt><dd>{@volunteers.count(it => it.can_lead)}</dd>
      </div>
    </dl>
    <AddressTable
      rows={@volunteers}
      id_of={volunteer => volunteer.id}
      columns={@columns}
      default_sort="name"
      label={translate("Company")}
      search={edit @search}
      filter={edit @filter}
      sort={edit @sort}
      page={edit @page}
      page_size={edit @page_size}
    >
      view cell(volunteer, field) {
        match field {
          "name" => <span class="person">
            <Avatar name={volunteer.name}/><span class="name">{volunteer.name}</span>
          </span>
          "can_drive" => <Periods
            history={volunteer.history}
            skill={:driver}
            today={@company.today}
          />
          "can_lead" => <Periods
            history={volunteer.history}
            skill={:leader}
            today={@company.today}
          />
          else => {
            <button
              class="ghost icon"
              aria-label={say(:change(volunteer.name))}
              on.click={@editing_id = volunteer.id}
            >
              <Icon name={icons.pencil}/>
            </button>
          }
        }
      }
    </AddressTable>
  </main>
  if @volunteers.first_where(it => it.id == @editing_id) is some(volunteer) {
    <QualificationsDialog volunteer={volunteer} on.close={@editing_id = none}/>
  }
}

view Periods(history: History, skill: Skill, today: time.Date) {
  live periods = history.periods.filter(it => it.skill == skill).sorted_by(it => it.from)

  <div>
    if @periods.is_empty() { <span class="muted">"–"</span> }
    for i, period in @periods key i {
      <p class="period" class.muted={not period.covers(today)}>
        if period.covers(today) { <Icon name={icons.check}/> }
        {span_of(period, today)}
      </p>
    }
  </div>
}

fn span_of(period: Period, today: time.Date) -> Text {
  first = locale.date(period.from)
  if period.until is some(last) { return say(:between(first, locale.date(last))) }
  if period.from <= today { say(:since(first)) } else { say(:starting(first)) }
}

table Say                          | text: Literal? {
  change(name: Text)               | `Edit {name}'s qualifications`
  since(first: Text)               | `Since {first}`
  starting(first: Text)            | `From {first}`
  between(first: Text, last: Text) | `{first} to {last}`
}

Say is translated
