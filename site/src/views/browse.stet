// The whole log as a table, from which a member picks a report.
import fields
import time
import extra/data_table { FilterOption, Query, column }
import widgets/combobox
import widgets/dialog
import ../inquiry
import ../notebook
import ../rules/layout { Home, HomeId, Route }
import ../rules/reports { Report, ReportId, households }
import ../sample/calendar
import ../sample/tower
import ./pieces { RouteIcon }
import ./wording { cause_name, connection_text }

data Line {
  id: Int,
  date: time.Date,
  date_text: Text,
  door: Text,
  problem: Text,
  description: Text,
  status: Text,
  has_returned: Bool,
  cause: Text?,
}

pub Line is fields.Fields

// The home that was opened, to which the table is limited.
pub var home: Home? = none
var query = Query {}

live columns = [
  column(
    "problem",
    "Problem",
    options: filter_options(@lines.map(it => it.problem)),
    cell_class: "wrap",
    also_shows: ["description"],
  ),
  column("door", "Door"),
  column("date", "Reported", also_shows: ["date_text"]),
  column(
    "status",
    "Status",
    options: filter_options(@lines.map(it => it.status)),
    searchable: false,
  ),
]

// Left to itself, a filter would offer only the values in the rows that a date has left.
fn filter_options(values: [Text]) -> List<FilterOption> {
  Set.of(values).keys().sorted().map(value => FilterOption { value, label: value })
}

live needs_cause = @query.filter_value("cause") != ""

live lines = notebook.all
  .filter(it => @home is none or @home?.id == it.home.id)
  .filter(it => not @needs_cause or it.cause is not :not_known)
  .map(line_for)

// The table looks for each word anywhere in a row, so "5 Mar 2026" would also find the 15th.
live searched_dates = calendar.dates_written(@query.search_words().join(" "))

live table = data_table.table(
  @lines.filter(it => @searched_dates.is_empty() or @searched_dates.has(it.date)),
  line => "{line.id}",
  @columns,
  @query,
  default_sort: "-date",
  own_filters: ["cause"],
  on.query: @query = value,
)

// The reports on every page of the table.
pub live matching = @table.matching_rows().map(line => notebook.report(ReportId(line.id)))

// An earlier search is dropped, or it could hide this home's reports.
pub fn open_home(id: HomeId) {
  @home = tower.home(id)
  @query = Query {}
  inquiry.show(:reports)
}

fn line_for(report: Report) -> Line {
  Line {
    id: Int(report.id),
    date: calendar.date_of(report.day),
    date_text: calendar.date_text(report.day),
    door: report.home.door,
    problem: report.symptom.label,
    description: report.description,
    status: if report.fixed_on is none { "Still open" } else { "Marked fixed" },
    has_returned: notebook.returned.has(report.id),
    cause: if report.cause is :not_known { none } else { cause_name(report.cause) },
  }
}

pub view Browse() {
  <header class="row">
    <div>
      <h2>"Pick a report to trace"</h2>
      <p class="muted tally">
        "{@matching.size.with_noun("report", "reports")} from "
        "{households(@matching).size.with_noun("household", "households")}"
      </p>
    </div>
    <DoorField/>
  </header>
  if @home is some(home) { <HomeCard shown={home}/> }
  <div class="row filters">
    <data_table.Search table={@table}/>
    <data_table.Filter table={@table} field="problem"/>
    <data_table.Filter table={@table} field="status"/>
  </div>
  <CauseControls/>
  <data_table.Table table={@table} label="Repair reports" empty="This home has reported nothing.">
    view cell(line, field) {
      match field {
        "problem" => <Problem line={line}/>
        "date" => "{line.date_text}"
        else => "{@table.cell_text(line, field)}"
      }
    }
  </data_table.Table>
  <data_table.Footer table={@table}/>
}

view CauseControls() {
  <div class="row">
    <label>
      <input
        type="checkbox"
        role="switch"
        checked={@needs_cause}
        on.change={@table.show(
          @query.with_filter_value("cause", if checked { "recorded" } else { "" })
        )}
      />
      "Only reports with a cause"
    </label>
    <button class="small end" on.click={await clear_causes()}>"Clear all causes"</button>
  </div>
}

fn clear_causes() {
  is_sure = await dialog.confirm(
    "Clear all causes?",
    detail: "Every report goes back to “Not known”, whether or not it's in the table now. This can't be undone.",
    accept: "Clear them",
    is_destructive: true,
  )
  if is_sure { notebook.clear() }
}

// The table's search can't single out a home, since it finds 202 in every year and 101 in 1101.
view DoorField() {
  var typed = ""
  live offered = tower.homes.filter(it => it.door.starts_with(@typed.trim()))

  <combobox.Combobox
    class="door-field end"
    aria-label="Go to door"
    placeholder="Go to door"
    inputmode="numeric"
    mode={:auto_highlight}
    no_options="No such door"
    text={@typed}
    options={@offered.sorted_by(it => (it.floor, it.door))}
    on.input={@typed = value}
    on.pick={
      @typed = ""
      open_home(value.id)
    }
  >
    view row(option) { "{option.door}" }
  </combobox.Combobox>
}

view Problem(line: Line) {
  <button
    class="link row-link"
    aria-label="{line.problem} at {line.door}, {line.date_text}"
    on.click={inquiry.pick(ReportId(line.id))}
  >
    {line.problem}
  </button>
  if line.has_returned { <small class="returned">" · came back"</small> }
  <small class="description">{line.description}</small>
  if line.cause is some(cause) { <small class="cause">"Cause: {cause}"</small> }
}

view HomeCard(shown: Home) {
  <section class="home-card">
    <header class="row">
      <h3>"Door {shown.door}, on floor {shown.floor}"</h3>
      <button class="small end" on.click={@home = none}>"Show every home"</button>
    </header>
    <ul aria-label="Its recorded layout">
      for route in Route.all {
        <li><RouteIcon route={route}/>{connection_text(shown, route)}</li>
      }
    </ul>
  </section>
}
