// The parts of a report's row, in a chain or a cluster.
import widgets/menus
import ../notebook
import ../rules/causes
import ../rules/reports { Report }
import ../sample/calendar { date_text }
import ./wording { cause_name }

// The children are any further lines about it.
pub view Summary(report: Report, children: view() = view() {}) {
  <span class="door-plate">{report.home.door}</span>
  <span class="about">
    <span class="headline">
      <strong>{report.symptom.label}</strong> <time>{date_text(report.day)}</time>
    </span>
    <q>{report.description}</q>
    children()
  </span>
}

pub view TakenOff(reports: [Report], from: Str, on.record) {
  if reports.is_empty() { return }

  <section class="taken-off">
    <h4>"{reports.size.with_noun("report", "reports")} taken off this {from}"</h4>
    <p class="muted">"With no causes recorded, it would also have:"</p>
    <Rows reports={reports} label="Taken off this {from}" on.record={on.record()}/>
  </section>
}

pub view Rows(reports: [Report], label: Str, on.record) {
  <ol class="rows" aria-label={label}>
    for report in reports {
      <li>
        <div class="report"><Summary report={report}/></div>
        <RowCause report={report} on.record={on.record()}/>
      </li>
    }
  </ol>
}

// A change can move the row to another list. The keyboard's focus goes with it, but a pointer is
// left where it is, since following would scroll the page.
pub view RowCause(report: Report, on.record) {
  <div class="row-cause">
    <CausePicker
      report={report}
      id="cause-{Int(report.id)}"
      on.record={
        on.record()
        if value is :key { Window.focus("cause-{Int(report.id)}") }
      }
      aria-label="Cause of {report.symptom.label} at {report.home.door}, {date_text(report.day)}"
    />
  </div>
}

// The browser's own select takes each option that an arrow key passes, so the way to a part would
// lead through "Set aside", which can dissolve the cluster.
pub view CausePicker(report: Report, on.record: menus.PickedWith, ...button) {
  <span class="cause" class.recorded={report.cause is not :not_known}>
    <span aria-hidden="true">"Cause"</span>
    <menus.Select ...>
      view label() { {cause_name(report.cause)} }
      for at, choice in causes.choices(report) key at {
        <menus.Option
          selected={choice == report.cause}
          on.click={
            notebook.record(report.id, choice)
            on.record(value)
          }
        >
          {cause_name(choice)}
        </menus.Option>
      }
    </menus.Select>
  </span>
}
