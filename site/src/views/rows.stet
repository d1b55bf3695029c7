// The parts of a report's row, in a chain or a cluster.
import widgets/menus
import ../notebook
import ../rules/causes
import ../rules/reports { Report }
import ../sample/calendar { date_text }
import ./wording { cause_name }

// The children are any further lines about it.
pub view Summary(report: Report, children: view()) {
  <span class="door-plate">{report.home.door}</span>
  <span class="about">
    <span class="headline">
      <strong>{report.symptom.label}</strong> <time>{date_text(report.day)}</time>
    </span>
    <q>{report.description}</q>
    children()
  </span>
}

pub view RowCause(report: Report) {
  <div class="row-cause">
    <CausePicker
      report={report}
      aria-label="Cause of {report.symptom.label} at {report.home.door}, {date_text(report.day)}"
    />
  </div>
}

// The browser's own select takes each option that an arrow key passes, so the way to a part would
// lead through "Set aside", which can dissolve the cluster.
pub view CausePicker(report: Report, ...button) {
  <span class="cause" class.recorded={report.cause is not :not_known}>
    <span aria-hidden="true">"Cause"</span>
    <menus.Select ...>
      view label() { {cause_name(report.cause)} }
      for at, choice in causes.choices(report) key at {
        <menus.Option
          selected={choice == report.cause}
          on.click={notebook.record(report.id, choice)}
        >
          {cause_name(choice)}
        </menus.Option>
      }
    </menus.Select>
  </span>
}
