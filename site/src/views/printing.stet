// The panel in which the evidence list is checked and printed.
import icons { Icon }
import ../inquiry
import ../rules/evidence
import ../sample/log
import ./sheet { Sheet }

live listed = evidence.compile(inquiry.case.reports, log.all, log.agreed_at_first)

pub view Printing() {
  <header class="row">
    <h2>"The list for the landlord"</h2>
    <button class="primary end" disabled={@listed.entries.is_empty()} on.click={Window.print()}>
      <Icon name={icons.printer}/>"Print"
    </button>
  </header>
  <Printout/>
}

pub view Printout() {
  <Sheet
    title={inquiry.case.title()}
    finding={inquiry.case.finding()}
    span={inquiry.search.span}
    listed={@listed}
  />
}
