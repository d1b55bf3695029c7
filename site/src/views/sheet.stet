// The evidence list as it's printed. It's given entries from which the private details have already
// been taken, and mustn't import the log or the inquiry.
import ../drawing/lanes { Lanes }
import ../rules/cases { Finding }
import ../rules/evidence { Entry, Evidence, Return, household_letters }
import ../rules/layout { Route }
import ../rules/links { Search }
import ../sample/calendar { date_text }
import ../sample/tower
import ./wording { days, reference, repair_text, return_text }

// All that the sheet is given. It mustn't hold a Report, a Home or a Part, since each of those can
// tell a withheld door.
pub data Handout {
  title: Text,
  finding: Finding,
  search: Search,
  evidence: Evidence,
  // How many reports the causes took off the list.
  taken_off: Size,
  // Whether the list is empty because the picked report is set aside.
  is_set_aside: Bool,
}

pub view Sheet(handout: Handout) {
  Handout { title, finding, search, evidence, taken_off, is_set_aside } = handout

  <article class="sheet light">
    <header>
      <p class="eyebrow">"{tower.name} Tenants' Council · Evidence list · Made-up data"</p>
      <h2>{title}</h2>
    </header>
    if evidence.entries.is_empty() {
      if is_set_aside {
        <p>"There are no reports to list, since the picked report is set aside."</p>
      } else {
        <p>"There are no reports to list. Trace a report, or try a longer span of days."</p>
      }
      if taken_off > 0 { <p class="method">{trimming_text(taken_off)}</p> }
    } else {
      <p class="verdict">{finding.sentence()}</p>
      <Totals evidence={evidence}/>
      <Lanes evidence={evidence}/>
      <Returns lines={evidence.returns}/>
      <h3>"Every report, by date"</h3>
      <ol class="entries">
        for at, entry in evidence.entries key at { <Item entry={entry}/> }
      </ol>
      <p class="method">
        "{linking_text(search)} A link is a reason to inspect, and not proof of a cause. Each home "
        "counts as one household, however often it reported. Door numbers and descriptions appear "
        "only where the household has agreed."
        if taken_off > 0 { " {trimming_text(taken_off)}" }
      </p>
    }
  </article>
}

view Totals(evidence: Evidence) {
  <dl class="totals">
    <div><dt>"Households"</dt><dd>"{evidence.households}"</dd></div>
    <div><dt>"Reports"</dt><dd>"{evidence.entries.size}"</dd></div>
    <div><dt>"Came back"</dt><dd>"{evidence.returns.size}"</dd></div>
    <div><dt>"Still open"</dt><dd>"{evidence.still_open}"</dd></div>
  </dl>
}

view Returns(lines: [Return]) {
  <h3>"Faults that returned after being marked fixed"</h3>
  if lines.is_empty() { <p>"There are none among these reports."</p> }
  <ul class="returns">
    for at, line in lines key at {
      entry = line.entry
      fixed = entry.failed_fix else continue
      <li>
        <strong>"{who(entry)}: "</strong>
        "{entry.symptom.label}, marked fixed {date_text(fixed)}, reported again {date_text(entry.day)}"
        if line.is_listed {
          "."
        } else if entry.fixed_on is none {
          " (still open, not listed below)."
        } else {
          " (not listed below)."
        }
      </li>
    }
  </ul>
}

view Item(entry: Entry) {
  <li>
    <time>{date_text(entry.day)}</time>
    <div>
      <strong>"{who(entry)}: {entry.symptom.label}"</strong>
      if entry.details is some(details) {
        <p><q>{details.description}</q>" ({reference(details.report)})"</p>
      } else {
        <p class="withheld">"Door number and description withheld."</p>
      }
      <small>
        if entry.failed_fix is some(fixed) {
          <span class="returned">"{return_text(entry.day, fixed)}. "</span>"This time: "
        }
        "{repair_text(entry.fixed_on)}."
      </small>
      if entry.cause is some(cause) { <p class="found">"Cause found by the council: {cause}."</p> }
    </div>
  </li>
}

// It doesn't say which connections were followed, since that could give away a withheld door.
fn linking_text(search: Search) -> Text {
  var text = "Reports are linked when they were made within {days(search.span)} of each other, "
  text += "in homes that the building's recorded layout connects"
  text += if search.needs_fitting_symptom { ", if one fault could explain both." } else { "." }
  if not Route.all.all(route => search.routes.has(route)) {
    text += " Some kinds of connection weren't followed, so there may be other links."
  }

  text
}

fn trimming_text(taken_off: Size) -> Text {
  "The council's own inquiries took {taken_off.with_noun("report", "reports")} off this list."
}

fn who(entry: Entry) -> Text {
  household = "Household {household_letters(entry.household)}"
  if entry.details is some(details) { "{household}, door {details.door}" } else { household }
}
