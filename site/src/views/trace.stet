// The panel in which a member narrows the log around one report.
import ../inquiry
import ../notebook
import ../rules/layout { Route }
import ../rules/reports { Report }
import ../rules/returns { failed_fix }
import ../sample/calendar { date_text }
import ./pieces { EvidenceButton, RouteIcon, SpanSlider }
import ./rows { CausePicker, RowCause, Summary, TakenOff }
import ./wording { connection_text, days, reference, repair_text, return_text }

pub view Trace() {
  live is_set_aside = inquiry.picked.cause is :set_aside

  <Picked report={inquiry.picked}/>
  <Controls/>
  if not @is_set_aside { <Funnel/> }
  <section class="finding" aria-live="polite">
    <div>
      if @is_set_aside {
        <h2>"This report is set aside"</h2>
        <p>"It's a problem of that home alone, so it has no chain, and is on no list."</p>
      } else {
        <h2>{inquiry.case.title()}</h2>
        <p>{inquiry.case.finding().sentence()}</p>
      }
    </div>
    <EvidenceButton/>
  </section>
  <ol class="chain" aria-label="The chain, by date">
    for report in inquiry.case.reports { <ChainRow report={report}/> }
  </ol>
  <TakenOff reports={inquiry.topic.taken_off} from="chain"/>
}

view Picked(report: Report) {
  <section class="picked">
    <header>
      <p class="eyebrow">
        "{reference(report.id)} · {date_text(report.day)} · {repair_text(report.fixed_on)}"
      </p>
      <button class="small" on.click={inquiry.show(:reports)}>"Pick another"</button>
    </header>
    <h2>"{report.symptom.label} at door {report.home.door}"</h2>
    <p><q>{report.description}</q></p>
    <CausePicker report={report} aria-label="Cause of the picked report"/>
  </section>
}

view Controls() {
  <section class="controls">
    <div class="routes" role="group" aria-label="Connections to follow">
      for route in Route.all {
        <label class="route route-{route.name}">
          <RouteIcon route={route}/>
          <span>{route.label} <small>{connection_text(inquiry.picked.home, route)}</small></span>
          <input
            type="checkbox"
            aria-label={route.label}
            checked={inquiry.search.routes.has(route)}
            on.change={inquiry.set_route(route, checked)}
          />
        </label>
      }
    </div>
    <SpanSlider/>
    <div class="row switches">
      <label>
        <input
          type="checkbox"
          role="switch"
          checked={inquiry.search.needs_fitting_symptom}
          on.change={inquiry.set_needs_fitting_symptom(checked)}
        />
        "Only symptoms that fit"
      </label>
      <label>
        <input
          type="checkbox"
          role="switch"
          checked={inquiry.follows_chain}
          on.change={inquiry.set_follows_chain(checked)}
        />
        "Follow links of links"
      </label>
    </div>
  </section>
}

view Funnel() {
  live left = inquiry.search.narrow(inquiry.picked, notebook.counted)

  <ol class="funnel" aria-label="How the reports narrow">
    <li><strong>"{@left.others}"</strong> " other reports"</li>
    <li><strong>"{@left.in_span}"</strong> " within {days(inquiry.search.span)}"</li>
    <li><strong>"{@left.linked}"</strong> " linked to this one"</li>
    if inquiry.follows_chain {
      <li><strong>"+{inquiry.chain.size - 1 - @left.linked}"</strong> " along the chain"</li>
    }
  </ol>
}

view ChainRow(report: Report) {
  <li>
    <button
      class="plain"
      aria-current={if report.id == inquiry.picked.id { "true" }}
      on.click={inquiry.pick(report.id)}
    >
      <Summary report={report}>
        <small class="reason">{reason_text(report)}</small>
        if failed_fix(report, notebook.counted) is some(fixed) {
          <small class="returned">{return_text(report.day, fixed)}</small>
        }
      </Summary>
    </button>
    <RowCause report={report}/>
  </li>
}

fn reason_text(report: Report) -> Text {
  step = inquiry.chain[1..].first_where(it => it.report.id == report.id)
    else return "The report you picked"
  from = inquiry.chain[step.from].report
  gap = report.day - from.day
  when = if gap == 0 {
    "the same day as"
  } else if gap < 0 {
    "{days(-gap)} before"
  } else {
    "{days(gap)} after"
  }

  if from.home.id == report.home.id { return "Same household · {when} another of its reports" }
  parts = inquiry.search.shared_parts(from, report).map(it => it.label()).join(" + ")
  "{parts} · {when} door {from.home.door}"
}
