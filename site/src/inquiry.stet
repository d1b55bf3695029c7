// What the member is looking into.
import ./rules/cases
import ./rules/chains
import ./rules/layout { Route }
import ./rules/links { Search }
import ./rules/reports { ReportId }
import ./sample/log

pub table Panel | label: Str {
  reports       | "Reports"
  trace         | "Trace"
}

pub var panel = Panel.trace
pub var picked = log.opening_report
pub var search = Search {}
pub var follows_chain = true

pub live chain = if @follows_chain {
  chains.follow(@picked, log.all, @search)
} else {
  chains.first_links(@picked, log.all, @search)
}

pub live case = cases.of_chain(@chain, @search)

pub fn show(next: Panel) { @panel = next }

pub fn pick(id: ReportId) {
  @picked = log.report(id)
  show(:trace)
}

pub fn set_route(route: Route, is_on: Bool) {
  @search.routes.retain(it => it != route)
  if is_on { @search.routes.push(route) }
}

pub fn set_span(days: Int) { @search.span = days }

pub fn set_needs_fitting_symptom(is_on: Bool) { @search.needs_fitting_symptom = is_on }

pub fn set_follows_chain(is_on: Bool) { @follows_chain = is_on }
