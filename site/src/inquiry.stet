// What the member is looking into.
import ./rules/cases { Case }
import ./rules/chains
import ./rules/clusters { Cluster }
import ./rules/layout { Part, Route }
import ./rules/links { Search }
import ./rules/reports { ReportId }
import ./sample/log

pub table Panel | label: Str {
  reports       | "Reports"
  trace         | "Trace"
  clusters      | "Clusters"
  evidence      | "Evidence"
}

type Subject = chain | cluster

pub var panel = Panel.trace
pub var picked = log.opening_report()
pub var search = Search {}
pub var follows_chain = true
var subject = Subject.chain
var opened_part: Part? = none

pub live chain = if @follows_chain {
  chains.follow(@picked, log.all_reports(), @search)
} else {
  chains.first_links(@picked, log.all_reports(), @search)
}

pub live ranking = clusters.rank(log.all_reports(), @search.span)

// A change of span can dissolve the cluster that was opened, and then the first stands in for it.
pub live cluster: Cluster? = @ranking.get(@ranking.find_where(it => @opened_part == it.part) else 0)

// The chain or the cluster, whichever was looked at last.
pub live case = match @subject {
  :chain => cases.of_chain(@chain, @search)
  :cluster => @cluster.map(cases.of_cluster) else Case {}
}

// How that case's reports were linked. The ranking takes only the span from the trace.
pub live case_search = match @subject {
  :chain => @search
  :cluster => Search { span: @search.span }
}

pub fn show(next: Panel) {
  // On a phone the whole page scrolls, and would otherwise stay partway down the new panel.
  if next != @panel { Window.scroll_into_view("panels") }
  @panel = next
  if next is :trace { @subject = :chain }
  if next is :clusters { @subject = :cluster }
}

pub fn pick(id: ReportId) {
  @picked = log.report(id)
  show(:trace)
}

pub fn open_cluster(part: Part) { @opened_part = part }

// Sets the search to the one that found the outbreak, and picks its first report.
pub fn trace_outbreak(part: Part, first: ReportId) {
  @search = Search { routes: [part.route()], span: @search.span }
  @follows_chain = true
  pick(first)
}

pub fn set_route(route: Route, is_on: Bool) {
  @search.routes.retain(it => it != route)
  if is_on { @search.routes.push(route) }
}

pub fn set_span(days: Int) { @search.span = days }

pub fn set_needs_fitting_symptom(is_on: Bool) { @search.needs_fitting_symptom = is_on }

pub fn set_follows_chain(is_on: Bool) { @follows_chain = is_on }
