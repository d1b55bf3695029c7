// What the member is looking into.
import ./notebook
import ./rules/cases { Case }
import ./rules/causes
import ./rules/cluster_choice { ClusterChoice }
import ./rules/clusters { Cluster }
import ./rules/layout { Part, Route }
import ./rules/links { Search }
import ./rules/reports { Report, ReportId }
import ./sample/log

pub table Panel | label: Str {
  reports       | "Reports"
  trace         | "Trace"
  clusters      | "Clusters"
  evidence      | "Evidence"
}

type Subject = chain | cluster

pub var panel = Panel.trace
var picked_id = log.opening_report().id
pub var search = Search {}
pub var follows_chain = true
var subject = Subject.chain
var choice = ClusterChoice()

pub live picked = notebook.report(@picked_id)

pub live chain = causes.chain(@picked, notebook.all, @search, @follows_chain)

pub live ranking = clusters.rank(notebook.counted, @search.span)

pub live cluster = @choice.open_in(@ranking)

// A cluster is on screen in Clusters, and as its list in Evidence.
task note_cluster_on_screen {
  run while @subject is :cluster and @panel is :clusters | :evidence
  restart on @cluster?.part

  shown = @cluster else return
  @choice.see(shown.part)
}

// The chain or the cluster, whichever was looked at last.
pub live case = match @subject {
  :chain => cases.of_chain(@chain, @search)
  :cluster => @cluster.map(cases.of_cluster) else Case {}
}

// Whether that case is the empty chain of a report that's set aside.
pub live is_case_set_aside = @subject is :chain and @picked.cause is :set_aside

// The reports that the causes took off that case. With no causes, it needn't be found twice.
pub live taken_off: List<Report> = match @subject {
  _ if notebook.is_empty => []
  :chain => causes.taken_off_chain(@chain, @picked, notebook.all, @search, @follows_chain)
  :cluster => @cluster.map(it => causes.taken_off_cluster(it, notebook.all, @search.span)) else []
}

// How that case's reports were linked. The ranking takes only the span from the trace.
pub live case_search = match @subject {
  :chain => @search
  :cluster => Search { span: @search.span }
}

pub fn show(next: Panel) {
  // On a phone the whole page scrolls, and would otherwise stay partway down the new panel.
  if next != @panel { Window.scroll_into_view("panels") }
  @panel = next
  if next is :trace { @subject = :chain }
  if next is :clusters { @subject = :cluster }
}

pub fn pick(id: ReportId) {
  @picked_id = id
  show(:trace)
}

pub fn choose_cluster(part: Part) { @choice.choose(part) }

// Sets the search to the one that found the outbreak, and picks its first report.
pub fn trace_outbreak(part: Part, first: ReportId) {
  @search = Search { routes: [part.route()], span: @search.span }
  @follows_chain = true
  pick(first)
}

pub fn set_route(route: Route, is_on: Bool) {
  @search.routes.retain(it => it != route)
  if is_on { @search.routes.push(route) }
}

pub fn set_span(days: Int) {
  @search.span = days

  // Until a cluster has been seen none can be held, so the slider needn't wait for the ranking.
  if @choice.has_seen_one() { @choice.follow_span(@ranking) }
}

pub fn set_needs_fitting_symptom(is_on: Bool) { @search.needs_fitting_symptom = is_on }

pub fn set_follows_chain(is_on: Bool) { @follows_chain = is_on }
