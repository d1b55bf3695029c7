// What the member is looking into.
import ./notebook
import ./rules/cases { Case }
import ./rules/causes
import ./rules/cluster_choice { ClusterChoice }
import ./rules/clusters { Cluster }
import ./rules/layout { Part, Route }
import ./rules/links { Search }
import ./rules/reports { Report, ReportId }
import ./sample/log

pub table Panel | label: Str {
  reports       | "Reports"
  trace         | "Trace"
  clusters      | "Clusters"
  evidence      | "Evidence"
}

type Subject = chain | cluster

// What the list is about. It has whole reports, so the sheet is given a Handout in its place.
pub data Topic {
  case: Case = Case {},
  // How the case's reports were linked.
  search: Search,
  // The reports that the causes took off the case.
  taken_off: List<Report> = [],
  // Whether the case is the empty chain of a report that's set aside.
  is_set_aside: Bool = false,
}

pub var panel = Panel.trace
var picked_id = log.opening_report().id
pub var search = Search {}
pub var follows_chain = true
var subject = Subject.chain
var choice = ClusterChoice()

pub live picked = notebook.report(@picked_id)

pub live chain = causes.chain(@picked, notebook.all, @search, @follows_chain)

pub live ranking = clusters.rank(notebook.counted, @search.span)

pub live cluster = @choice.open_in(@ranking)

// A cluster is on screen in Clusters, and as its list in Evidence.
task note_cluster_on_screen {
  run while @subject is :cluster and @panel is :clusters | :evidence
  restart on @cluster?.part

  shown = @cluster else return
  @choice.see(shown.part)
}

// The chain or the cluster, whichever was looked at last.
pub live topic = match @subject {
  :chain => chain_topic()
  :cluster => cluster_topic()
}

// What reads only the case isn't worked out again when just the rest of the topic changes.
pub live case = @topic.case

// With no causes nothing is taken off, so neither of these has to find its reports twice.
fn chain_topic() -> Topic {
  Topic {
    case: cases.of_chain(@chain, @search),
    search: @search,
    taken_off: if notebook.is_empty {
      []
    } else {
      causes.taken_off_chain(@chain, @picked, notebook.all, @search, @follows_chain)
    },
    is_set_aside: @picked.cause is :set_aside,
  }
}

fn cluster_topic() -> Topic {
  // The ranking takes only the span from the trace.
  span_only = Search { span: @search.span }
  open = @cluster else return Topic { search: span_only }
  Topic {
    case: cases.of_cluster(open),
    search: span_only,
    taken_off: if notebook.is_empty {
      []
    } else {
      causes.taken_off_cluster(open, notebook.all, @search.span)
    },
  }
}

pub fn show(next: Panel) {
  // On a phone the whole page scrolls, and would otherwise stay partway down the new panel.
  if next != @panel { Window.scroll_into_view("panels") }
  @panel = next
  if next is :trace { @subject = :chain }
  if next is :clusters { @subject = :cluster }
}

pub fn pick(id: ReportId) {
  @picked_id = id
  show(:trace)
}

pub fn choose_cluster(part: Part) { @choice.choose(part) }

// Sets the search to the one that found the outbreak, and picks its first report.
pub fn trace_outbreak(part: Part, first: ReportId) {
  @search = Search { routes: [part.route()], span: @search.span }
  @follows_chain = true
  pick(first)
}

pub fn set_route(route: Route, is_on: Bool) {
  @search.routes.retain(it => it != route)
  if is_on { @search.routes.push(route) }
}

pub fn set_span(days: Int) {
  @search.span = days

  // Until a cluster has been seen none can be held, so the slider needn't wait for the ranking.
  if @choice.has_seen_one() { @choice.follow_span(@ranking) }
}

pub fn set_needs_fitting_symptom(is_on: Bool) { @search.needs_fitting_symptom = is_on }

pub fn set_follows_chain(is_on: Bool) { @follows_chain = is_on }
