// A case is a set of related reports that the council could put to the landlord.
import ./chains { Step }
import ./clusters { Cluster }
import ./layout { Home, Part, Route }
import ./links { Search }
import ./reports { Cause, Report, candidates, households }

pub data Link { from: Home, to: Home, part: Part }

pub data Case {
  // These are in order of date.
  reports: List<Report> = [],
  links: List<Link> = [],
  // The part that's put to the landlord as the likely cause.
  suspect: Part? = none,
  // The other parts that explain as many households. A cluster is about one part, so it has none.
  tied: List<Part> = [],
}

pub fn of_chain(steps: [Step], search: Search) -> Case {
  claim is_permutation(result.reports, steps.map(it => it.report))
  claim every at in 1..result.reports.size { result.reports[at - 1].day <= result.reports[at].day }
  claim is_right_suspect(result.suspect, result.reports, search.routes)

  // No tie is hidden, none is made up, and none is counted twice.
  claim every part: Part {
    result.tied.has(part) == is_tied(part, result.suspect, result.reports, search.routes)
  }

  claim result.tied.all_distinct(part => part)

  // Nothing is lit between two homes unless they share it.
  claim every link in result.links { link.from.touches(link.part) and link.to.touches(link.part) }

  if steps.is_empty() { return Case {} }
  reports = steps.map(it => it.report).sorted_by(it => (it.day, Int(it.id)))
  links = steps[1..].flat_map(step => {
    from = steps[step.from].report
    search.shared_parts(from, step.report)
      .map(part => Link { from: from.home, to: step.report.home, part })
  })

  // A part that a link goes through wins a tie.
  best = likeliest(reports, search.routes, links.map(it => it.part))
  if best.is_empty() { return Case { reports, links } }
  Case { reports, links, suspect: best[0], tied: best[1..] }
}

// Of all parts of the chosen kinds, it explains the most households, and at least two.
spec fn is_right_suspect(suspect: Part?, reports: [Report], routes: [Route]) -> Bool {
  most = match suspect {
    some(part) if not routes.has(part.route()) or explained_by(part, reports) < 2 => return false
    some(part) => explained_by(part, reports)
    none => 1
  }

  every other: Part {
    not routes.has(other.route()) or explained_by(other, reports) <= most
  }
}

spec fn is_tied(part: Part, suspect: Part?, reports: [Report], routes: [Route]) -> Bool {
  best = suspect else return false
  part != best
    and routes.has(part.route())
    and explained_by(part, reports) == explained_by(best, reports)
}

// The parts of the chosen kinds that explain the most households, if that's two or more. Those in
// `preferred` come first. Two reports can point to a part that none of the chain's links goes
// through, so every part of their homes is tried.
fn likeliest(reports: [Report], routes: [Route], preferred: [Part]) -> List<Part> {
  claim is_right_suspect(result.first(), reports, routes)
  claim every part: Part {
    result.has(part) == (result.first() == part or is_tied(part, result.first(), reports, routes))
  }

  claim result.all_distinct(part => part)

  parts = candidates(reports, preferred: preferred)
  var found = List<Part>(), most = 2
  for at, part in parts {
    // `found` has just the parts so far that explain `most` households, and none explains more.
    invariant most >= 2 and (most == 2 or not found.is_empty())
    invariant every other: Part {
      found.has(other)
        == (parts[..at].has(other)
          and routes.has(other.route())
          and explained_by(other, reports) == most)
    }

    invariant every other in parts[..at] {
      not routes.has(other.route()) or explained_by(other, reports) <= most
    }

    if not routes.has(part.route()) { continue }
    explained = explained_by(part, reports)
    if explained > most {
      found.clear()
      most = explained
    }

    if explained == most { found.push(part) }
  }

  found
}

pub fn of_cluster(cluster: Cluster) -> Case {
  claim result.reports == cluster.reports() and result.suspect == cluster.part
  claim result.tied.is_empty()

  var links = List<Link>()
  for outbreak in cluster.outbreaks {
    for at in 1..outbreak.size {
      links.push(Link { from: outbreak[at - 1].home, to: outbreak[at].home, part: cluster.part })
    }
  }

  Case { reports: cluster.reports(), links, suspect: cluster.part }
}

// How many households made a report that a fault in this part could explain.
pub fn explained_by(part: Part, reports: [Report]) -> Size {
  claim result == households(reports.filter(it => it.points_to(part))).size
  claim result <= households(reports).size
  claim (result > 0) == reports.any(it => it.points_to(part))

  // One home's reports never make a part look shared, and two homes' always do.
  claim (result >= 2) == any a in reports {
    any b in reports {
      a.points_to(part) and b.points_to(part) and a.home.id != b.home.id
    }
  }

  explained = households(reports.filter(it => it.points_to(part)))
  proof pigeonhole(explained, id => id, households(reports))
  explained.size
}

// A part gets no household from reports that are set aside, or put down to another.
pub proof fn other_causes_never_count(part: Part, reports: [Report]) {
  spec open = reports.filter(it => it.cause is :not_known or it.cause == Cause.part(part))
  claim explained_by(part, reports) <= households(open).size

  clusters.more_reports_have_more_households(reports.filter(it => it.points_to(part)), open)
}

// What's printed under the title. It holds only counts, so it can't name a door.
pub type Finding =
  | one_household
  | no_part
  | no_chosen_part
  | shared(explained: Size, total: Size, ties: Size)

pub fn Case.finding(self) -> Finding {
  claim (result is :one_household) == (households(@reports).size < 2)
  claim match result {
    :one_household => true
    :no_part => @suspect is none and every part: Part { explained_by(part, @reports) < 2 }
    :no_chosen_part => @suspect is none and any part: Part { explained_by(part, @reports) >= 2 }
    :shared(explained, total, ties) => @suspect is some(part)
      and explained == explained_by(part, @reports)
      and total == households(@reports).size
      and ties == @tied.size
  }

  total = households(@reports).size
  if total < 2 { return :one_household }
  if @suspect is some(part) {
    return :shared(explained_by(part, @reports), total, @tied.size)
  }

  if likeliest(@reports, Route.all, []).is_empty() { :no_part } else { :no_chosen_part }
}

pub fn Finding.sentence(self) -> Text {
  match self {
    :one_household => "No other household's report is linked to this one."
    :no_part => "No single part of the building explains two of these households."
    :no_chosen_part => "No connection that was followed explains two of these households."
    :shared(explained, total, ties) =>
      "One fault here could explain reports from {share_text(explained, total)} households."
        + ties_text(ties)
  }
}

fn share_text(explained: Size, total: Size) -> Text {
  if explained < total { return "{explained} of these {total}" }
  if total == 2 { "both" } else { "all {total}" }
}

fn ties_text(ties: Size) -> Text {
  if ties == 0 { return "" }
  " {ties.with_noun("other part", "other parts")} could explain as many."
}

pub fn Case.title(self) -> Text { @suspect?.label() else "No shared fault found" }

// A title comes from the suspected part alone, and if that's a floor, it doesn't tell whose.
pub proof fn title_names_no_home(a: Case, b: Case) {
  require a.suspect == b.suspect
    or (a.suspect is some(:floor_of(_)) and b.suspect is some(:floor_of(_)))

  claim a.title() == b.title()
}
