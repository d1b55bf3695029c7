// A case is a set of related reports that the council could put to the landlord.
import ./chains { Step }
import ./clusters { Cluster }
import ./layout { Home, Part, Route }
import ./links { Search }
import ./reports { Report, households }

pub data Link { from: Home, to: Home, part: Part }

pub data Case {
  // These are in order of date.
  reports: List<Report> = [],
  links: List<Link> = [],
  // The part that's put to the landlord as the likely cause.
  suspect: Part? = none,
}

pub fn of_chain(steps: [Step], search: Search) -> Case {
  claim is_permutation(result.reports, steps.map(it => it.report))
  claim every at in 1..result.reports.size { result.reports[at - 1].day <= result.reports[at].day }
  claim is_right_suspect(result.suspect, result.reports, search.routes)

  // Nothing is lit between two homes unless they share it.
  claim every link in result.links { link.from.touches(link.part) and link.to.touches(link.part) }

  reports = steps.map(it => it.report).sorted_by(it => (it.day, Int(it.id)))
  links = steps[1..].flat_map(step => {
    from = steps[step.from].report
    search.shared_parts(from, step.report)
      .map(part => Link { from: from.home, to: step.report.home, part })
  })

  Case { reports, links, suspect: likeliest(reports, search.routes, links.map(it => it.part)) }
}

// Of all parts of the chosen kinds, it explains the most households, and at least two.
spec fn is_right_suspect(suspect: Part?, reports: [Report], routes: [Route]) -> Bool {
  most = match suspect {
    some(part) if not routes.has(part.route()) or explained_by(part, reports) < 2 => return false
    some(part) => explained_by(part, reports)
    none => 1
  }

  every other: Part {
    not routes.has(other.route()) or explained_by(other, reports) <= most
  }
}

// Two reports can point to a part that none of the chain's links goes through, so every part of
// their homes is tried. A tie goes to the first of `preferred`.
fn likeliest(reports: [Report], routes: [Route], preferred: [Part]) -> Part? {
  claim is_right_suspect(result, reports, routes)

  parts = Set.of(preferred + reports.flat_map(it => it.home.parts())).keys()
  prove every report in reports {
    every part: Part {
      if report.points_to(part) { parts.has(part) }
    }
  }

  prove every part: Part {
    if explained_by(part, reports) > 0 { parts.has(part) }
  }

  var suspect: Part? = none, most = 1
  for at, part in parts {
    invariant match suspect {
      some(best) => routes.has(best.route()) and most == explained_by(best, reports) and most >= 2
      none => most == 1
    }

    invariant every other in parts[..at] {
      not routes.has(other.route()) or explained_by(other, reports) <= most
    }

    if not routes.has(part.route()) { continue }
    explained = explained_by(part, reports)
    if explained > most {
      suspect = part
      most = explained
    }
  }

  suspect
}

pub fn of_cluster(cluster: Cluster) -> Case {
  var links = List<Link>()
  for outbreak in cluster.outbreaks {
    for at in 1..outbreak.size {
      links.push(Link { from: outbreak[at - 1].home, to: outbreak[at].home, part: cluster.part })
    }
  }

  Case { reports: cluster.reports(), links, suspect: cluster.part }
}

// How many households made a report that a fault in this part could explain.
pub fn explained_by(part: Part, reports: [Report]) -> Size {
  claim (result > 0) == reports.any(it => it.points_to(part))

  // One home's reports never make a part look shared, and two homes' always do.
  claim (result >= 2) == any a in reports {
    any b in reports {
      a.points_to(part) and b.points_to(part) and a.home.id != b.home.id
    }
  }

  households(reports.filter(it => it.points_to(part))).size
}

pub fn Case.household_count(self) -> Size { households(@reports).size }

// This is printed, so it names no door.
pub fn Case.finding(self) -> Text {
  total = @household_count()
  if total < 2 { return "No other household's report is linked to this one." }
  part = @suspect else return "No single part of the building explains two of these households."
  explained = explained_by(part, @reports)
  share = if explained < total {
    "{explained} of these {total}"
  } else if total == 2 {
    "both"
  } else {
    "all {total}"
  }

  "One fault here could explain reports from {share} households."
}

pub fn Case.title(self) -> Text { @suspect?.label() else "No shared fault found" }
