// A case is a set of related reports that the council could put to the landlord.
import ./chains { Step }
import ./clusters { Cluster }
import ./layout { Home, Part }
import ./links { Search }
import ./reports { Report, households }

pub data Link { from: Home, to: Home, part: Part }

pub data Case {
  // These are in order of date.
  reports: List<Report> = [],
  links: List<Link> = [],
  // The one part whose fault would explain the most households, if any would explain two.
  suspect: Part? = none,
}

pub fn of_chain(steps: [Step], search: Search) -> Case {
  reports = steps.map(it => it.report).sorted_by(it => (it.day, Int(it.id)))
  links = steps[1..].flat_map(step => {
    from = steps[step.from].report
    search.shared_parts(from, step.report)
      .map(part => Link { from: from.home, to: step.report.home, part })
  })

  suspects = links.map(it => it.part).filter(part => explained_by(part, reports) >= 2)
  Case { reports, links, suspect: suspects.min_by(part => -explained_by(part, reports)) }
}

pub fn of_cluster(cluster: Cluster) -> Case {
  var links = List<Link>()
  for outbreak in cluster.outbreaks {
    for at in 1..outbreak.size {
      links.push(Link { from: outbreak[at - 1].home, to: outbreak[at].home, part: cluster.part })
    }
  }

  Case { reports: cluster.reports(), links, suspect: cluster.part }
}

// How many households made a report that a fault in this part could explain.
pub fn explained_by(part: Part, reports: [Report]) -> Size {
  households(reports.filter(it => it.points_to(part))).size
}

pub fn Case.household_count(self) -> Size { households(@reports).size }

// This is printed, so it names no door.
pub fn Case.finding(self) -> Text {
  total = @household_count()
  if total < 2 { return "No other household's report is linked to this one." }
  part = @suspect else return "No single part of the building explains two of these households."
  explained = explained_by(part, @reports)
  share = if explained < total {
    "{explained} of these {total}"
  } else if total == 2 {
    "both"
  } else {
    "all {total}"
  }

  "One fault here could explain reports from {share} households."
}

pub fn Case.title(self) -> Text { @suspect?.label() else "No shared fault found" }
