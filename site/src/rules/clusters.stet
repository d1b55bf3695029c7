// Clusters: the parts of the building around which several households complain at once.
import ./layout { Part, Route }
import ./reports { Report, households }
import ./returns { returns_of }

// A run of reports about one part, from the oldest to the newest.
pub type Outbreak = List<Report>

pub data Cluster { part: Part, outbreaks: List<Outbreak>, households: Size, returns: Size }

// A stack or a wall can serve dozens of homes, of which two will often complain by chance.
pub table least_households(route: Route) -> Int {
  :drain or :wall => 3
  :roof or :above => 2
}

pub fn Cluster.reports(self) -> List<Report> { @outbreaks.flat_map(it => it) }

pub fn Cluster.is_recurring(self) -> Bool { @outbreaks.size > 1 }

// Every part that has had an outbreak, with the strongest case first.
pub fn rank(log: [Report], span: Int) -> List<Cluster> {
  claim every at in 1..result.size { not outranks(result[at], result[at - 1]) }
  claim every cluster in result { cluster.returns == returns_of(cluster.reports(), log).size }

  var found = List<Cluster>()
  for part in Set.of(log.flat_map(it => it.home.parts())) {
    cluster = around(part, log, span)
    if not cluster.outbreaks.is_empty() { found.push(cluster) }
  }

  found.sorted_by(it => (not it.is_recurring(), -it.households, -it.returns))
}

spec fn outranks(a: Cluster, b: Cluster) -> Bool {
  if (a.outbreaks.size >= 2) != (b.outbreaks.size >= 2) { return a.outbreaks.size >= 2 }
  a.households > b.households or (a.households == b.households and a.returns > b.returns)
}

fn around(part: Part, log: [Report], span: Int) -> Cluster {
  claim result.households == households(result.reports()).size

  // One home's complaints, however many, are never passed off as an outbreak.
  claim every outbreak in result.outbreaks {
    any report in outbreak { report.home.id != outbreak[0].home.id }
  }

  suspects = log.filter(it => it.points_to(part)).sorted_by(it => it.day)
  least = least_households(part.route())
  outbreaks = runs(suspects, span).filter(run => households(run).size >= least)
  reports = outbreaks.flat_map(it => it)
  Cluster {
    part,
    outbreaks,
    households: households(reports).size,
    returns: returns_of(reports, log).size,
  }
}

// Cuts reports that are in order of date wherever more than `span` days pass without one.
fn runs(reports: [Report], span: Int) -> List<Outbreak> {
  var found = List<Outbreak>(), start = 0
  for end in 1..=reports.size {
    if end == reports.size or reports[end].day - reports[end - 1].day > span {
      found.push(reports[start..end])
      start = end
    }
  }

  found
}
