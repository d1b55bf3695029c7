// Clusters: the parts of the building around which several households complain at once.
import ./layout { Part, Route }
import ./reports { Cause, Report, candidates, households }
import ./returns { returns_of }

// A run of reports about one part, from the oldest to the newest.
pub type Outbreak = List<Report>

pub data Cluster { part: Part, outbreaks: List<Outbreak>, households: Size, returns: Size }

// A stack or a wall can serve dozens of homes, of which two will often complain by chance.
pub table least_households(route: Route) -> Int {
  :drain or :wall => 3
  :roof or :above => 2
}

pub fn Cluster.reports(self) -> List<Report> {
  claim result.size == @outbreaks.sum(it => it.size)
  claim every report: Report { result.has(report) == @outbreaks.any(it => it.has(report)) }

  @outbreaks.flat_map(it => it)
}

pub fn Cluster.is_recurring(self) -> Bool { @outbreaks.size > 1 }

// Every part that has had an outbreak, with the strongest case first.
pub fn rank(log: [Report], span: Int) -> List<Cluster> {
  require span >= 0

  claim every at in 1..result.size { not outranks(result[at], result[at - 1]) }
  claim every cluster in result {
    cluster.returns == returns_of(cluster.reports(), cluster.part, log).size
  }

  claim every cluster in result { cluster.households == households(cluster.reports()).size }
  claim every cluster in result {
    not cluster.outbreaks.is_empty() and cluster.outbreaks == outbreaks_at(cluster.part, log, span)
  }

  // No part that has had an outbreak is left out, and none is ranked twice.
  claim every part: Part {
    outbreaks_at(part, log, span).is_empty() or result.any(it => it.part == part)
  }

  claim result.all_distinct(it => it.part)

  // No cluster has a report that's set aside, or put down to another part.
  claim every cluster in result {
    every report in cluster.reports() {
      report.cause is :not_known or report.cause == Cause.part(cluster.part)
    }
  }

  parts = candidates(log)
  prove every part: Part { outbreaks_at(part, log, span).is_empty() or parts.has(part) }
  var found = List<Cluster>()
  for at, part in parts {
    invariant found.all_distinct(it => it.part)
    invariant every cluster in found { parts[..at].has(cluster.part) }
    invariant every done in parts[..at] {
      outbreaks_at(done, log, span).is_empty() or found.any(it => it.part == done)
    }

    cluster = around(part, log, span)
    if not cluster.outbreaks.is_empty() { found.push(cluster) }
  }

  found.sorted_by(it => (not it.is_recurring(), -it.households, -it.returns))
}

spec fn outranks(a: Cluster, b: Cluster) -> Bool {
  if (a.outbreaks.size >= 2) != (b.outbreaks.size >= 2) { return a.outbreaks.size >= 2 }
  a.households > b.households or (a.households == b.households and a.returns > b.returns)
}

// The outbreaks at one part, of which there may be none.
pub fn around(part: Part, log: [Report], span: Int) -> Cluster {
  require span >= 0

  claim result.part == part and result.outbreaks == outbreaks_at(part, log, span)
  claim result.households == households(result.reports()).size
  claim result.returns == returns_of(result.reports(), part, log).size

  // One home's complaints, however many, are never passed off as an outbreak.
  claim every outbreak in result.outbreaks {
    any report in outbreak { report.home.id != outbreak[0].home.id }
  }

  outbreaks = outbreaks_at(part, log, span)
  reports = outbreaks.flat_map(it => it)
  Cluster {
    part,
    outbreaks,
    households: households(reports).size,
    returns: returns_of(reports, part, log).size,
  }
}

fn outbreaks_at(part: Part, log: [Report], span: Int) -> List<Outbreak> {
  require span >= 0

  claim every outbreak in result { is_whole_run(outbreak, part, log, span) }
  claim every outbreak in result { has_enough_households(outbreak, part) }
  claim are_apart(result, span)

  least = least_households(part.route())
  runs_about(part, log, span).filter(run => households(run).size >= least)
}

// Any run of reports about a part that has enough households is inside one of its outbreaks.
pub proof fn no_outbreak_is_missed(run: [Report], part: Part, log: [Report], span: Int) {
  require span >= 0 and is_run(run, part, log, span) and has_enough_households(run, part)

  claim any outbreak in outbreaks_at(part, log, span) {
    every report in run { outbreak.has(report) }
  }

  whole = runs_about(part, log, span).first_where(it => it.has(run[0])) else return
  more_reports_have_more_households(run, whole)
}

pub proof fn more_reports_have_more_households(fewer: [Report], more: [Report]) {
  require every report in fewer { more.has(report) }

  claim households(fewer).size <= households(more).size

  pigeonhole(households(fewer), id => id, households(more))
}

// The reports are all about this part, and each is within the span after the one before it.
spec fn is_run(run: [Report], part: Part, log: [Report], span: Int) -> Bool {
  is_unbroken(run, span) and every report in run { log.has(report) and report.points_to(part) }
}

// No other report could be added to it, and none is in it twice.
spec fn is_whole_run(run: [Report], part: Part, log: [Report], span: Int) -> Bool {
  is_run(run, part, log, span)
    and (if log.all_distinct(it => it.id) { run.all_distinct(it => it.id) })
    and every report in log {
      every member in run {
        if report.points_to(part) and -span <= report.day - member.day <= span { run.has(report) }
      }
    }
}

spec fn has_enough_households(run: [Report], part: Part) -> Bool {
  households(run).size >= if part is :drain(_) | :wall(_) { 3 } else { 2 }
}

spec fn is_unbroken(run: [Report], span: Int) -> Bool {
  run.size > 0 and every at in 1..run.size { 0 <= run[at].day - run[at - 1].day <= span }
}

// They're in order of date, with more than the span between any two.
spec fn are_apart(found: [Outbreak], span: Int) -> Bool {
  every later in 0..found.size {
    every earlier in 0..later {
      every a in found[earlier] {
        every b in found[later] { b.day - a.day > span }
      }
    }
  }
}

fn runs_about(part: Part, log: [Report], span: Int) -> List<Outbreak> {
  require span >= 0

  claim every run in result { is_whole_run(run, part, log, span) }
  claim every report in log {
    if report.points_to(part) {
      any run in result { run.has(report) }
    }
  }

  claim are_apart(result, span)

  about = log.filter(it => it.points_to(part)).sorted_by(it => it.day)
  prove if log.all_distinct(it => it.id) { about.all_distinct(it => it.id) }
  prove every report: Report {
    about.has(report) == (log.has(report) and report.points_to(part))
  }

  runs(about, span)
}

// Cuts reports that are in order of date wherever more than `span` days pass without one.
fn runs(reports: [Report], span: Int) -> List<Outbreak> {
  proved require span >= 0
  proved require every later in 0..reports.size {
    every earlier in 0..later { reports[earlier].day <= reports[later].day }
  }

  claim are_apart(result, span)
  claim every run in result {
    is_unbroken(run, span) and every report in run { reports.has(report) }
  }

  claim every report in reports {
    any run in result { run.has(report) }
  }

  claim if reports.all_distinct(it => it.id) {
    every run in result { run.all_distinct(it => it.id) }
  }

  var found = List<Outbreak>(), start = 0
  for end in 1..reports.size + 1 {
    // The run in hand is never empty, and by the end none is left over.
    invariant 0 <= start < end and (end > reports.size) == (start == reports.size)

    // Each finished run ends more than the span before all that's left.
    invariant every run in found {
      every report in run {
        every at in start..reports.size { reports[at].day - report.day > span }
      }
    }

    invariant every at in 0..start {
      any run in found { run.has(reports[at]) }
    }

    if end == reports.size or reports[end].day - reports[end - 1].day > span {
      found.push(reports[start..end])
      start = end
    }
  }

  found
}
