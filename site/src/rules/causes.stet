// The causes that the council has recorded, and what they take off a chain or a cluster.
import ./chains { Step }
import ./clusters { Cluster }
import ./layout { Part }
import ./links { Search }
import ./reports { Cause, Report, ReportId }
import ./returns { returns_of }

// A report's own cause doesn't narrow these, or it could never be changed to another part.
pub fn choices(report: Report) -> List<Cause> {
  claim every cause: Cause {
    result.has(cause) == match cause {
      :not_known | :set_aside => true
      :part(part) => report.home.touches(part) and report.fits(part)
    }
  }

  var found: List<Cause> = [:not_known, :set_aside]
  for part in report.home.parts() {
    if report.fits(part) { found.push(:part(part)) }
  }

  found
}

// The log with these causes, and no others.
pub fn apply(recorded: Map<ReportId, Cause>, log: [Report]) -> List<Report> {
  claim result.size == log.size
  claim every at, report in result {
    report == Report { ..log[at], cause: recorded.get(log[at].id) else :not_known }
  }

  log.map(it => Report { ..it, cause: recorded.get(it.id) else :not_known })
}

// The log from which chains, clusters, returns and lists are made.
pub fn counted(log: [Report]) -> List<Report> {
  claim result == log.filter(it => it.cause is :not_known | :part(_))

  log.filter(it => it.cause is not :set_aside)
}

pub proof fn no_causes_change_nothing(log: [Report]) {
  require log.all(it => it.cause is :not_known)

  claim counted(apply(Map(), log)) == log
}

// The chain that's shown for the picked report.
pub fn chain(picked: Report, log: [Report], search: Search, follows_chain: Bool) -> List<Step> {
  claim result.is_empty() == (picked.cause is :set_aside)
  claim if picked.cause is not :set_aside {
    if follows_chain {
      result == chains.follow(picked, counted(log), search)
    } else {
      result == chains.first_links(picked, counted(log), search)
    }
  }

  claim every step in result { step.report.cause is not :set_aside }

  if picked.cause is :set_aside { return [] }
  if follows_chain {
    chains.follow(picked, counted(log), search)
  } else {
    chains.first_links(picked, counted(log), search)
  }
}

pub proof fn no_return_is_set_aside(listed: [Report], suspect: Part?, log: [Report]) {
  claim every report in returns_of(listed, suspect, counted(log)) { report.cause is not :set_aside }
}

// The reports that would be in this chain if no causes were recorded, and aren't in `steps`.
pub fn taken_off_chain(
  steps: [Step],
  picked: Report,
  log: [Report],
  search: Search,
  follows_chain: Bool,
) -> List<Report> {
  spec untrimmed = chain(uncaused(picked), log.map(uncaused), search, follows_chain)
  claim result == log.filter(report => {
    untrimmed.any(it => it.report.id == report.id)
      and not steps.any(it => it.report.id == report.id)
  })

  before = chain(uncaused(picked), log.map(uncaused), search, follows_chain)
  missing(before.map(it => it.report), steps.map(it => it.report), log)
}

pub fn taken_off_cluster(cluster: Cluster, log: [Report], span: Int) -> List<Report> {
  require span >= 0

  spec untrimmed = clusters.around(cluster.part, log.map(uncaused), span).reports()
  claim result == log.filter(report => {
    untrimmed.any(it => it.id == report.id) and not cluster.reports().any(it => it.id == report.id)
  })

  missing(clusters.around(cluster.part, log.map(uncaused), span).reports(), cluster.reports(), log)
}

fn uncaused(report: Report) -> Report {
  claim result.cause is :not_known and Report { ..result, cause: report.cause } == report

  Report { ..report, cause: :not_known }
}

// They're taken from the log, so that they have their causes.
fn missing(before: [Report], now: [Report], log: [Report]) -> List<Report> {
  log.filter(
    report => before.any(it => it.id == report.id) and not now.any(it => it.id == report.id)
  )
}
