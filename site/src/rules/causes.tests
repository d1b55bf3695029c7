import random
import ../sample/log
import ../sample/tower
import ./cases
import ./evidence { Evidence }
import ./helpers { doors, home, report }
import ./returns { failed_fix }

test "a report can be put down to each part that its home touches and its symptom fits" {
  stain = report("703", 1, :damp_ceiling, cause: each(:not_known, :set_aside, :part(:drain(:b))))
  expect choices(stain) == [
    Cause.not_known,
    :set_aside,
    :part(:drain(:b)),
    :part(:floor_of(home("807").id)),
    :part(:floor_of(home("703").id)),
  ]
  expect choices(report("704", 1, :heating)) == [Cause.not_known, :set_aside]
}

test "a chain breaks at a report that's set aside, and one that's picked has no chain" {
  made = [
    report("104", 0, :slow_drain),
    report("303", 8, :slow_drain),
    report("503", 16, :slow_drain, cause: :set_aside),
    report("703", 24, :slow_drain),
  ]
  follows_chain = each(true, false)
  expect doors(chain(made[1], made, Search {}, follows_chain).map(it => it.report))
    == ["303", "104"]
  expect cases.of_chain(chain(made[2], made, Search {}, follows_chain), Search {}) == cases.Case {}
}

test "the next report takes the place of a return that's set aside, whose own repair has none" {
  made = [
    report("703", 10, :mold, fixed_on: 20),
    report("703", 30, :mold, fixed_on: 40),
    report("703", 50, :mold),
  ]
  (aside, repair) = each((1, 20), (0, 40))
  left = counted(apply(Map.of([made[aside]], it => (it.id, Cause.set_aside)), made))
  expect left.size == 2 and failed_fix(left[0], left) is none
  expect failed_fix(left[1], left) == repair
}

test "a report that was only reached through another is taken off with it" {
  made = [
    report("104", 0, :slow_drain),
    report("303", 8, :slow_drain, cause: :set_aside),
    report("503", 16, :slow_drain),
    report("703", 99, :slow_drain, cause: :set_aside),
  ]
  (follows_chain, expected) = each((true, made[1..3]), (false, made[1..2]))
  steps = chain(made[0], made, Search {}, follows_chain)
  expect taken_off_chain(steps, made[0], made, Search {}, follows_chain) == expected
}

test "an outbreak that's left too small is taken off its cluster whole" {
  made = [
    report("104", 0, :slow_drain),
    report("303", 1, :slow_drain),
    report("503", 2, :slow_drain),
    report("104", 50, :slow_drain),
    report("303", 51, :slow_drain, cause: :set_aside),
    report("503", 52, :slow_drain),
    report("703", 99, :slow_drain, cause: :set_aside),
  ]
  expect taken_off_cluster(clusters.rank(counted(made), 10)[0], made, 10) == made[3..6]
}

// The sample, with a random one of its choices for two reports in five.
fn with_random_causes(seed: Int) -> List<Report> {
  var rng = random.new(seed), recorded = Map<ReportId, Cause>()
  for each_report in log.all_reports() {
    offered = choices(each_report)
    if rng.chance(0.4) { recorded[each_report.id] = offered[rng.below(offered.size)] }
  }

  apply(recorded, log.all_reports())
}

fn ids(reports: [Report]) -> List<Int> { reports.map(it => Int(it.id)).sorted() }

fn as_logged(caused: Report) -> Report { log.all_reports()[log.position_of(caused.id)] }

// The model gives the rules only reports with no causes, and works out for itself what causes do.
fn plain(reports: [Report]) -> List<Report> { reports.map(as_logged) }

fn model_chain(
  picked: Report,
  whole: [Report],
  search: Search,
  follows_chain: Bool,
) -> List<Report> {
  if picked.cause is :set_aside { return [] }
  var found: List<Report> = [picked], at = 0
  while at < found.size and (follows_chain or at == 0) {
    from = copy found[at]
    for other in whole {
      shared = search.shared_parts(as_logged(from), as_logged(other))
      is_linked = shared.any(part => {
        [from.cause, other.cause].all(it => it is :not_known or it == Cause.part(part))
      })

      if is_linked and not found.has(other) { found.push(other) }
    }

    at += 1
  }

  found
}

// With nobody named, it's the list of the same reports with no causes, plus each one's part, and
// less the unlisted returns that were put down to a part other than its suspect.
fn model_list(listed: [Report], suspect: Part?, whole: [Report], left: [Report]) -> Evidence {
  var list = evidence.compile(plain(listed), none, left, [], tower.homes)
  for at, each_report in listed { list.entries[at].cause = part_found(each_report) }
  for at, again in reverse returns_of(plain(listed), none, left) {
    caused = whole[log.position_of(again.id)]
    list.returns[at].entry.cause = part_found(caused)
    if suspect is some(part) and not listed.has(caused) and not caused.allows(part) {
      _ = list.returns.remove(at)
      if caused.fixed_on is none { list.still_open -= 1 }
    }
  }

  list
}

fn part_found(caused: Report) -> Text? {
  if caused.cause is :part(part) { part.label() } else { none }
}

test "with random causes, chains, their lists and what's taken off agree with a plain model" {
  set_time_limit(120s)
  whole = with_random_causes(each(1, 2))
  (search, follows_chain) = each(
    (Search {}, true),
    (Search { span: 3, needs_fitting_symptom: false }, true),
    (Search { span: 30, routes: [:drain, :above], needs_fitting_symptom: false }, false),
  )
  left = plain(whole.filter(it => it.cause is not :set_aside))
  for picked in whole {
    steps = chain(picked, whole, search, follows_chain)
    case = cases.of_chain(steps, search)
    listed = case.reports
    expect ids(listed) == ids(model_chain(picked, whole, search, follows_chain))
    expect evidence.compile(listed, case.suspect, counted(whole), [], tower.homes)
      == model_list(listed, case.suspect, whole, left)

    // A cause never adds a report, so those listed and those taken off are the untrimmed chain.
    expect ids(listed + taken_off_chain(steps, picked, whole, search, follows_chain))
      == ids(model_chain(as_logged(picked), log.all_reports(), search, follows_chain))
  }
}

test "with random causes, clusters, their lists and what's taken off agree with a plain model" {
  set_time_limit(120s)
  (whole, span) = (with_random_causes(each(1, 2, 3)), each(3, 10, 60))
  ranked = clusters.rank(counted(whole), span)
  left = plain(whole.filter(it => it.cause is not :set_aside))
  untrimmed = clusters.rank(log.all_reports(), span)
  expect ranked.all(cluster => untrimmed.any(it => it.part == cluster.part))
  for before in untrimmed {
    open = whole.filter(it => it.cause is :not_known or it.cause == Cause.part(before.part))
    expected = clusters.rank(plain(open), span).filter(it => it.part == before.part)
    found = ranked.filter(it => it.part == before.part)
    expect found.map(it => it.outbreaks.map(ids)) == expected.map(it => it.outbreaks.map(ids))
    for cluster in found {
      list = model_list(cluster.reports(), cluster.part, whole, left)
      expect evidence.compile(cluster.reports(), cluster.part, counted(whole), [], tower.homes)
        == list
      expect cluster.returns == list.returns.size
      expect ids(cluster.reports() + taken_off_cluster(cluster, whole, span))
        == ids(before.reports())
    }
  }
}

// The model tries every part of the tower, and counts doors.
test "with or without causes, each chain's finding ends with how many other parts tie" {
  set_time_limit(120s)
  whole = if each(false, true) { with_random_causes(1) } else { log.all_reports() }
  search = each(
    Search {},
    Search { routes: [:wall, :above], span: 30 },
    Search { span: 3, needs_fitting_symptom: false },
  )
  parts = Set.of(tower.homes.flat_map(it => it.parts()))
    .keys()
    .filter(it => search.routes.has(it.route()))
  for picked in whole {
    case = cases.of_chain(chain(picked, whole, search, true), search)
    counts = parts.map(part => Set.of(doors(case.reports.filter(it => it.points_to(part)))).size)
    most = counts.max() else 0
    others = if most < 2 { 0 } else { counts.count(it => it == most) - 1 }
    expect case.finding().sentence().cut('.').1 == match others {
      0 => ""
      1 => " 1 other part could explain as many."
      else => " {others} other parts could explain as many."
    }
  }
}
