import ../sample/log as sample
import ./chains
import ./helpers { doors, report }

fn from_first(log: [Report], search: Search = Search {}) -> Case {
  of_chain(chains.follow(log[0], log, search), search)
}

test "the suspect explains the most households, and not the most reports" {
  found = from_first([
    report("1406", 9, :damp_ceiling),
    report("1403", 1, :mold),
    report("1403", 2, :mold),
    report("1403", 3, :mold),
    report("104", 5, :slow_drain),
    report("303", 4, :slow_drain),
  ])
  expect doors(found.reports) == ["1403", "1403", "1403", "303", "104", "1406"]
  expect found.title() == "Drain stack B"
  expect found.finding().sentence()
    == "One fault here could explain reports from 3 of these 4 households."
}

test "one home's repeated reports point to no shared fault" {
  found = from_first([report("104", 1, :slow_drain), report("104", 2, :slow_drain)])
  expect found.reports.size == 2 and found.suspect is none
  expect found.finding().sentence() == "No other household's report is linked to this one."
}

test "a drain isn't blamed for broken locks" {
  log = [report("104", 1, :door), report("703", 2, :door)]
  found = from_first(log, search: Search { needs_fitting_symptom: false })
  expect found.finding().sentence()
    == "No single part of the building explains two of these households."
}

test "a cluster's links go from report to report, but not from one outbreak to the next" {
  log = [
    report("1401", 1, :damp_ceiling),
    report("1402", 2, :damp_ceiling),
    report("1405", 3, :damp_ceiling),
    report("1406", 50, :damp_ceiling),
    report("1401", 51, :damp_ceiling),
  ]
  links = of_cluster(clusters.rank(log, 10)[0]).links
  expect links.map(it => "{it.from.door}>{it.to.door}") == ["1401>1402", "1402>1405", "1406>1401"]
}

test "a part is suspected even if no link of the chain goes through it" {
  log = [report("301", 9, :heating), report("606", 1, :window_leak), report("806", 14, :mold)]
  found = from_first(log, search: Search { needs_fitting_symptom: false })
  expect found.links.all(it => it.part == Part.drain(:a))
  expect found.title() == "South wall, floors 6–10"
  expect found.finding().sentence()
    == "One fault here could explain reports from 2 of these 3 households."
}

test "only a chosen kind of part is suspected, and a tie goes to the roof that's linked first" {
  log = [report("1404", 1, :damp_ceiling), report("1405", 2, :damp_ceiling)]
  expect log[0].home.stack == log[1].home.stack
  expect from_first(log).title() == "Main roof"
  expect from_first(log, search: Search { routes: [:drain] }).suspect
    == Part.drain(log[0].home.stack)
}

test "a part of a kind that wasn't chosen isn't suspected, and isn't denied either" {
  log = [report("606", 1, :window_leak), report("806", 2, :mold)]
  found = from_first(log, search: Search { routes: [:drain], needs_fitting_symptom: false })
  expect found.title() == "No shared fault found"
  expect found.finding().sentence()
    == "No connection that was followed explains two of these households."
}

test "the finding says \"both\" or \"all\" only if every household is explained" {
  (explained, total, share) =
    each((2, 2, "both"), (2, 3, "2 of these 3"), (3, 3, "all 3"), (9, 10, "9 of these 10"))
  expect Finding.shared(explained, total, 0).sentence()
    == "One fault here could explain reports from {share} households."
}

test "a report counts only toward its cause, and can be on a chain with another suspect" {
  found = from_first([
    report("1001", 1, :damp_ceiling, cause: :part(:roof(:terrace))),
    report("1008", 2, :damp_ceiling),
    report("104", 3, :slow_drain),
    report("303", 4, :slow_drain),
  ])
  expect found.title() == "Drain stack B" and found.finding() == :shared(3, 4, 0)
}

test "a cluster's list is in order of date, and its finding is of all its households" {
  for cluster in clusters.rank(sample.all_reports(), each(3, 10, 60)) {
    case = of_cluster(cluster)
    expect case.reports == sample.all_reports().filter(it => case.reports.has(it))
    expect case.finding() == :shared(cluster.households, cluster.households, 0)
  }
}

test "no followed part explains more of a chain's households than its suspect" {
  search = Search {
    routes: each(Route.all, [:wall, :above]),
    needs_fitting_symptom: each(true, false),
    span: each(3, 10),
  }

  for picked in sample.all_reports() {
    case = of_chain(chains.first_links(picked, sample.all_reports(), search), search)
    explained = case.reports
      .flat_map(it => it.home.parts())
      .filter(it => search.routes.has(it.route()))
      .map(part => {
        Set.of(case.reports.filter(it => it.points_to(part)).map(it => it.home.door)).size
      })

    most = explained.max() else 0
    expect case.suspect.map(it => explained_by(it, case.reports))
      == if most >= 2 { some(most) } else { none }
  }
}
