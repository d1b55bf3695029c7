import ./chains
import ./helpers { doors, report }

fn from_first(log: [Report], search: Search = Search {}) -> Case {
  of_chain(chains.follow(log[0], log, search), search)
}

test "the suspect explains the most households, and not the most reports" {
  found = from_first([
    report("1406", 9, :damp_ceiling),
    report("1403", 1, :mold),
    report("1403", 2, :mold),
    report("1403", 3, :mold),
    report("104", 5, :slow_drain),
    report("303", 4, :slow_drain),
  ])
  expect doors(found.reports) == ["1403", "1403", "1403", "303", "104", "1406"]
  expect found.title() == "Drain stack B"
  expect found.finding() == "One fault here could explain reports from 3 of these 4 households."
}

test "one home's repeated reports point to no shared fault" {
  found = from_first([report("104", 1, :slow_drain), report("104", 2, :slow_drain)])
  expect found.reports.size == 2 and found.suspect is none
  expect found.finding() == "No other household's report is linked to this one."
}

test "a drain isn't blamed for broken locks" {
  log = [report("104", 1, :door), report("703", 2, :door)]
  found = from_first(log, search: Search { needs_fitting_symptom: false })
  expect found.finding() == "No single part of the building explains two of these households."
}

test "a cluster's links go from report to report, but not from one outbreak to the next" {
  log = [
    report("1401", 1, :damp_ceiling),
    report("1402", 2, :damp_ceiling),
    report("1405", 3, :damp_ceiling),
    report("1406", 50, :damp_ceiling),
    report("1401", 51, :damp_ceiling),
  ]
  links = of_cluster(clusters.rank(log, 10)[0]).links
  expect links.map(it => "{it.from.door}>{it.to.door}") == ["1401>1402", "1402>1405", "1406>1401"]
}
