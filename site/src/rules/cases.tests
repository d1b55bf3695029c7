import ./chains
import ./helpers { doors, report }

fn from_first(log: [Report], search: Search = Search {}) -> Case {
  of_chain(chains.follow(log[0], log, search), search)
}

test "the suspect explains the most households, and not the most reports" {
  found = from_first([
    report("1406", 9, :damp_ceiling),
    report("1403", 1, :mold),
    report("1403", 2, :mold),
    report("1403", 3, :mold),
    report("104", 5, :slow_drain),
    report("303", 4, :slow_drain),
  ])
  expect doors(found.reports) == ["1403", "1403", "1403", "303", "104", "1406"]
  expect found.title() == "Drain stack B"
  expect found.finding() == "One fault here could explain reports from 3 of these 4 households."
}

test "one home's repeated reports point to no shared fault" {
  found = from_first([report("104", 1, :slow_drain), report("104", 2, :slow_drain)])
  expect found.reports.size == 2 and found.suspect is none
  expect found.finding() == "No other household's report is linked to this one."
}

test "a drain isn't blamed for broken locks" {
  log = [report("104", 1, :door), report("703", 2, :door)]
  found = from_first(log, search: Search { needs_fitting_symptom: false })
  expect found.finding() == "No single part of the building explains two of these households."
}
