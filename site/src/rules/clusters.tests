import ../sample/log as sample
import ../sample/tower
import ./cases
import ./chains
import ./evidence
import ./helpers { doors, home, report }
import ./links { Search }
import ./reports { Day }

fn blocked(door_numbers: [Str], first_day: Day) -> List<Report> {
  List.filled_by(door_numbers.size, at => report(door_numbers[at], first_day + at, :slow_drain))
}

expect rank([], 10).is_empty()

test "a drain's outbreak takes three households, however many reports two of them make" {
  expect rank(blocked(["104", "104", "303", "303", "104"], 0), 10).is_empty()
  [cluster] = rank(blocked(["104", "104", "303", "503"], 0), 10) else panic("expected one")
  expect (cluster.part, cluster.households, cluster.reports().size) == (Part.drain(:b), 3, 4)
}

test "a floor's outbreak takes the two homes on either side of it" {
  log = [report("703", 3, :damp_ceiling), report("807", 1, :wet_floor)]
  expect rank(log, 10).map(it => it.part) == [Part.floor_of(home("807").id)]
}

test "a gap longer than the span starts another outbreak, in a log of any order" {
  log = blocked(["703", "303", "104"], 13) + blocked(["104", "303", "503"], 0)
  apart = rank(log, 10)[0]
  expect apart.outbreaks.map(it => doors(it).join(" ")) == ["104 303 503", "703 303 104"]
  expect apart.is_recurring() and apart.households == 4
  expect not rank(log, 11)[0].is_recurring()
}

test "recurring clusters come first, then those with more households, then more returns" {
  log = blocked(["101", "102", "301"], 50)
    + blocked(["103", "104", "303", "304"], 50)
    + blocked(["105", "106", "505"], 50)
    + [report("105", 1, :slow_drain, fixed_on: 2)]
    + blocked(["107", "108", "307"], 50)
    + blocked(["107", "108", "307"], 90)
  expect rank(log, 10).map(it => "{it.part.label()}: {it.households}, {it.returns}")
    == ["Drain stack D: 3, 0", "Drain stack B: 4, 0", "Drain stack C: 3, 1", "Drain stack A: 3, 0"]
}

test "a report that's put down to a floor leaves its drain's outbreak, and stays in the floor's" {
  floor = Part.floor_of(home("807").id)
  others = blocked(["104"], 0) + [report("807", 2, :wet_floor)]
  expect rank(others + [report("703", 3, :damp_ceiling)], 10).map(it => it.part)
    == [Part.drain(:b), floor]
  expect rank(others + [report("703", 3, :damp_ceiling, cause: :part(floor))], 10)
      .map(it => it.part)
    == [floor]
}

test "a return that's put down to another part doesn't raise a cluster's rank" {
  floor = Part.floor_of(home("807").id)
  (cause, first) = each((Cause.not_known, "Drain stack B"), (Cause.part(floor), "Drain stack A"))
  log = blocked(["101", "102", "301"], 50) + blocked(["104", "303"], 50) + [
    report("703", 52, :damp_ceiling, fixed_on: 60),
    report("703", 99, :damp_ceiling, cause: cause),
  ]
  expect rank(log, 10)[0].part.label() == first
}

// Chains are proved complete, and are found in quite another way than outbreaks are.
test "the outbreaks on drains and roofs are exactly the chains with enough households" {
  (route, least) = each((Route.drain, 3), (Route.roof, 2))
  search = Search { routes: [route], span: each(0, 3, 10, 30) }
  var expected = Set<List<Int>>()
  for picked in sample.all_reports() {
    steps = chains.follow(picked, sample.all_reports(), search)
    if Set.of(steps.map(it => it.report.home.door)).size >= least {
      expected.add(steps.map(it => Int(it.report.id)).sorted())
    }
  }

  ranked = rank(sample.all_reports(), search.span).filter(it => it.part.route() == route)
  outbreaks = ranked.flat_map(it => it.outbreaks)
  expect outbreaks.size == expected.size
  expect outbreaks.all(outbreak => expected.has(outbreak.map(it => Int(it.id))))
}

// A chain can turn a corner or go down several floors, so here it's given only one part's reports.
test "the outbreaks on each wall and floor are exactly its chains with enough households" {
  (route, least) = each((Route.wall, 3), (Route.above, 2))
  search = Search { routes: [route], span: each(0, 3, 10, 30, 60) }
  ranked = rank(sample.all_reports(), search.span)
  for part in Set.of(tower.homes.flat_map(it => it.parts()).filter(it => it.route() == route)) {
    about = sample.all_reports().filter(it => it.points_to(part))
    var expected = Set<List<Int>>()
    for picked in about {
      steps = chains.follow(picked, about, search)
      if Set.of(steps.map(it => it.report.home.door)).size >= least {
        expected.add(steps.map(it => Int(it.report.id)).sorted())
      }
    }

    outbreaks = ranked.filter(it => it.part == part).flat_map(it => it.outbreaks)
    expect outbreaks.map(outbreak => outbreak.map(it => Int(it.id))) == expected.keys()
  }
}

test "each cluster has as many returns as its evidence list" {
  for cluster in rank(sample.all_reports(), each(3, 10, 60)) {
    list = evidence.compile(
      cases.of_cluster(cluster).reports,
      cluster.part,
      sample.all_reports(),
      [],
      tower.homes,
    )
    expect cluster.returns == list.returns.size
  }
}
