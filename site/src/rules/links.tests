import ./helpers { home, report }
import ./layout { Wall }

const usual = Search {}

test "the apartment above is the one in the layout, and not the one that its door suggests" {
  search = Search { routes: [:above] }
  ceiling = report("703", 10, :damp_ceiling)
  expect search.shared_parts(ceiling, report("807", 9, :wet_floor))
    == [Part.floor_of(home("807").id)]
  expect not search.links(ceiling, report("803", 9, :wet_floor))
  expect not search.links(ceiling, report("903", 9, :wet_floor))
}

test "water doesn't climb from a wet floor to the ceiling upstairs" {
  search = Search { routes: [:above] }
  expect not search.links(report("703", 10, :wet_floor), report("807", 10, :damp_ceiling))
}

test "the span includes its last day, before and after" {
  picked = report("703", 100, :slow_drain)
  expect usual.links(picked, report("104", each(90, 100, 110), :sewage_smell))
  expect not usual.links(picked, report("104", each(89, 111), :sewage_smell))
}

test "corner homes share their end wall, but not across a movement joint" {
  picked = report("1101", 10, :mold)
  west = Part.wall(Wall { facing: :west, band: :upper })
  expect usual.shared_parts(picked, report("1306", 10, :window_leak)) == [west]
  expect not usual.links(picked, report("1005", 10, :mold))
}

test "the two roofs are separate" {
  search = Search { routes: [:roof] }
  picked = report("1001", 10, :damp_ceiling)
  expect search.links(picked, report("1008", 10, :mold))
  expect not search.links(picked, report("1401", 10, :mold))
}

test "a symptom that a drain can't cause is linked only on request" {
  (drain, lock) = (report("703", 10, :slow_drain), report("104", 10, :door))
  expect not usual.links(drain, lock)
  expect Search { needs_fitting_symptom: false }.shared_parts(drain, lock) == [Part.drain(:b)]
}

test "narrowing leaves out the picked report, then the distant ones, then the unconnected" {
  picked = report("703", 50, :slow_drain)
  log = [
    picked,
    report("104", 55, :slow_drain),
    report("101", 55, :slow_drain),
    report("104", 99, :slow_drain),
  ]
  expect usual.narrow(picked, log) == Narrowing { others: 3, in_span: 2, linked: 1 }
}

test "a report that's put down to a part links only through it, whether or not symptoms must fit" {
  search = Search { needs_fitting_symptom: each(true, false) }
  stain = report("1008", 10, :damp_ceiling, cause: :part(:roof(:terrace)))
  expect search.shared_parts(stain, report("1001", 10, :damp_ceiling)) == [Part.roof(:terrace)]
  expect not search.links(stain, report("104", 10, :slow_drain))
  expect search.links(Report { ..stain, cause: :not_known }, report("104", 10, :slow_drain))
}

test "a report that's set aside links to nothing, not even its own home's" {
  search = Search { needs_fitting_symptom: each(true, false) }
  hair = report("104", 10, :slow_drain, cause: :set_aside)
  expect not search.links(report("104", 11, :slow_drain), hair)
}
