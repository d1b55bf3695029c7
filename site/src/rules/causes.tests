import ./cases
import ./helpers { doors, home, report }
import ./returns { failed_fix }

test "a report can be put down to each part that its home touches and its symptom fits" {
  stain = report("703", 1, :damp_ceiling, cause: each(:not_known, :set_aside, :part(:drain(:b))))
  expect choices(stain) == [
    Cause.not_known,
    :set_aside,
    :part(:drain(:b)),
    :part(:floor_of(home("807").id)),
    :part(:floor_of(home("703").id)),
  ]
  expect choices(report("704", 1, :heating)) == [Cause.not_known, :set_aside]
}

test "a chain breaks at a report that's set aside, and one that's picked has no chain" {
  log = [
    report("104", 0, :slow_drain),
    report("303", 8, :slow_drain),
    report("503", 16, :slow_drain, cause: :set_aside),
    report("703", 24, :slow_drain),
  ]
  follows_chain = each(true, false)
  expect doors(chain(log[1], log, Search {}, follows_chain).map(it => it.report)) == ["303", "104"]
  expect cases.of_chain(chain(log[2], log, Search {}, follows_chain), Search {}) == cases.Case {}
}

test "the next report takes the place of a return that's set aside, whose own repair has none" {
  log = [
    report("703", 10, :mold, fixed_on: 20),
    report("703", 30, :mold, fixed_on: 40),
    report("703", 50, :mold),
  ]
  (aside, repair) = each((1, 20), (0, 40))
  left = counted(apply(Map.of([log[aside]], it => (it.id, Cause.set_aside)), log))
  expect left.size == 2 and failed_fix(left[0], left) is none
  expect failed_fix(left[1], left) == repair
}

test "a report that was only reached through another is taken off with it" {
  log = [
    report("104", 0, :slow_drain),
    report("303", 8, :slow_drain, cause: :set_aside),
    report("503", 16, :slow_drain),
    report("703", 99, :slow_drain, cause: :set_aside),
  ]
  (follows_chain, expected) = each((true, log[1..3]), (false, log[1..2]))
  steps = chain(log[0], log, Search {}, follows_chain)
  expect taken_off_chain(steps, log[0], log, Search {}, follows_chain) == expected
}

test "an outbreak that's left too small is taken off its cluster whole" {
  log = [
    report("104", 0, :slow_drain),
    report("303", 1, :slow_drain),
    report("503", 2, :slow_drain),
    report("104", 50, :slow_drain),
    report("303", 51, :slow_drain, cause: :set_aside),
    report("503", 52, :slow_drain),
    report("703", 99, :slow_drain, cause: :set_aside),
  ]
  expect taken_off_cluster(clusters.rank(counted(log), 10)[0], log, 10) == log[3..6]
}
