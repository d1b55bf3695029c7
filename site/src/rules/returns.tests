import ./helpers { home, report }
import ./reports { ReportId }

test "a fault returns only after the day on which it was marked fixed" {
  log = [report("703", 10, :mold, fixed_on: 20)]
  expect failed_fix(report("703", 21, :mold), log) == 20
  expect failed_fix(report("703", each(5, 15, 20), :mold), log) is none
}

test "another home's repair, another fault's, or an open report isn't a failed fix" {
  log = [
    report("704", 10, :mold, fixed_on: 20),
    report("703", 10, :pests, fixed_on: 20),
    report("703", 10, :mold),
  ]
  expect failed_fix(report("703", 30, :mold), log) is none
}

test "the latest repair before the report is named, whatever the log's order" {
  log = [
    report("703", 30, :mold, fixed_on: 40),
    report("703", 10, :mold, fixed_on: 20),
    report("703", 50, :mold, fixed_on: 60),
  ]
  expect log.map(it => failed_fix(it, log)) == [some(20), none, some(40)]
}

test "a report with a mistyped repair date isn't a return of itself" {
  mistyped = report("703", 30, :mold, fixed_on: 3)
  expect failed_fix(mistyped, [mistyped]) is none
}

test "one failed repair is one return, however often it's chased" {
  first = report("703", 30, :mold)
  same_day = Report { ..first, id: ReportId(Int(first.id) + 1) }
  log = [report("703", 10, :mold, fixed_on: 20), same_day, first, report("703", 33, :mold)]
  expect log.map(it => failed_fix(it, log)) == [none, none, some(20), none]
}

test "no later report takes the place of an unlisted return that was put down to another part" {
  log = [
    report("703", 10, :damp_ceiling, fixed_on: 20),
    report("703", 30, :damp_ceiling, cause: :part(:floor_of(home("807").id))),
    report("703", 40, :damp_ceiling, cause: :part(:drain(:b))),
  ]
  expect returns_of(log[..1], Part.drain(:b), log).is_empty()
  expect returns_of(log[..2], Part.drain(:b), log) == [log[1]]
  expect returns_of(log[..1], Part.floor_of(home("807").id), log) == [log[1]]
  expect returns_of(log[..1], none, log) == [log[1]]
}
