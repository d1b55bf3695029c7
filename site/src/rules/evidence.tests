import ../sample/tower
import ./helpers { home, report }

const log: List<Report> = [
  report("104", 30, :slow_drain),
  report("703", 40, :slow_drain),
  report("703", 10, :slow_drain, fixed_on: 20),
]

expect compile([], none, log, [], tower.homes)
  == Evidence { entries: [], returns: [], households: 0, still_open: 0 }

expect [0, 25, 26, 27, 103].map(it => household_letters(it)) == ["A", "Z", "AA", "AB", "CZ"]
expect Set.of(List.filled_by(1000, at => household_letters(at))).size == 1000

test "a household keeps one number whether or not it agreed" {
  evidence = compile(log, none, log, [home(each("104", "703")).id], tower.homes)
  expect evidence.entries.map(it => "{it.day}: {it.household}") == ["30: 0", "40: 1", "10: 1"]
  expect evidence.households == 2
}

test "only a household that agreed has its details listed" {
  entries = compile(log, none, log, [home("104").id], tower.homes).entries
  shared = Details { door: "104", description: "Words from 104", report: log[0].id }
  expect entries.map(it => it.details) == [some(shared), none, none]
}

test "an entry names the part that its report was put down to, whether or not it's withheld" {
  made = [
    report("1001", 1, :damp_ceiling, cause: :part(:roof(:terrace))),
    report("1001", 2, :damp_ceiling),
    report("1001", 3, :damp_ceiling, cause: :part(:drain(:b))),
  ]
  entries = compile(made, none, made, each([], [home("1001").id]), tower.homes).entries
  expect entries.map(it => it.cause else "") == ["Terrace roof", "", "Drain stack B"]
}

// Door 506 is under 602.
test "a floor is named by its door only if that household and the report's own both agreed" {
  (named, unnamed) = ("Floor under door 602", "Floor between two apartments")
  (doors, above, below) = each(
    ("506 602", named, named),
    ("602", named, unnamed),
    ("506", unnamed, unnamed),
    ("104", unnamed, unnamed),
  )
  agreed = doors.split(' ').list().map(it => home(it).id)
  for (door, expected) in [("602", above), ("506", below)] {
    made = [report(door, 1, :damp_ceiling, cause: :part(:floor_of(home("602").id)))]
    expect compile(made, none, made, agreed, tower.homes).entries[0].cause == expected
  }
}

test "a floor's household is asked once, and in its own place if it has a listed report" {
  upstairs = each("602", "807", "902")
  made = [
    report("703", 1, :damp_ceiling, cause: :part(:floor_of(home("807").id))),
    report("506", 2, :damp_ceiling, cause: :part(:floor_of(home("602").id))),
    report("806", 3, :damp_ceiling, cause: :part(:floor_of(home("902").id))),
    report("703", 4, :damp_ceiling, cause: :part(:floor_of(home("807").id))),
    report(upstairs, 5, :wet_floor),
  ]
  doors = ["703", "506", "806", upstairs] + ["807", "602", "902"].filter(it => it != upstairs)
  expect homes_to_ask(made) == doors.map(it => home(it).id)
}

test "a return has its line even if the repair that failed isn't among the listed reports" {
  expect compile(log[..2], none, log, [], tower.homes).returns
      .map(it => "{it.entry.day} {it.entry.failed_fix else 0}")
    == ["40 20"]
}

test "a listed repair brings in its next report, but no reminder, and nothing further on" {
  whole = [
    report("703", 10, :mold, fixed_on: 20),
    report("703", 11, :mold, fixed_on: 21),
    report("703", 20, :mold),
    report("703", 700, :mold, fixed_on: 710),
    report("703", 701, :mold),
    report("703", 729, :mold),
  ]
  lines = compile(whole[..each(1, 2, 3)], none, whole, [], tower.homes).returns
  expect lines.map(it => "{it.entry.day} {it.entry.failed_fix else 0}") == ["700 21"]
}

test "a repair that's dated before its own report brings in no other repair's return" {
  whole = [
    report("703", 30, :mold, fixed_on: 3),
    report("703", 1, :mold, fixed_on: 2),
    report("703", 10, :mold),
  ]
  expect compile(whole[..1], none, whole, [], tower.homes).returns.is_empty()
}

// With so few homes, problems and days, reports often tie, overlap, or have a mistyped repair date.
type EarlyDay = Int where 0 <= it <= 7

data Drawn { is_upstairs: Bool, is_mold: Bool, day: EarlyDay, fixed_on: EarlyDay?, is_listed: Bool }

// The model's time grows with the cube of this size.
type DrawnLog = List<Drawn> where it.size <= 32

// The numbers run backward, so that the log's order is neither that of its days nor of its numbers.
fn log_of(drawn: [Drawn]) -> List<Report> {
  List.filled_by(drawn.size, at => {
    door = if drawn[at].is_upstairs { "703" } else { "104" }
    symptom: Symptom = if drawn[at].is_mold { :mold } else { :pests }
    made = report(door, drawn[at].day, symptom, fixed_on: drawn[at].fixed_on.map(day => Day(day)))
    Report { ..made, id: ReportId(drawn.size - at) }
  })
}

// This model works forward from each repair, where the code works back from each report.
fn next_after_repair(repaired: Report, whole: [Report]) -> ReportId? {
  fixed = try repaired.fixed_on
  if fixed < repaired.day { return none }
  again = whole.filter(it => it.home == repaired.home and it.symptom == repaired.symptom)
  again.filter(it => it.day > fixed).min_by(it => (it.day, Int(it.id)))?.id
}

fn expected_returns(listed: [Report], whole: [Report], agreed_door: Str) -> List<Return> {
  doors = Set.of(listed.map(it => it.home.door)).keys()
  whole.sorted_by(it => (it.day, Int(it.id))).filter_map(again => {
    repairs = whole.filter(it => next_after_repair(it, whole) == again.id)
    latest = try repairs.filter_map(it => it.fixed_on).max()
    if not listed.has(again) and not repairs.any(it => listed.has(it)) { return none }
    details = Details { door: again.home.door, description: again.description, report: again.id }
    entry = Entry {
      household: doors.find(again.home.door) else panic("its home has a listed report"),
      day: again.day,
      symptom: again.symptom,
      fixed_on: again.fixed_on,
      failed_fix: latest,
      details: if again.home.door == agreed_door { details } else { none },
    }

    Return { entry, is_listed: listed.has(again) }
  })
}

test "any list's returns agree with a plain model" (drawn: DrawnLog) {
  whole = log_of(drawn)
  listed = whole.filter(it => drawn[drawn.size - Int(it.id)].is_listed)
  expect compile(listed, none, whole, [home("104").id], tower.homes).returns
    == expected_returns(listed, whole, "104")
}

test "each report on a list that was never fixed is still open, once" (drawn: DrawnLog) {
  whole = log_of(drawn)
  listed = whole.filter(it => drawn[drawn.size - Int(it.id)].is_listed)
  brought_in = listed.filter_map(it => next_after_repair(it, whole))
  on_list = whole.filter(it => listed.has(it) or brought_in.has(it.id))
  expect compile(listed, none, whole, [], tower.homes).still_open
    == on_list.count(it => it.fixed_on is none)
}
