import ./helpers { home, report }

const log: List<Report> = [
  report("104", 30, :slow_drain),
  report("703", 40, :slow_drain),
  report("703", 10, :slow_drain, fixed_on: 20),
]

expect compile([], log, []) == Evidence { entries: [], households: 0 }
expect [0, 25, 26, 27, 103].map(it => household_letters(it)) == ["A", "Z", "AA", "AB", "CZ"]

test "a household keeps one number whether or not it agreed" {
  evidence = compile(log, log, [home(each("104", "703")).id])
  expect evidence.entries.map(it => "{it.day}: {it.household}") == ["30: 0", "40: 1", "10: 1"]
  expect evidence.households == 2
}

test "only a household that agreed has its details listed" {
  entries = compile(log, log, [home("104").id]).entries
  shared = Details { door: "104", description: "Words from 104", report: log[0].id }
  expect entries.map(it => it.details) == [some(shared), none, none]
}

test "a return is listed even if the repair that failed isn't among the chosen reports" {
  expect compile(log[..2], log, []).returns().map(it => "{it.day} {it.failed_fix else 0}")
    == ["40 20"]
}
