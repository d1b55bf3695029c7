import ../sample/log as sample
import ./helpers { report }

// All but 101 drain into stack B.
const log: List<Report> = [
  report("303", 28, :slow_drain),
  report("104", 10, :slow_drain),
  report("101", 20, :slow_drain),
  report("503", 39, :slow_drain),
  report("703", 19, :slow_drain),
]

fn outline(steps: [Step]) -> Text {
  steps.map(it => "{steps[it.from].report.home.door}>{it.report.home.door}").join(" ")
}

test "a chain goes on from link to link, and stops at a gap longer than the span" {
  expect outline(follow(log[1], log, Search {})) == "104>104 104>703 703>303"
  expect outline(follow(log[1], log, Search { span: 11 })) == "104>104 104>703 703>303 303>503"
}

test "a chain runs back in time as well as forward" {
  expect outline(follow(log[0], log, Search {})) == "303>303 303>703 703>104"
}

test "the first links are only those to the picked report" {
  expect outline(first_links(log[1], log, Search {})) == "104>104 104>703"
}

test "with no routes, or no other reports, the picked one stands alone" {
  expect outline(follow(log[1], log, Search { routes: [] })) == "104>104"
  expect outline(follow(log[1], [], Search {})) == "104>104"
}

test "the count along the chain is of the reports that aren't linked straight to the picked one" {
  search = Search { span: each(0, 10) }
  for picked in sample.all_reports() {
    steps = follow(picked, sample.all_reports(), search)
    further = steps[1..].count(it => not search.links(picked, it.report))
    expect steps.size - 1 - search.narrow(picked, sample.all_reports()).linked == further
  }
}
