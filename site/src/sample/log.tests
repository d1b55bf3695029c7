import ../helpers { agreeing }
import ../rules/cases
import ../rules/chains
import ../rules/clusters
import ../rules/evidence
import ../rules/layout { Home, Part, Route }
import ../rules/links { Search }

test "the log has 417 reports, each found by its number" {
  expect all.size == 417
  expect all.all(it => report(it.id) == it)
}

// Each report carries a copy of its home, and the rules go by that.
test "every report has its home as the tower records it" {
  expect all.all(it => it.home == tower.home(it.home.id))
}

test "no description has a digit, so none can give away a neighbor's door" {
  expect all.all(it => not it.description.bytes.any(byte => byte.is_digit()))
}

// Chains are proved complete, and are found in quite another way than outbreaks are.
test "the outbreaks on drains and roofs are exactly the chains with enough households" {
  (route, least) = each((Route.drain, 3), (Route.roof, 2))
  search = Search { routes: [route], span: each(0, 3, 10, 30) }
  var expected = Set<List<Int>>()
  for picked in all {
    steps = chains.follow(picked, all, search)
    if Set.of(steps.map(it => it.report.home.door)).size >= least {
      expected.add(steps.map(it => Int(it.report.id)).sorted())
    }
  }

  ranked = clusters.rank(all, search.span).filter(it => it.part.route() == route)
  outbreaks = ranked.flat_map(it => it.outbreaks)
  expect outbreaks.size == expected.size
  expect outbreaks.all(outbreak => expected.has(outbreak.map(it => Int(it.id))))
}

// A chain can turn a corner or go down several floors, so here it's given only one part's reports.
test "the outbreaks on each wall and floor are exactly its chains with enough households" {
  (route, least) = each((Route.wall, 3), (Route.above, 2))
  search = Search { routes: [route], span: each(0, 3, 10, 30, 60) }
  ranked = clusters.rank(all, search.span)
  for part in Set.of(tower.homes.flat_map(it => it.parts()).filter(it => it.route() == route)) {
    about = all.filter(it => it.points_to(part))
    var expected = Set<List<Int>>()
    for picked in about {
      steps = chains.follow(picked, about, search)
      if Set.of(steps.map(it => it.report.home.door)).size >= least {
        expected.add(steps.map(it => Int(it.report.id)).sorted())
      }
    }

    outbreaks = ranked.filter(it => it.part == part).flat_map(it => it.outbreaks)
    expect outbreaks.map(outbreak => outbreak.map(it => Int(it.id))) == expected.keys()
  }
}

test "a cluster's list is in order of date, and its finding is of all its households" {
  for cluster in clusters.rank(all, each(3, 10, 60)) {
    case = cases.of_cluster(cluster)
    expect case.reports == all.filter(it => case.reports.has(it))
    expect case.finding() == :shared(cluster.households, cluster.households, 0)
  }
}

test "each cluster has as many returns as its evidence list" {
  for cluster in clusters.rank(all, each(3, 10, 60)) {
    listed = evidence.compile(cases.of_cluster(cluster).reports, cluster.part, all, [], tower.homes)
    expect cluster.returns == listed.returns.size
  }
}

test "the count along the chain is of the reports that aren't linked straight to the picked one" {
  search = Search { span: each(0, 10) }
  for picked in all {
    steps = chains.follow(picked, all, search)
    further = steps[1..].count(it => not search.links(picked, it.report))
    expect steps.size - 1 - search.narrow(picked, all).linked == further
  }
}

test "no followed part explains more of a chain's households than its suspect" {
  search = Search {
    routes: each(Route.all, [:wall, :above]),
    needs_fitting_symptom: each(true, false),
    span: each(3, 10),
  }

  for picked in all {
    case = cases.of_chain(chains.first_links(picked, all, search), search)
    explained = case.reports
      .flat_map(it => it.home.parts())
      .filter(it => search.routes.has(it.route()))
      .map(part => {
        Set.of(case.reports.filter(it => it.points_to(part)).map(it => it.home.door)).size
      })

    most = explained.max() else 0
    expect case.suspect.map(it => cases.explained_by(it, case.reports))
      == if most >= 2 { some(most) } else { none }
  }
}

fn respelled_home(home: Home, hides: Bool) -> Home {
  if hides and not agreeing.has(home.id) {
    Home { ..home, door: "{1000 - Int(home.id)}" }
  } else {
    home
  }
}

// The numbers are spread out, so that a withheld one can change and still keep its place.
fn respelled(whole: [Report], hides: Bool) -> List<Report> {
  whole.map(it => {
    if not hides or agreeing.has(it.home.id) {
      return Report { ..it, id: ReportId(2 * Int(it.id)) }
    }

    home = respelled_home(it.home, hides)
    Report { ..it, id: ReportId(2 * Int(it.id) + 1), home, description: "Other words" }
  })
}

// All that the sheet is given, for every cluster and for the chain from every report.
fn sheets(
  logged: [Report],
  search: Search,
  hides: Bool,
) -> List<(Text, cases.Finding, evidence.Evidence)> {
  (whole, building) = (respelled(logged, hides), tower.homes.map(it => respelled_home(it, hides)))
  found = whole.map(it => cases.of_chain(chains.follow(it, whole, search), search))
    + clusters.rank(whole, search.span).map(cases.of_cluster)
  found.map(
    it => (
      it.title(),
      it.finding(),
      evidence.compile(it.reports, it.suspect, whole, agreeing, building),
    )
  )
}

fn expect_no_sheet_changes(logged: [Report], search: Search) {
  (plain, hidden) = (sheets(logged, search, false), sheets(logged, search, true))
  expect plain.size == hidden.size
  for at, sheet in plain { expect sheet == hidden[at] }
}

test "no sheet changes when the withheld doors, words and report numbers do" {
  set_time_limit(120s)
  search = each(Search {}, Search { span: 30 }, Search { span: 3, needs_fitting_symptom: false })
  expect_no_sheet_changes(all, search)
}

test "even with every report that can be put down to its own floor, or to the one above" {
  set_time_limit(120s)
  is_own = each(true, false)
  caused = all.map(it => {
    floor = Part.floor_of(if is_own { it.home.id } else { it.home.above else it.home.id })
    if it.fits(floor) { Report { ..it, cause: :part(floor) } } else { it }
  })

  expect_no_sheet_changes(caused, Search {})
}
