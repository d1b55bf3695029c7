// That the sheet gives away nothing of a household that hasn't agreed, on screen or on paper. How
// the ticks are kept is in consent.tests, and the boxes and warnings are in printing.tests.
import random
import test_tabs { BrowserTab, css, role, wait }
import ../helpers {
  agreeing, open_with_ticks, return_lines, sheet_text, store_causes, tick, ticked_doors, totals,
  untick,
}
import ../rules/cases
import ../rules/causes
import ../rules/chains
import ../rules/clusters
import ../rules/evidence
import ../rules/layout { Home, Part }
import ../rules/links { Search }
import ../rules/reports { Report, ReportId }
import ../rules/returns { returns_of }
import ../sample/log
import ../sample/tower

fn respelled_home(home: Home, hides: Bool) -> Home {
  if hides and not agreeing.has(home.id) {
    Home { ..home, door: "{1000 - Int(home.id)}" }
  } else {
    home
  }
}

// The numbers are spread out, so that a withheld one can change and still keep its place.
fn respelled(whole: [Report], hides: Bool) -> List<Report> {
  whole.map(it => {
    if not hides or agreeing.has(it.home.id) {
      return Report { ..it, id: ReportId(2 * Int(it.id)) }
    }

    home = respelled_home(it.home, hides)
    Report { ..it, id: ReportId(2 * Int(it.id) + 1), home, description: "Other words" }
  })
}

// All that the sheet is given, for every cluster and for the chain from every report.
fn sheets(
  logged: [Report],
  search: Search,
  hides: Bool,
) -> List<(Text, cases.Finding, evidence.Evidence)> {
  (whole, building) = (respelled(logged, hides), tower.homes.map(it => respelled_home(it, hides)))
  found = whole.map(it => cases.of_chain(chains.follow(it, whole, search), search))
    + clusters.rank(whole, search.span).map(cases.of_cluster)
  found.map(
    it => (
      it.title(),
      it.finding(),
      evidence.compile(it.reports, it.suspect, whole, agreeing, building),
    )
  )
}

fn expect_no_sheet_changes(logged: [Report], search: Search) {
  (plain, hidden) = (sheets(logged, search, false), sheets(logged, search, true))
  expect plain.size == hidden.size
  for at, sheet in plain { expect sheet == hidden[at] }
}

test "no sheet changes when the withheld doors, words and report numbers do" {
  set_time_limit(120s)
  search = each(Search {}, Search { span: 30 }, Search { span: 3, needs_fitting_symptom: false })
  expect_no_sheet_changes(log.all_reports(), search)
}

test "no sheet changes with the withheld doors, even when floors are the reports' causes" {
  set_time_limit(120s)
  is_own = each(true, false)
  caused = log.all_reports().map(it => {
    floor = Part.floor_of(if is_own { it.home.id } else { it.home.above else it.home.id })
    if it.fits(floor) { Report { ..it, cause: :part(floor) } } else { it }
  })

  expect_no_sheet_changes(caused, Search {})
}

// Every door number in the text. A number after "Back" is a count of days.
fn doors_in(text: Str) -> Text {
  spaced = text.replace("Back ", "Back").replace(":", " ").replace(",", " ").replace("\n", " ")
  tower.homes.map(it => it.door).filter(door => spaced.contains(" {door} ")).join(" ")
}

test "the browser's own Print gives only the list, whichever panel is open" with test_tabs {
  set_time_limit(120s)
  (chain, cluster) = ("104 207 703 808 1406", "104 207 303 608 703 808 1406")
  tab = open_with_ticks()
  for (panel, doors) in [
    ("Reports", chain),
    ("Trace", chain),
    ("Clusters", cluster),
    ("Evidence", cluster),
  ] {
    tab.click(panel)
    expect tab.is_visible(css(".building")) and not tab.is_visible(css(".printout .sheet"))
    tab.set_printing(true)
    printed = tab.screen()
    expect doors_in(printed) == doors
    expect printed.contains("Black sludge") and not printed.contains("cooking fat")
    expect not tab.is_visible(css(".building"))
    tab.set_printing(false)
  }
}

test "a tooltip that's open isn't printed" with test_tabs {
  set_time_limit(120s)
  tab = open_with_ticks()
  tab.hover(css("rect[data-tip='Water on the floor at 602, 9 May 2025']"))
  wait(2s)
  expect doors_in(tab.texts(role(:tooltip)).join("")) == "602"
  tab.set_printing(true)
  expect doors_in(tab.screen()) == "104 207 703 808 1406"
}

test "an open list of doors isn't printed" with test_tabs {
  set_time_limit(120s)
  tab = open_with_ticks()
  tab.click("Reports")
  tab.type("Go to door", "602")
  expect tab.is_visible(role(:option, "602"))
  tab.set_printing(true)
  expect not tab.screen().contains("602")
}

test "neither an open list of causes nor the question about clearing them is printed"
    with test_tabs {
  set_time_limit(120s)
  tab = open_with_ticks()
  tab.set_printing(true)
  sheet = tab.screen()
  tab.set_printing(false)
  if each(false, true) {
    tab.click("Cause of the picked report")
    expect tab.is_visible(role(:option, "Floor under door 807"))
  } else {
    for control in ["Reports", "Clear all causes"] { tab.click(control) }
    expect tab.is_visible(role(:dialog))
  }

  tab.set_printing(true)
  expect tab.is_visible(css(".printout .sheet")) and tab.screen() == sheet
}

// Whatever on the sheet could be a door's number or a report's. Years and counts of days aren't.
fn numbers_in(text: Str) -> List<Text> {
  var words: List<Text> = [""]
  for byte in text.replace("Back ", "Back").bytes {
    if byte is '0'..='9' | 'A'..='Z' | 'a'..='z' {
      words[words.size - 1].push(byte)
    } else {
      words.push("")
    }
  }

  found = words.filter(word => {
    digits = word.strip_prefix("R") else word
    digits.size >= 3 and digits.to_int() is not none and digits != "2025" and digits != "2026"
  })

  Set.of(found).keys().sorted()
}

fn expect_only_agreed_details(tab: BrowserTab, listed: [Report]) {
  printed = sheet_text(tab)
  named = listed.filter(it => agreeing.has(it.home.id))
  allowed = named.flat_map(it => [it.home.door, "R{Int(it.id).zero_pad(4)}"])
  expect numbers_in(printed) == Set.of(allowed).keys().sorted()
  expect tab.texts(css(".panel .entries li p")) == listed.map(it => {
    if named.has(it) {
      "{it.description} (R{Int(it.id).zero_pad(4)})"
    } else {
      "Door number and description withheld."
    }
  })

  // Many homes use the same words, so each description is counted.
  for words in Set.of(log.all_reports().map(it => it.description)) {
    expect printed.split_text(words).list().size - 1
      == named.count(it => it.description.contains(words))
  }
}

// A reader who counts what the sheet says is open gets its total, and so does one who has the log.
fn expect_all_that_is_open(tab: BrowserTab, listed: [Report]) {
  on_list = Set.of(listed + returns_of(listed, none, log.all_reports())).keys()
  open = on_list.count(it => it.fixed_on is none)
  entries = tab.texts(css(".panel .entries small")).count(it => it.ends_with("Still open."))
  lines = return_lines(tab).count(it => it.ends_with("(still open, not listed below)."))
  expect totals(tab).ends_with(", {open}") and entries + lines == open
}

test "every cluster's sheet has the details of just those who agreed, and all that's still open"
    with test_tabs {
  set_time_limit(120s)
  tab = open_with_ticks()
  for at, cluster in clusters.rank(log.all_reports(), 10) {
    tab.click("Clusters")
    tab.click(css(".rank", text: "{at + 1}"))
    tab.click("Evidence")
    expect_only_agreed_details(tab, cluster.reports())
    expect_all_that_is_open(tab, cluster.reports())
  }
}

test "the sheet of every chain of two or more has just the agreed details, and all that's still open"
    with test_tabs {
  set_time_limit(300s)
  tab = open_with_ticks()
  var seen = Set<ReportId>()
  for picked in log.all_reports() {
    if seen.has(picked.id) { continue }
    chain = chains.follow(picked, log.all_reports(), Search {})
      .map(it => it.report)
      .sorted_by(it => Int(it.id))
    if chain.size == 1 { continue }
    for report in chain { seen.add(report.id) }
    tab.click(css(".timeline rect:nth-of-type({Int(picked.id)})"))
    tab.click("Evidence")
    expect_only_agreed_details(tab, chain)
    expect_all_that_is_open(tab, chain)
  }
}

fn printed_doors(tab: BrowserTab) -> List<Text> {
  numbers_in(sheet_text(tab)).filter(it => not it.starts_with("R"))
}

test "under random causes, each door on a sheet has a ticked box, and unticking takes it off"
    with test_tabs {
  set_time_limit(300s)
  var rng = random.new(each(1, 2))
  recorded = Map.of(log.all_reports(), report => {
    offered = causes.choices(report).filter(it => it is not :set_aside)
    (report.id, offered[rng.below(offered.size)])
  })

  tab = open_with_ticks(homes: tower.homes.map(it => it.id))
  store_causes(tab, recorded)
  var on_floors = recorded.filter((_, cause) => cause is :part(:floor_of(_))).keys()
  rng.shuffle(edit on_floors)
  for id in on_floors[..12] {
    tab.click(css(".timeline rect:nth-of-type({Int(id)})"))
    tab.click("Evidence")
    doors = printed_doors(tab)
    expect doors == ticked_doors(tab).words().list().map(it => Text(it)).sorted()
    for door in doors {
      untick(tab, door)
      expect not printed_doors(tab).has(door)
      tick(tab, door)
    }
  }
}
