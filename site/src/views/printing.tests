import random
import test_tabs { BrowserTab, css, open_tab, role, wait }
import ../helpers {
  agreeing, is_ticked, open_cluster, open_with_ticks, pick, prints, return_lines, set_cause,
  sheet_text, store_causes, tick, ticked_doors, title, totals, untick,
}
import ../rules/causes
import ../rules/chains
import ../rules/clusters
import ../rules/links { Search }
import ../rules/reports { Report, ReportId }
import ../rules/returns { returns_of }
import ../sample/log
import ../sample/tower

with test_tabs

test "a cluster's list has its totals, its returns, and details only by agreement" {
  tab = open_with_ticks()
  open_cluster(tab, "Floor under door 602")
  tab.click("Make the evidence list")
  expect title(tab) == "Floor between two apartments"
  expect totals(tab) == "2, 7, 4, 3"
  expect return_lines(tab) == [
    "Household B: Water on the floor, marked fixed 14 May 2025, reported again 12 Jan 2026.",
    "Household A, door 506: Damp ceiling, marked fixed 16 May 2025, reported again 15 Jan 2026.",
    "Household A, door 506: Damp ceiling, marked fixed 29 Jan 2026, reported again 24 Aug 2026.",
    "Household B: Water on the floor, marked fixed 16 Jan 2026, reported again 30 Aug 2026.",
  ]
  expect tab.texts(css(".panel .entries time")).join(", ")
    == "6 May 2025, 9 May 2025, 12 Jan 2026, 15 Jan 2026, 24 Aug 2026, 27 Aug 2026, 30 Aug 2026"
  expect tab.texts(css(".panel .entries small"))[3..6] == [
    "Back 244 days after it was marked fixed. This time: Marked fixed 29 Jan 2026.",
    "Back 207 days after it was marked fixed. This time: Still open.",
    "Still open.",
  ]
  expect tab.count(css(".panel .withheld")) == 3
  printed = sheet_text(tab)
  expect printed.contains("Nobody has come.")
  expect not printed.contains("602") and not printed.contains("A puddle creeps")
}

test "the list is of the chain or the cluster, whichever was looked at last" {
  tab = open_with_ticks()
  tab.click("Make the evidence list")
  expect totals(tab) == "10, 12, 10, 0"
  for panel in ["Clusters", "Reports", "Evidence"] { tab.click(panel) }
  expect totals(tab) == "16, 35, 16, 4"
}

test "there's nothing to print when there's no cluster" {
  tab = open_with_ticks()
  tab.click("Clusters")
  tab.type("Span of days", "0")
  tab.click("Evidence")
  expect tab.is_disabled("Print") and prints(tab, "no reports to list")
}

fn guess_warnings(tab: BrowserTab) -> List<Text> {
  tab.click("Evidence")
  tab.texts(css(".panel .warning")).map(it => Text(it.cut(',').0))
}

test "the panel warns, once, when a withheld entry's cause is a part that few homes share" {
  set_time_limit(120s)
  tab = open_tab("/")
  set_cause(tab, "the picked report", "Drain stack B")
  expect guess_warnings(tab).is_empty()
  pick(tab, "Damp ceiling at 1001, 28 Jul 2025")
  set_cause(tab, "the picked report", "Terrace roof")
  expect guess_warnings(tab) == ["A withheld entry gives a cause that few homes share"]
  expect not prints(tab, "might work out")
  tick(tab, "1001")
  expect guess_warnings(tab).is_empty()
  tab.click("Trace")
  set_cause(tab, "Damp ceiling at 1008, 29 Jul 2025", "Terrace roof")
  expect guess_warnings(tab) == ["Only 2 homes share this part of the building"]
}

// Every door number in the text. A number after "Back" is a count of days.
fn doors_in(text: Str) -> Text {
  spaced = text.replace("Back ", "Back").replace(":", " ").replace(",", " ").replace("\n", " ")
  tower.homes.map(it => it.door).filter(door => spaced.contains(" {door} ")).join(" ")
}

test "the browser's own Print gives only the list, whichever panel is open" {
  set_time_limit(120s)
  (chain, cluster) = ("104 207 703 808 1406", "104 207 303 608 703 808 1406")
  tab = open_with_ticks()
  for (panel, doors) in [
    ("Reports", chain),
    ("Trace", chain),
    ("Clusters", cluster),
    ("Evidence", cluster),
  ] {
    tab.click(panel)
    expect tab.is_visible(css(".building")) and not tab.is_visible(css(".printout .sheet"))
    tab.set_printing(true)
    printed = tab.screen()
    expect doors_in(printed) == doors
    expect printed.contains("Black sludge") and not printed.contains("cooking fat")
    expect not tab.is_visible(css(".building"))
    tab.set_printing(false)
  }
}

test "a tooltip that's open isn't printed" {
  set_time_limit(120s)
  tab = open_with_ticks()
  tab.hover(css("rect[data-tip='Water on the floor at 602, 9 May 2025']"))
  wait(2s)
  expect doors_in(tab.texts(role(:tooltip)).join("")) == "602"
  tab.set_printing(true)
  expect doors_in(tab.screen()) == "104 207 703 808 1406"
}

test "nor is an open list of doors" {
  set_time_limit(120s)
  tab = open_with_ticks()
  tab.click("Reports")
  tab.type("Go to door", "602")
  expect tab.is_visible(role(:option, "602"))
  tab.set_printing(true)
  expect not tab.screen().contains("602")
}

test "nor an open list of causes, or the question about clearing them" {
  set_time_limit(120s)
  tab = open_with_ticks()
  tab.set_printing(true)
  sheet = tab.screen()
  tab.set_printing(false)
  if each(false, true) {
    tab.click("Cause of the picked report")
    expect tab.is_visible(role(:option, "Floor under door 807"))
  } else {
    for control in ["Reports", "Clear all causes"] { tab.click(control) }
    expect tab.is_visible(role(:dialog))
  }

  tab.set_printing(true)
  expect tab.is_visible(css(".printout .sheet")) and tab.screen() == sheet
}

// Whatever on the sheet could be a door's number or a report's. Years and counts of days aren't.
fn numbers_in(text: Str) -> List<Text> {
  var words: List<Text> = [""]
  for byte in text.replace("Back ", "Back").bytes {
    if byte is '0'..='9' | 'A'..='Z' | 'a'..='z' {
      words[words.size - 1].push(byte)
    } else {
      words.push("")
    }
  }

  found = words.filter(word => {
    digits = word.strip_prefix("R") else word
    digits.size >= 3 and digits.to_int() is not none and digits != "2025" and digits != "2026"
  })

  Set.of(found).keys().sorted()
}

fn expect_only_agreed_details(tab: BrowserTab, listed: [Report]) {
  printed = sheet_text(tab)
  named = listed.filter(it => agreeing.has(it.home.id))
  allowed = named.flat_map(it => [it.home.door, "R{Int(it.id).zero_pad(4)}"])
  expect numbers_in(printed) == Set.of(allowed).keys().sorted()
  expect tab.texts(css(".panel .entries li p")) == listed.map(it => {
    if named.has(it) {
      "{it.description} (R{Int(it.id).zero_pad(4)})"
    } else {
      "Door number and description withheld."
    }
  })

  // Many homes use the same words, so each description is counted.
  for words in Set.of(log.all_reports().map(it => it.description)) {
    expect printed.split_text(words).list().size - 1
      == named.count(it => it.description.contains(words))
  }
}

// A reader who counts what the sheet says is open gets its total, and so does one who has the log.
fn expect_all_that_is_open(tab: BrowserTab, listed: [Report]) {
  on_list = Set.of(listed + returns_of(listed, none, log.all_reports())).keys()
  open = on_list.count(it => it.fixed_on is none)
  entries = tab.texts(css(".panel .entries small")).count(it => it.ends_with("Still open."))
  lines = return_lines(tab).count(it => it.ends_with("(still open, not listed below)."))
  expect totals(tab).ends_with(", {open}") and entries + lines == open
}

test "every cluster's sheet has the details of just those who agreed, and all that's still open" {
  set_time_limit(120s)
  tab = open_with_ticks()
  for at, cluster in clusters.rank(log.all_reports(), 10) {
    tab.click("Clusters")
    tab.click(css(".rank", text: "{at + 1}"))
    tab.click("Evidence")
    expect_only_agreed_details(tab, cluster.reports())
    expect_all_that_is_open(tab, cluster.reports())
  }
}

test "and so has the sheet of every chain of two or more reports" {
  set_time_limit(300s)
  tab = open_with_ticks()
  var seen = Set<ReportId>()
  for picked in log.all_reports() {
    if seen.has(picked.id) { continue }
    chain = chains.follow(picked, log.all_reports(), Search {})
      .map(it => it.report)
      .sorted_by(it => Int(it.id))
    if chain.size == 1 { continue }
    for report in chain { seen.add(report.id) }
    tab.click(css(".timeline rect:nth-of-type({Int(picked.id)})"))
    tab.click("Evidence")
    expect_only_agreed_details(tab, chain)
    expect_all_that_is_open(tab, chain)
  }
}

fn boxes(tab: BrowserTab) -> List<Text> { tab.texts(css(".households label")) }

fn found_causes(tab: BrowserTab) -> List<Text> {
  tab.texts(css(".panel .found")).map(it => it.replace("Cause found by the council: ", ""))
}

test "a door that was ticked on another list can be withdrawn where its floor is a cause" {
  set_time_limit(120s)
  tab = open_tab("/")
  pick(tab, "No heating at 902, 1 Nov 2026")
  tab.click("Evidence")
  tick(tab, "902")
  pick(tab, "Damp ceiling at 806, 23 Feb 2025")
  set_cause(tab, "the picked report", "Floor under door 902")
  tab.click("Evidence")
  tick(tab, "806")
  expect found_causes(tab) == ["Floor under door 902."]
  expect boxes(tab) == ["806 A", "902 floor only"] and is_ticked(tab, "902")
  untick(tab, "902")
  expect not prints(tab, "902")
  pick(tab, "No heating at 902, 1 Nov 2026")
  tab.click("Evidence")
  expect not is_ticked(tab, "902")
}

fn expect_only_the_cause_shows_807(tab: BrowserTab, has_agreed: Bool) {
  expect found_causes(tab)
    == [if has_agreed { "Floor under door 807." } else { "Floor between two apartments." }]
  expect prints(tab, "807") == has_agreed
  expect totals(tab) == "10, 12, 10, 0"
  expect tab.count(css(".panel .lane")) == 10
}

test "a floor's box comes last, adds nothing to the totals or the chart, and goes with the cause" {
  set_time_limit(120s)
  tab = open_tab("/")
  set_cause(tab, "the picked report", "Floor under door 807")
  tab.click("Evidence")
  tick(tab, "703")
  expect boxes(tab).size == 11 and boxes(tab).last() == "807 floor only"
  expect_only_the_cause_shows_807(tab, false)
  tick(tab, "807")
  expect_only_the_cause_shows_807(tab, true)
  untick(tab, "807")
  expect_only_the_cause_shows_807(tab, false)

  tab.click("Trace")
  set_cause(tab, "the picked report", "Not known")
  tab.click("Evidence")
  expect boxes(tab).size == 10
}

test "a home that has never reported can agree to its floor being named, and that's kept" {
  set_time_limit(120s)
  stain = "Damp ceiling at 1202, 2 Sep 2026"
  tab = open_tab("/")
  pick(tab, stain)
  set_cause(tab, "the picked report", "Floor under door 1305")
  tab.click("Evidence")
  expect boxes(tab) == ["1202 A", "1305 floor only"]
  tick(tab, "1202 1305")
  expect found_causes(tab) == ["Floor under door 1305."]
  expect totals(tab) == "1, 1, 0, 0"
  tab.reload()
  pick(tab, stain)
  tab.click("Evidence")
  expect is_ticked(tab, "1202") and is_ticked(tab, "1305")
}

fn printed_doors(tab: BrowserTab) -> List<Text> {
  numbers_in(sheet_text(tab)).filter(it => not it.starts_with("R"))
}

test "under random causes, each door on a sheet has a ticked box, and unticking takes it off" {
  set_time_limit(300s)
  var rng = random.new(each(1, 2))
  recorded = Map.of(log.all_reports(), report => {
    offered = causes.choices(report).filter(it => it is not :set_aside)
    (report.id, offered[rng.below(offered.size)])
  })

  tab = open_with_ticks(homes: tower.homes.map(it => it.id))
  store_causes(tab, recorded)
  var on_floors = recorded.filter((_, cause) => cause is :part(:floor_of(_))).keys()
  rng.shuffle(edit on_floors)
  for id in on_floors[..12] {
    tab.click(css(".timeline rect:nth-of-type({Int(id)})"))
    tab.click("Evidence")
    doors = printed_doors(tab)
    expect doors == ticked_doors(tab).words().list().map(it => Text(it)).sorted()
    for door in doors {
      untick(tab, door)
      expect not printed_doors(tab).has(door)
      tick(tab, door)
    }
  }
}
