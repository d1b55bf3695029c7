import test_tabs { BrowserTab, css, open_tab }
import ../helpers {
  is_ticked, open_cluster, open_with_ticks, pick, prints, return_lines, set_cause, sheet_text, tick,
  title, totals, untick,
}

with test_tabs

test "a cluster's list has its totals, its returns, and details only by agreement" {
  tab = open_with_ticks()
  open_cluster(tab, "Floor under door 602")
  tab.click("Make the evidence list")
  expect title(tab) == "Floor between two apartments"
  expect totals(tab) == "2, 7, 4, 3"
  expect return_lines(tab) == [
    "Household B: Water on the floor, marked fixed 14 May 2025, reported again 12 Jan 2026.",
    "Household A, door 506: Damp ceiling, marked fixed 16 May 2025, reported again 15 Jan 2026.",
    "Household A, door 506: Damp ceiling, marked fixed 29 Jan 2026, reported again 24 Aug 2026.",
    "Household B: Water on the floor, marked fixed 16 Jan 2026, reported again 30 Aug 2026.",
  ]
  expect tab.texts(css(".panel .entries time")).join(", ")
    == "6 May 2025, 9 May 2025, 12 Jan 2026, 15 Jan 2026, 24 Aug 2026, 27 Aug 2026, 30 Aug 2026"
  expect tab.texts(css(".panel .entries small"))[3..6] == [
    "Back 244 days after it was marked fixed. This time: Marked fixed 29 Jan 2026.",
    "Back 207 days after it was marked fixed. This time: Still open.",
    "Still open.",
  ]
  expect tab.count(css(".panel .withheld")) == 3
  printed = sheet_text(tab)
  expect printed.contains("Nobody has come.")
  expect not printed.contains("602") and not printed.contains("A puddle creeps")
}

test "the list is of the chain or the cluster, whichever was looked at last" {
  tab = open_with_ticks()
  tab.click("Make the evidence list")
  expect totals(tab) == "10, 12, 10, 0"
  for panel in ["Clusters", "Reports", "Evidence"] { tab.click(panel) }
  expect totals(tab) == "16, 35, 16, 4"
}

test "there's nothing to print when there's no cluster" {
  tab = open_with_ticks()
  tab.click("Clusters")
  tab.type("Span of days", "0")
  tab.click("Evidence")
  expect tab.is_disabled("Print") and prints(tab, "no reports to list")
}

test "a member is warned when a withheld door could be worked out" {
  tab = open_with_ticks()
  tab.click("Evidence")
  expect not tab.is_visible(css(".alert"))
  open_cluster(tab, "Floor under door 602")
  tab.click("Evidence")
  expect tab.has_text(css(".alert"), "Only 2 homes share")
  tick(tab, "602")
  expect not tab.is_visible(css(".alert"))
}

fn guess_warnings(tab: BrowserTab) -> List<Text> {
  tab.click("Evidence")
  tab.texts(css(".panel .warning")).map(it => Text(it.cut(',').0))
}

test "the panel warns, once, when a withheld entry's cause is a part that few homes share" {
  set_time_limit(120s)
  tab = open_tab("/")
  set_cause(tab, "the picked report", "Drain stack B")
  expect guess_warnings(tab).is_empty()
  pick(tab, "Damp ceiling at 1001, 28 Jul 2025")
  set_cause(tab, "the picked report", "Terrace roof")
  expect guess_warnings(tab) == ["A withheld entry gives a cause that few homes share"]
  expect not prints(tab, "might work out")
  tick(tab, "1001")
  expect guess_warnings(tab).is_empty()
  tab.click("Trace")
  set_cause(tab, "Damp ceiling at 1008, 29 Jul 2025", "Terrace roof")
  expect guess_warnings(tab) == ["Only 2 homes share this part of the building"]
}

test "each tick has the letter that its household has on the sheet" {
  tab = open_with_ticks()
  tab.click("Evidence")
  expect tab.texts(css(".households strong"))[..3] == ["1406", "104", "207"]
  expect tab.texts(css(".letters")).join("") == "ABCDEFGHIJ"
  expect prints(tab, "Household A, door 1406") and prints(tab, "Household C, door 207")
}

fn boxes(tab: BrowserTab) -> List<Text> { tab.texts(css(".households label")) }

fn found_causes(tab: BrowserTab) -> List<Text> {
  tab.texts(css(".panel .found")).map(it => it.replace("Cause found by the council: ", ""))
}

test "a door that was ticked on another list can be withdrawn where its floor is a cause" {
  set_time_limit(120s)
  tab = open_tab("/")
  pick(tab, "No heating at 902, 1 Nov 2026")
  tab.click("Evidence")
  tick(tab, "902")
  pick(tab, "Damp ceiling at 806, 23 Feb 2025")
  set_cause(tab, "the picked report", "Floor under door 902")
  tab.click("Evidence")
  tick(tab, "806")
  expect found_causes(tab) == ["Floor under door 902."]
  expect boxes(tab) == ["806 A", "902 floor only"] and is_ticked(tab, "902")
  untick(tab, "902")
  expect not prints(tab, "902")
  pick(tab, "No heating at 902, 1 Nov 2026")
  tab.click("Evidence")
  expect not is_ticked(tab, "902")
}

fn expect_only_the_cause_shows_807(tab: BrowserTab, has_agreed: Bool) {
  expect found_causes(tab)
    == [if has_agreed { "Floor under door 807." } else { "Floor between two apartments." }]
  expect prints(tab, "807") == has_agreed
  expect totals(tab) == "10, 12, 10, 0"
  expect tab.count(css(".panel .lane")) == 10
}

test "a floor's box comes last, adds nothing to the totals or the chart, and goes with the cause" {
  set_time_limit(120s)
  tab = open_tab("/")
  set_cause(tab, "the picked report", "Floor under door 807")
  tab.click("Evidence")
  tick(tab, "703")
  expect boxes(tab).size == 11 and boxes(tab).last() == "807 floor only"
  expect_only_the_cause_shows_807(tab, false)
  tick(tab, "807")
  expect_only_the_cause_shows_807(tab, true)
  untick(tab, "807")
  expect_only_the_cause_shows_807(tab, false)

  tab.click("Trace")
  set_cause(tab, "the picked report", "Not known")
  tab.click("Evidence")
  expect boxes(tab).size == 10
}

test "a home that has never reported can agree to its floor being named, and that's kept" {
  set_time_limit(120s)
  stain = "Damp ceiling at 1202, 2 Sep 2026"
  tab = open_tab("/")
  pick(tab, stain)
  set_cause(tab, "the picked report", "Floor under door 1305")
  tab.click("Evidence")
  expect boxes(tab) == ["1202 A", "1305 floor only"]
  tick(tab, "1202 1305")
  expect found_causes(tab) == ["Floor under door 1305."]
  expect totals(tab) == "1, 1, 0, 0"
  tab.reload()
  pick(tab, stain)
  tab.click("Evidence")
  expect is_ticked(tab, "1202") and is_ticked(tab, "1305")
}
