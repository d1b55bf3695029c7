// The figures in the page tests were worked out from the log by a separate script.
import test_tabs { BrowserTab, css, open_tab }
import ../helpers { list_heading, open_cluster, pick, set_cause, took }

with test_tabs

test "the page opens on a damp ceiling, chained along its drain" {
  tab = open_tab("/")
  expect tab.is_visible("Damp ceiling at door 703")
  expect tab.texts(css(".route small"))
    == ["Drain stack B", "South wall, floors 6–10", "Not under a roof", "807 above, 607 below"]
  expect tab.texts(css(".funnel strong")) == ["416", "14", "6", "+5"]
  expect tab.texts(css(".door-plate")).join(" ")
    == "1406 104 207 406 1007 504 703 808 1303 703 1007 1206"
  expect tab.texts(css(".finding h2")) == ["Drain stack B"]
  expect tab.is_visible("One fault here could explain reports from all 10 households.")
}

test "each report says what links it, and whether it came back" {
  tab = open_tab("/")
  reasons = tab.texts(css(".reason"))
  expect reasons[5] == "Drain stack B · 3 days before door 703"
  expect reasons[6] == "The report you picked"
  expect reasons[7] == "Drain stack B · 4 days after door 703"
  expect reasons[9] == "Same household · 8 days after another of its reports"
  expect tab.count(css(".chain .returned")) == 8
  expect tab.is_visible("Back 4 days after it was marked fixed")
}

test "a shorter span leaves a shorter chain" {
  tab = open_tab("/")
  tab.type("Span of days", "3")
  expect tab.texts(css(".funnel strong")) == ["416", "4", "1", "+1"]
  expect tab.texts(css(".door-plate")) == ["1007", "504", "703"]
}

test "without the drain only the home's own reports are left, and with it the rest come back" {
  tab = open_tab("/")
  tab.click("Shared drain")
  expect tab.texts(css(".door-plate")) == ["703", "703"]
  expect tab.is_visible("No other household's report is linked to this one.")
  tab.click("Shared drain")
  expect tab.count(css(".door-plate")) == 12
}

test "the chain can be held to its first links, and opened to any symptom" {
  tab = open_tab("/")
  tab.click("Only symptoms that fit")
  expect tab.texts(css(".funnel strong")) == ["416", "14", "7", "+81"]
  tab.click("Follow links of links")
  expect tab.texts(css(".funnel strong")) == ["416", "14", "7"]
  expect tab.texts(css(".door-plate")).join(" ") == "406 1007 504 703 605 808 1303 703"
}

test "a report in the chain can be picked in its turn" {
  tab = open_tab("/")
  tab.click(css(".chain li:last-child > button"))
  expect tab.is_visible("Drain backing up at door 1206")
  expect tab.count(css(".door-plate")) == 12
}

// The title and the finding, which are the same in Trace and on the sheet.
fn finding(tab: BrowserTab) -> List<Text> {
  traced = tab.texts(css(".finding :is(h2, p)"))
  tab.click("Evidence")
  expect tab.texts(css(".panel .sheet :is(h2, .verdict)")) == traced
  tab.click("Trace")
  traced
}

const both_explained = "One fault here could explain reports from both households."

test "a chain's finding counts the other parts of the ticked kinds that tie with its suspect" {
  set_time_limit(120s)
  tab = open_tab("/")
  pick(tab, "Water on the floor at 602, 9 May 2025")
  expect finding(tab) == ["Drain stack C", "{both_explained} 1 other part could explain as many."]
  tab.click("Shared drain")
  expect finding(tab) == ["Floor between two apartments", both_explained]
  pick(tab, "Mold at 801, 29 Sep 2026")
  expect finding(tab) == [
    "North wall, floors 6–10",
    "One fault here could explain reports from 2 of these 4 households. 2 other parts could explain as many.",
  ]
}

test "causes can break a tie, and leave the title as it was" {
  set_time_limit(120s)
  wall = "North wall, floors 6–10"
  tab = open_tab("/")
  pick(tab, "Mold at 801, 29 Sep 2026")
  set_cause(tab, "Mold at 703, 17 Sep 2026", "Set aside")
  expect finding(tab) == [
    wall,
    "One fault here could explain reports from 2 of these 3 households. 1 other part could explain as many.",
  ]
  set_cause(tab, "Leaking window at 1005, 17 Sep 2026", "South wall, floors 6–10")
  expect finding(tab) == [wall, both_explained]
  expect list_heading(tab).ends_with(took("2 reports"))
}

test "a cluster's finding has no word of a tie" {
  tab = open_tab("/")
  open_cluster(tab, "Floor under door 602")
  tab.click("Evidence")
  expect tab.texts(css(".panel .verdict")) == [both_explained]
}
