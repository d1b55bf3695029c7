import test_tabs { BrowserTab, css, open_tab }
import ../helpers { open_with_ticks }
import ../rules/chains
import ../rules/layout { Route }
import ../rules/links { Search }
import ../sample/log

with test_tabs

fn list_for_report(problem: Str, door: Str, date: Str) -> BrowserTab {
  tab = open_with_ticks()
  tab.click(css(".door", text: door))
  tab.click("{problem} at {door}, {date}")
  tab.click("Make the evidence list")
  tab
}

fn list_for_cluster(name: Str) -> BrowserTab {
  tab = open_with_ticks()
  tab.click("Clusters")
  tab.click(css("strong", text: name))
  tab.click("Make the evidence list")
  tab
}

// These are Households, Reports, Came back and Still open.
fn totals(tab: BrowserTab) -> Text { tab.texts(css(".panel .totals dd")).join(", ") }

fn return_lines(tab: BrowserTab) -> List<Text> { tab.texts(css(".panel .returns li")) }

fn prints(tab: BrowserTab, words: Str) -> Bool { tab.has_text(css(".panel .sheet"), words) }

test "a listed repair that failed later has a line, however much later that was" {
  tab = list_for_report("Leaking window", "1301", "24 Jan 2025")
  expect totals(tab) == "3, 3, 3, 1"
  expect return_lines(tab) == [
    "Household A, door 1301: Leaking window, marked fixed 31 Jan 2025, reported again 14 Nov 2025 (not listed below).",
    "Household C, door 1101: Mold, marked fixed 14 Feb 2025, reported again 1 Dec 2025 (not listed below).",
    "Household B, door 1203: Damp wall, marked fixed 11 Feb 2025, reported again 26 Nov 2026 (still open, not listed below).",
  ]
  expect not prints(tab, "There are none")
}

test "a withheld household's return is said to be still open too" {
  tab = open_tab("/")
  tab.click(css(".door", text: "1301"))
  tab.click("Leaking window at 1301, 24 Jan 2025")
  tab.click("Make the evidence list")
  expect totals(tab) == "3, 3, 3, 1"
  expect return_lines(tab)[2]
    == "Household B: Damp wall, marked fixed 11 Feb 2025, reported again 26 Nov 2026 (still open, not listed below)."
}

// Door 506's reminder of 27 Aug 2026 is open too.
test "unlisted returns that were never fixed are still open, but a reminder isn't counted" {
  tab = list_for_report("Water on the floor", "602", "12 Jan 2026")
  expect totals(tab) == "2, 2, 4, 2"
  expect return_lines(tab).map(it => Text(it.cut_text("reported again ").1 else "")) == [
    "12 Jan 2026.",
    "15 Jan 2026.",
    "24 Aug 2026 (still open, not listed below).",
    "30 Aug 2026 (still open, not listed below).",
  ]
}

test "a cluster's open return counts once, whether or not it's listed" {
  (name, expected, unlisted) = each(
    ("South wall, floors 11–14", "4, 4, 5, 1", 1),
    ("West wall, floors 11–14", "6, 12, 7, 3", 0),
  )
  tab = list_for_cluster(name)
  expect totals(tab) == expected
  expect return_lines(tab).count(it => it.contains("still open")) == unlisted
}

test "a later return names its household only by agreement" {
  tab = list_for_report("Damp ceiling", "506", "6 May 2025")
  expect totals(tab) == "2, 2, 2, 0"
  expect return_lines(tab) == [
    "Household B: Water on the floor, marked fixed 14 May 2025, reported again 12 Jan 2026 (not listed below).",
    "Household A, door 506: Damp ceiling, marked fixed 16 May 2025, reported again 15 Jan 2026 (not listed below).",
  ]
  expect not prints(tab, "602")
  tab.click("Door 506 has agreed")
  expect totals(tab) == "2, 2, 2, 0" and not prints(tab, "506")
}

test "a return that's listed along with its repair has just one line" {
  tab = open_with_ticks()
  tab.click("Make the evidence list")
  expect totals(tab) == "10, 12, 10, 0"
  expect return_lines(tab) == [
    "Household B, door 104: Drain backing up, marked fixed 11 Sep 2025, reported again 16 Feb 2026.",
    "Household C, door 207: Sewage smell, marked fixed 15 Mar 2025, reported again 20 Feb 2026.",
    "Household D: Drain backing up, marked fixed 15 Mar 2025, reported again 25 Feb 2026.",
    "Household E: Sewage smell, marked fixed 24 Aug 2025, reported again 1 Mar 2026.",
    "Household G, door 703: Damp ceiling, marked fixed 29 Mar 2025, reported again 5 Mar 2026.",
    "Household H, door 808: Drain backing up, marked fixed 2 Sep 2025, reported again 9 Mar 2026.",
    "Household G, door 703: Damp ceiling, marked fixed 9 Mar 2026, reported again 13 Mar 2026.",
    "Household E: Sewage smell, marked fixed 9 Mar 2026, reported again 18 Mar 2026.",
    "Household A, door 1406: Drain backing up, marked fixed 26 Feb 2026, reported again 5 Sep 2026 (not listed below).",
    "Household B, door 104: Drain backing up, marked fixed 18 Feb 2026, reported again 14 Sep 2026 (not listed below).",
  ]
}

test "a later return gives the latest repair before it, even one that isn't listed" {
  tab = list_for_report("Drain backing up", "808", "22 Aug 2025")
  expect totals(tab) == "1, 1, 1, 0"
  expect return_lines(tab) == [
    "Household A, door 808: Drain backing up, marked fixed 2 Sep 2025, reported again 9 Mar 2026 (not listed below).",
  ]
}

test "a cluster's returns go by date, whether or not they're listed" {
  tab = list_for_cluster("West wall, floors 11–14")
  expect totals(tab) == "6, 12, 7, 3"
  expect return_lines(tab).size == 7
  expect return_lines(tab)[2]
    == "Household E: Damp wall, marked fixed 4 Dec 2025, reported again 6 Jan 2026 (not listed below)."
}

test "a list whose repairs all held says that none came back" {
  tab = list_for_cluster("Terrace roof")
  expect totals(tab) == "2, 2, 0, 0"
  expect return_lines(tab).is_empty() and prints(tab, "There are none among these reports.")
}

test "later returns stay off the chart and the list of reports, and the caption says so" {
  tab = list_for_report("Leaking window", "1301", "24 Jan 2025")
  expect tab.count(css(".panel .entries li")) == 3
  expect tab.count(css(".panel .lanes circle")) == 3 and tab.count(css(".panel .again")) == 0
  expect tab.texts(css(".panel .lanes text")) == ["A", "B", "C", "24 Jan 2025", "14 Feb 2025"]
  expect tab.has_text(css(".panel figcaption"), "The chart shows only the listed reports.")
}

fn method(tab: BrowserTab) -> Text { tab.texts(css(".panel .method")).join("") }

const fit_words = "if one fault could explain both"
const narrowed_words = "Some kinds of connection weren't followed"

test "a sheet that left out the drain doesn't say that nothing is linked by the layout" {
  tab = open_tab("/")
  tab.click("Shared drain")
  tab.click("Evidence")
  expect prints(tab, "No other household's report is linked to this one.")
  expect method(tab).starts_with(
    "Reports are linked when they were made within 10 days of each other, in homes that the building's recorded layout connects, {fit_words}. {narrowed_words}, so there may be other links. A link is a reason"
  )
}

// The search that a reader would take to have been made, unless the note says that it was narrower.
fn search_as_told(tab: BrowserTab) -> Search? {
  note = method(tab)
  if note.contains(narrowed_words) { return none }
  span = note.cut_text("within ").1?.cut(' ').0.to_int() else panic("the note gives a span")
  Search { span, needs_fitting_symptom: note.contains(fit_words) }
}

test "a reader who follows a sheet's note finds the same chain, or is told that there may be more" {
  set_time_limit(120s)
  tab = open_tab("/")
  tab.type("Span of days", each("3", "10"))
  if each(false, true) { tab.click("Only symptoms that fit") }
  for left_out in [none] + Route.all.map(it => some(it)) {
    if left_out is some(route) { tab.click(route.label) }
    tab.click("Evidence")
    told = search_as_told(tab)
    expect (told is none) == (left_out is not none)
    if told is some(search) {
      expect tab.count(css(".panel .entries li"))
        == chains.follow(log.opening_report(), log.all_reports(), search).size
    }

    tab.click("Trace")
    if left_out is some(route) { tab.click(route.label) }
  }
}

test "a cluster's note has the span, and none of the trace's other choices" {
  tab = open_tab("/")
  for control in ["Roof", "Only symptoms that fit", "Clusters"] { tab.click(control) }
  tab.type("Span of days", "20")
  tab.click("Evidence")
  expect search_as_told(tab) == Search { span: 20 }
}
