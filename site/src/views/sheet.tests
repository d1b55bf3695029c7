import test_tabs { BrowserTab, css, open_tab }
import ../helpers {
  clear_all_causes, closing_note, list_heading, open_cluster, open_with_ticks, pick, prints,
  return_lines, set_cause, sheet_text, tick, title, took, totals, untick,
}
import ../rules/chains
import ../rules/layout { Route }
import ../rules/links { Search }
import ../sample/log

with test_tabs

fn list_for_report(problem: Str, door: Str, date: Str) -> BrowserTab {
  tab = open_with_ticks()
  tab.click(css(".door", text: door))
  tab.click("{problem} at {door}, {date}")
  tab.click("Make the evidence list")
  tab
}

fn list_for_cluster(name: Str) -> BrowserTab {
  tab = open_with_ticks()
  open_cluster(tab, name)
  tab.click("Make the evidence list")
  tab
}

test "a listed repair that failed later has a line, however much later that was" {
  tab = list_for_report("Leaking window", "1301", "24 Jan 2025")
  expect totals(tab) == "3, 3, 3, 1"
  expect return_lines(tab) == [
    "Household A, door 1301: Leaking window, marked fixed 31 Jan 2025, reported again 14 Nov 2025 (not listed below).",
    "Household C, door 1101: Mold, marked fixed 14 Feb 2025, reported again 1 Dec 2025 (not listed below).",
    "Household B, door 1203: Damp wall, marked fixed 11 Feb 2025, reported again 26 Nov 2026 (still open, not listed below).",
  ]
  expect not prints(tab, "There are none")
}

test "a withheld household's unfixed return is said to be still open" {
  tab = open_tab("/")
  tab.click(css(".door", text: "1301"))
  tab.click("Leaking window at 1301, 24 Jan 2025")
  tab.click("Make the evidence list")
  expect totals(tab) == "3, 3, 3, 1"
  expect return_lines(tab)[2]
    == "Household B: Damp wall, marked fixed 11 Feb 2025, reported again 26 Nov 2026 (still open, not listed below)."
}

// Door 506's reminder of 27 Aug 2026 is open too.
test "unlisted returns that were never fixed are still open, but a reminder isn't counted" {
  tab = list_for_report("Water on the floor", "602", "12 Jan 2026")
  expect totals(tab) == "2, 2, 4, 2"
  expect return_lines(tab).map(it => Text(it.cut_text("reported again ").1 else "")) == [
    "12 Jan 2026.",
    "15 Jan 2026.",
    "24 Aug 2026 (still open, not listed below).",
    "30 Aug 2026 (still open, not listed below).",
  ]
}

test "a cluster's open return counts once, whether or not it's listed" {
  (name, expected, unlisted) = each(
    ("South wall, floors 11–14", "4, 4, 5, 1", 1),
    ("West wall, floors 11–14", "6, 12, 7, 3", 0),
  )
  tab = list_for_cluster(name)
  expect totals(tab) == expected
  expect return_lines(tab).count(it => it.contains("still open")) == unlisted
}

test "a later return names its household only by agreement" {
  tab = list_for_report("Damp ceiling", "506", "6 May 2025")
  expect totals(tab) == "2, 2, 2, 0"
  expect return_lines(tab) == [
    "Household B: Water on the floor, marked fixed 14 May 2025, reported again 12 Jan 2026 (not listed below).",
    "Household A, door 506: Damp ceiling, marked fixed 16 May 2025, reported again 15 Jan 2026 (not listed below).",
  ]
  expect not prints(tab, "602")
  untick(tab, "506")
  expect totals(tab) == "2, 2, 2, 0" and not prints(tab, "506")
}

test "a return that's listed along with its repair has just one line" {
  tab = open_with_ticks()
  tab.click("Make the evidence list")
  expect totals(tab) == "10, 12, 10, 0"
  expect return_lines(tab) == [
    "Household B, door 104: Drain backing up, marked fixed 11 Sep 2025, reported again 16 Feb 2026.",
    "Household C, door 207: Sewage smell, marked fixed 15 Mar 2025, reported again 20 Feb 2026.",
    "Household D: Drain backing up, marked fixed 15 Mar 2025, reported again 25 Feb 2026.",
    "Household E: Sewage smell, marked fixed 24 Aug 2025, reported again 1 Mar 2026.",
    "Household G, door 703: Damp ceiling, marked fixed 29 Mar 2025, reported again 5 Mar 2026.",
    "Household H, door 808: Drain backing up, marked fixed 2 Sep 2025, reported again 9 Mar 2026.",
    "Household G, door 703: Damp ceiling, marked fixed 9 Mar 2026, reported again 13 Mar 2026.",
    "Household E: Sewage smell, marked fixed 9 Mar 2026, reported again 18 Mar 2026.",
    "Household A, door 1406: Drain backing up, marked fixed 26 Feb 2026, reported again 5 Sep 2026 (not listed below).",
    "Household B, door 104: Drain backing up, marked fixed 18 Feb 2026, reported again 14 Sep 2026 (not listed below).",
  ]
}

test "a later return gives the latest repair before it, even one that isn't listed" {
  tab = list_for_report("Drain backing up", "808", "22 Aug 2025")
  expect totals(tab) == "1, 1, 1, 0"
  expect return_lines(tab) == [
    "Household A, door 808: Drain backing up, marked fixed 2 Sep 2025, reported again 9 Mar 2026 (not listed below).",
  ]
}

test "a cluster's returns go by date, whether or not they're listed" {
  tab = list_for_cluster("West wall, floors 11–14")
  expect totals(tab) == "6, 12, 7, 3"
  expect return_lines(tab).size == 7
  expect return_lines(tab)[2]
    == "Household E: Damp wall, marked fixed 4 Dec 2025, reported again 6 Jan 2026 (not listed below)."
}

test "a list whose repairs all held says that none came back" {
  tab = list_for_cluster("Terrace roof")
  expect totals(tab) == "2, 2, 0, 0"
  expect return_lines(tab).is_empty() and prints(tab, "There are none among these reports.")
}

test "later returns stay off the chart and the list of reports, and the caption says so" {
  tab = list_for_report("Leaking window", "1301", "24 Jan 2025")
  expect tab.count(css(".panel .entries li")) == 3
  expect tab.count(css(".panel .lanes circle")) == 3 and tab.count(css(".panel .again")) == 0
  expect tab.texts(css(".panel .lanes text")) == ["A", "B", "C", "24 Jan 2025", "14 Feb 2025"]
  expect tab.has_text(css(".panel figcaption"), "The chart shows only the listed reports.")
}

const fit_words = "if one fault could explain both"
const narrowed_words = "Some kinds of connection weren't followed"

test "a sheet that left out the drain doesn't say that nothing is linked by the layout" {
  tab = open_tab("/")
  tab.click("Shared drain")
  tab.click("Evidence")
  expect prints(tab, "No other household's report is linked to this one.")
  expect closing_note(tab).starts_with(
    "Reports are linked when they were made within 10 days of each other, in homes that the building's recorded layout connects, {fit_words}. {narrowed_words}, so there may be other links. A link is a reason"
  )
}

// The search that a reader would take to have been made, unless the note says that it was narrower.
fn search_as_told(tab: BrowserTab) -> Search? {
  note = closing_note(tab)
  if note.contains(narrowed_words) { return none }
  span = note.cut_text("within ").1?.cut(' ').0.to_int() else panic("the note gives a span")
  Search { span, needs_fitting_symptom: note.contains(fit_words) }
}

test "a reader who follows a sheet's note finds the same chain, or is told that there may be more" {
  set_time_limit(120s)
  tab = open_tab("/")
  tab.type("Span of days", each("3", "10"))
  if each(false, true) { tab.click("Only symptoms that fit") }
  for left_out in [none] + Route.all.map(it => some(it)) {
    if left_out is some(route) { tab.click(route.label) }
    tab.click("Evidence")
    told = search_as_told(tab)
    expect (told is none) == (left_out is not none)
    if told is some(search) {
      expect tab.count(css(".panel .entries li"))
        == chains.follow(log.opening_report(), log.all_reports(), search).size
    }

    tab.click("Trace")
    if left_out is some(route) { tab.click(route.label) }
  }
}

test "a cluster's note has the span, and none of the trace's other choices" {
  tab = open_tab("/")
  for control in ["Roof", "Only symptoms that fit", "Clusters"] { tab.click(control) }
  tab.type("Span of days", "20")
  tab.click("Evidence")
  expect search_as_told(tab) == Search { span: 20 }
}

const found_words = "Cause found by the council: "

// Each entry that has the line, as its date, its household and the part. The line must end it.
fn findings(tab: BrowserTab, sheet: Str = ".panel") -> List<Text> {
  found = tab.texts(css("{sheet} .entries li")).filter_map(entry => {
    (before, some(part)) = entry.cut_text(found_words) else return none
    "{before.cut(':').0}: {part}"
  })

  expect tab.texts(css("{sheet} .sheet"))[0].split_text(found_words).list().size == found.size + 1
  found
}

const drain_at_104 = "Drain backing up at 104, 16 Feb 2026"

fn with_two_put_down_to_the_stack() -> BrowserTab {
  tab = open_tab("/")
  for report in [drain_at_104, "Damp ceiling at 703, 5 Mar 2026"] {
    set_cause(tab, report, "Drain stack B")
  }

  tab.click("Evidence")
  tick(tab, "703")
  tab
}

test "just the entries that were put down to a part end with their cause, on screen and on paper" {
  set_time_limit(120s)
  tab = with_two_put_down_to_the_stack()
  expected: List<Text> = [
    "16 Feb 2026 Household B: Drain stack B.",
    "5 Mar 2026 Household G, door 703: Drain stack B.",
  ]
  expect totals(tab) == "10, 12, 10, 0" and findings(tab) == expected
  preview = sheet_text(tab)
  tab.set_printing(true)
  expect findings(tab, sheet: ".printout") == expected
  expect tab.texts(css(".printout .sheet")) == [preview]
}

test "a cluster's list gives its entries' causes, and follows a change in another tab" {
  set_time_limit(120s)
  tab = with_two_put_down_to_the_stack()
  open_cluster(tab, "Drain stack B")
  tab.click("Evidence")
  named = "5 Mar 2026 Household D, door 703: Drain stack B."
  expect totals(tab) == "16, 35, 16, 4"
  expect findings(tab) == ["16 Feb 2026 Household A: Drain stack B.", named]
  set_cause(open_tab("/"), drain_at_104, "Not known")
  expect findings(tab) == [named]
}

test "an entry gives its report's own cause, even under another title" {
  set_time_limit(120s)
  tab = open_tab("/")
  pick(tab, "Damp ceiling at 1001, 28 Jul 2025")
  set_cause(tab, "the picked report", "Terrace roof")
  tab.click("Evidence")
  tick(tab, "1001 1008")
  expect title(tab) == "Drain stack B" and totals(tab) == "4, 4, 2, 0"
  expect findings(tab) == ["28 Jul 2025 Household A, door 1001: Terrace roof."]
  tab.click("Trace")
  set_cause(tab, "Damp ceiling at 1008, 29 Jul 2025", "Terrace roof")
  tab.click("Evidence")
  expect title(tab) == "Terrace roof" and closing_note(tab).ends_with(took("2 reports"))
  expect findings(tab) == [
    "28 Jul 2025 Household A, door 1001: Terrace roof.",
    "29 Jul 2025 Household B, door 1008: Terrace roof.",
  ]
}

test "a floor is named by its door until that household withdraws" {
  set_time_limit(120s)
  tab = open_tab("/")
  pick(tab, "Water on the floor at 602, 9 May 2025")
  set_cause(tab, "the picked report", "Floor under door 602")
  tab.click("Evidence")
  tick(tab, "506 602")
  expect title(tab) == "Floor between two apartments" and totals(tab) == "2, 2, 2, 0"
  expect findings(tab) == ["9 May 2025 Household B, door 602: Floor under door 602."]
  untick(tab, "602")
  expect findings(tab) == ["9 May 2025 Household B: Floor between two apartments."]
  expect not prints(tab, "602")
}

test "the floor above a home has its door only if both households agreed" {
  set_time_limit(120s)
  tab = open_tab("/")
  pick(tab, "Damp ceiling at 506, 6 May 2025")
  set_cause(tab, "the picked report", "Floor under door 602")
  tab.click("Evidence")
  tick(tab, "506")
  expect findings(tab) == ["6 May 2025 Household A, door 506: Floor between two apartments."]
  expect not prints(tab, "602")
  tick(tab, "602")
  expect findings(tab) == ["6 May 2025 Household A, door 506: Floor under door 602."]
  untick(tab, "506")
  expect findings(tab) == ["6 May 2025 Household A: Floor between two apartments."]
}

test "an upstairs neighbor who isn't on the list isn't named by a cause" {
  set_time_limit(120s)
  tab = open_tab("/")
  set_cause(tab, "the picked report", "Floor under door 807")
  tab.click("Evidence")
  tick(tab, "703")
  expect findings(tab) == ["5 Mar 2026 Household G, door 703: Floor between two apartments."]
  expect not prints(tab, "807")
}

test "a wall is named with its floors, until the causes are cleared" {
  set_time_limit(120s)
  wall = "West wall, floors 11–14"
  tab = open_tab("/")
  open_cluster(tab, wall)
  set_cause(tab, "Leaking window at 1301, 24 Jan 2025", wall)
  tab.click("Evidence")
  tick(tab, "1301")
  expect totals(tab) == "6, 12, 7, 3"
  expect findings(tab) == ["24 Jan 2025 Household A, door 1301: {wall}."]
  clear_all_causes(tab)
  open_cluster(tab, wall)
  tab.click("Evidence")
  expect totals(tab) == "6, 12, 7, 3" and findings(tab).is_empty()
}

test "the sheet gives no cause for an unlisted return, or for a report that was taken off" {
  set_time_limit(120s)
  tab = open_tab("/")
  pick(tab, "Drain backing up at 104, 14 Sep 2026")
  set_cause(tab, "the picked report", "Drain stack B")
  pick(tab, "Damp ceiling at 703, 5 Mar 2026")
  set_cause(tab, "Drain backing up at 1406, 13 Feb 2026", "Set aside")
  tab.click("Evidence")
  expect totals(tab) == "9, 11, 9, 0" and closing_note(tab).ends_with(took("1 report"))
  expect not prints(tab, "Cause found by the council")
  expect return_lines(tab).last()
    == "Household A: Drain backing up, marked fixed 18 Feb 2026, reported again 14 Sep 2026 (not listed below)."
}

test "a return that was put down to another part counts only where it's listed or none is suspected" {
  set_time_limit(120s)
  tab = open_tab("/")
  open_cluster(tab, "Drain stack B")
  set_cause(tab, "Damp ceiling at 703, 13 Mar 2026", "Floor under door 807")
  expect tab.texts(css(".open .figures .returned")) == ["15 came back"]
  tab.click("Evidence")
  expect totals(tab) == "16, 34, 15, 4" and closing_note(tab).ends_with(took("1 report"))
  expect not prints(tab, "13 Mar 2026")

  pick(tab, "Damp ceiling at 703, 5 Mar 2026")
  tab.click("Evidence")
  expect totals(tab) == "10, 12, 10, 0"
  expect tab.texts(css(".panel .entries time")).has("13 Mar 2026")

  for control in ["Trace", "Shared drain", "Apartment above", "Evidence"] { tab.click(control) }
  expect title(tab) == "No shared fault found" and totals(tab) == "1, 1, 2, 0"
  expect return_lines(tab)[1].ends_with("reported again 13 Mar 2026 (not listed below).")
}

test "a return that's lost to another part isn't still open, and isn't counted as taken off" {
  set_time_limit(120s)
  (cause, expected) = each(("Floor under door 806", "5, 6, 3, 1"), ("Drain stack B", "5, 6, 4, 2"))
  tab = open_tab("/")
  pick(tab, "Damp ceiling at 702, 21 Oct 2026")
  set_cause(tab, "the picked report", cause)
  pick(tab, "Damp ceiling at 702, 25 Sep 2025")
  tab.click("Evidence")
  expect title(tab) == "Drain stack B" and totals(tab) == expected
  expect not prints(tab, "off this list")
}

test "a cluster and its list both lose an unlisted return that's put down to another part" {
  set_time_limit(120s)
  tab = list_for_cluster("Main roof")
  expect totals(tab) == "4, 7, 4, 1" and return_lines(tab).any(it => it.contains("Mold"))
  pick(tab, "Mold at 1402, 26 Dec 2025")
  set_cause(tab, "the picked report", "North wall, floors 11–14")
  open_cluster(tab, "Main roof")
  expect tab.texts(css(".open .figures .returned")) == ["3 came back"]
  tab.click("Evidence")
  expect totals(tab) == "4, 7, 3, 1" and not return_lines(tab).any(it => it.contains("Mold"))
  expect not prints(tab, "off this list")
}

const set_aside_words = "There are no reports to list, since the picked report is set aside."

const no_cluster_words =
  "There are no reports to list. Trace a report, or try a longer span of days."

test "the empty list of a report that's set aside says why, and an empty ranking's gives advice" {
  set_time_limit(120s)
  tab = open_tab("/")
  pick(tab, "Drain backing up at 104, 14 Sep 2026")
  set_cause(tab, "the picked report", "Set aside")
  tab.click("Evidence")
  expect tab.texts(css(".panel .sheet > p")) == [set_aside_words, took("3 reports")]
  tab.click("Clusters")
  tab.type("Span of days", "0")
  tab.click("Evidence")
  expect tab.texts(css(".panel .sheet > p")) == [no_cluster_words]
}

test "setting the picked report aside empties its chain's list, and only trims its cluster's" {
  set_time_limit(120s)
  tab = open_tab("/")
  set_cause(tab, "the picked report", "Set aside")
  open_cluster(tab, "Drain stack B")
  expect list_heading(tab) == "Drain stack B: 16, 34, 15, 4 {took("1 report")}"
  for panel in ["Trace", "Evidence"] { tab.click(panel) }
  expect tab.texts(css(".panel .sheet > p")) == [set_aside_words, took("12 reports")]
  expect tab.count(css(".households input")) == 0
}

test "however a list comes to be empty, it suggests a longer span exactly when that fills it" {
  set_time_limit(120s)
  tab = open_tab("/")
  set_cause(tab, "the picked report", each("Not known", "Set aside"))
  for panel in ["Trace", "Clusters"] {
    var advised = false, was_empty = false
    for span in ["0", "60"] {
      tab.click(panel)
      tab.type("Span of days", span)
      tab.click("Evidence")
      is_empty = tab.count(css(".panel .entries li")) == 0
      if was_empty { expect advised == not is_empty }
      (advised, was_empty) = (prints(tab, no_cluster_words), is_empty)
      expect prints(tab, set_aside_words) == (is_empty and not advised)
    }
  }
}
