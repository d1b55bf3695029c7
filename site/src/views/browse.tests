import random
import test_tabs { BrowserTab, css, open_tab }
import ../helpers { list_heading, press_keys, set_cause, strays, tab_to }
import ../sample/log

with test_tabs

test "a search narrows the table and the lights, and picking a row traces it" {
  tab = open_tab("/")
  tab.click("Pick another")
  expect tab.texts(css(".tally")) == ["417 reports from 102 households"]
  expect tab.count(css(".window.lit")) == 102
  tab.type(css("input[type=search]"), "light fitting")
  expect tab.texts(css(".tally")) == ["1 report from 1 household"]
  expect tab.texts(css(".window.lit .door")) == ["1401"]
  tab.click("Damp ceiling at 1401, 12 Jun 2025")
  expect tab.texts(css(".finding h2")) == ["Main roof"]
  expect tab.texts(css(".door-plate")) == ["1401", "1405", "706", "1402", "706"]
  expect tab.is_visible("One fault here could explain reports from 3 of these 4 households.")
  tab.click("Shared drain")
  expect tab.texts(css(".door-plate")) == ["1401", "1405", "1402"]
  expect tab.count(css(".face.top.shared")) == 12
  tab.click("Reports")
  expect tab.value(css("input[type=search]")) == "light fitting"
}

test "a window opens its home's layout and all its reports, despite an earlier search" {
  tab = open_tab("/")
  tab.click("Reports")
  tab.type(css("input[type=search]"), "no such words")
  expect tab.count(css(".window.lit")) == 0
  tab.click(css(".door", text: "506"))
  expect tab.texts(css(".tally")) == ["7 reports from 1 household"]
  expect tab.texts(css(".home-card li"))
    == ["Drain stack C", "North wall, floors 1–5", "Not under a roof", "602 above, 402 below"]
  expect tab.count(css("tbody .returned")) == 2
  expect tab.count(css("td", text: "Still open")) == 2
  tab.click("Show every home")
  expect tab.texts(css(".tally")) == ["417 reports from 102 households"]
}

fn open_by_keys(tab: BrowserTab, door: Str) {
  tab.type("Go to door", door)
  tab.press("enter")
}

test "the keyboard can open a home whose door is in every date, or that has no reports" {
  tab = open_tab("/")
  tab.press_in("Trace", "left")
  tab.press("enter")
  open_by_keys(tab, "202")
  expect tab.texts(css(".tally")) == ["8 reports from 1 household"]
  open_by_keys(tab, "707")
  expect tab.texts(css(".home-card li"))
    == ["Drain stack D", "North wall, floors 6–10", "Not under a roof", "803 above, 603 below"]
  expect tab.is_visible("This home has reported nothing.")
}

test "each door that's typed opens that home, with all its reports and no other's" {
  set_time_limit(300s)
  tab = open_tab("/")
  tab.click("Reports")
  for wanted in tower.homes {
    open_by_keys(tab, wanted.door)
    expect tab.texts(css(".home-card h3")) == ["Door {wanted.door}, on floor {wanted.floor}"]
    expect tab.texts(css("tbody:has(.row-link) td:nth-child(2)"))
      == log.all_reports().filter(it => it.home.id == wanted.id).map(it => it.home.door)
  }
}

const causes_switch = "Only reports with a cause"

test "the table shows each recorded cause, and can be limited to those that have one" {
  set_time_limit(120s)
  tab = open_tab("/")
  set_cause(tab, strays[0], "Set aside")
  set_cause(tab, "the picked report", "Floor under door 807")
  set_cause(tab, "Damp ceiling at 703, 13 Mar 2026", "Drain stack B")
  set_cause(tab, "Damp ceiling at 703, 13 Mar 2026", "Not known")
  tab.click("Reports")
  expect tab.texts(css(".tally")) == ["417 reports from 102 households"]
  tab.click(causes_switch)
  expect tab.texts(css("tbody td:nth-child(2)")) == ["703", "1406"]
  expect tab.texts(css("tbody .cause")) == ["Cause: Floor under door 807", "Cause: Set aside"]
  expect tab.texts(css(".window.lit .door")) == ["703", "1406"]

  // As with a search, the limit mustn't hide the reports of a home that's opened.
  tab.click(css(".door", text: "506"))
  expect tab.texts(css(".tally")) == ["7 reports from 1 household"]
  tab.click(causes_switch)
  expect tab.texts(css(".tally")) == ["0 reports from 0 households"]
  expect not tab.has_text(css(".panel"), "This home has reported nothing.")
}

test "clearing all causes asks first, and can be done by keyboard" {
  set_time_limit(120s)
  tab = open_tab("/")
  for report in strays { set_cause(tab, report, "Set aside") }
  tab.click("Reports")
  tab.click(causes_switch)
  tab.click("Clear all causes")
  if each(false, true) { tab.press("escape") } else { tab.click("Cancel") }
  expect tab.count(css("tbody .cause")) == 3
  press_keys(tab, "enter")
  tab_to(tab, "Clear them")
  press_keys(tab, "enter")
  expect tab.count(css("tbody .cause")) == 0 and tab.is_focused("Clear all causes")
  expect list_heading(tab) == "Drain stack B: 10, 12, 10, 0"
}

fn tally_for(tab: BrowserTab, typed: Str) -> Text {
  tab.type(css("input[type=search]"), typed)
  tab.texts(css(".tally"))[0]
}

test "a search for a date finds just the reports made then, and no search reads the status" {
  set_time_limit(120s)
  tab = open_tab("/")
  tab.click("Reports")
  for (typed, expected) in [
    ("Mar 2026", "23 reports from 18 households"),
    ("mar 2026", "23 reports from 18 households"),
    ("Mar 2025", "19 reports from 17 households"),
    ("703 Mar", "3 reports from 1 household"),
    ("mold", "44 reports from 36 households"),
    ("5 Mar 2026", "1 report from 1 household"),
  ] {
    expect tally_for(tab, typed) == expected
  }

  expect tab.is_visible("Damp ceiling at 703, 5 Mar 2026")
  expect tab.texts(css(".window.lit .door")) == ["703"]
}

test "a search for a date keeps to the open home, and a day with a leading zero is only a word" {
  set_time_limit(120s)
  tab = open_tab("/")
  tab.click("Reports")
  open_by_keys(tab, "703")
  expect tab.texts(css(".tally")) == ["7 reports from 1 household"]
  for (typed, expected) in [
    ("Mar 2026", "2 reports from 1 household"),
    ("13 Mar 2026", "1 report from 1 household"),
    ("3 Mar 2026", "0 reports from 0 households"),
    ("03 Mar 2026", "2 reports from 1 household"),
  ] {
    expect tally_for(tab, typed) == expected
  }
}

fn tally_of(reports: [Report]) -> Text {
  homes = Set.of(reports.map(it => it.home.door)).size
  "{reports.size.with_noun("report", "reports")} from {homes.with_noun("household", "households")}"
}

test "every month, and a day of each, finds what the log has for it, however it's typed" {
  set_time_limit(300s)
  var rng = random.new(1)
  tab = open_tab("/")
  tab.click("Reports")
  for year in 2025..=2026 {
    for month, name in "Jan Feb Mar Apr May Jun Jul Aug Sep Oct Nov Dec".split(' ').list() {
      in_month = log.all_reports().filter(report => {
        date = calendar.date_of(report.day)
        date.year == year and date.month == month + 1
      })

      // One digit is also in later days, in doors, and perhaps in the year.
      day = 1 + rng.below(9)
      on_day = in_month.filter(it => calendar.date_of(it.day).day == day)
      for (date, expected) in [("{name} {year}", in_month), ("{day} {name} {year}", on_day)] {
        spellings: List<Text> = [
          date,
          date.lower_ascii(),
          " {date.upper_ascii().replace(" ", "  ")} ",
        ]
        expect tally_for(tab, spellings[rng.below(3)]) == tally_of(expected)
        expect not tab.is_visible("This home has reported nothing.")
      }
    }
  }
}

test "any other search finds the reports that have its words, other than in their status" {
  set_time_limit(120s)
  tab = open_tab("/")
  tab.click("Reports")
  for typed in [
    "Marked", "fixed", "still open", "Mar", "mold Mar 2026", "703 Mar 2026", "2026-03",
  ] {
    expected = log.all_reports().filter(it => {
      dates = "{calendar.date_text(it.day)} {calendar.date_of(it.day)}"
      row = "{it.symptom.label} {it.description} {it.home.door} {dates}".lower_ascii()
      typed.lower_ascii().split(' ').list().all(word => row.contains(word))
    })

    expect tally_for(tab, typed) == tally_of(expected)
  }
}

test "the filters keep their choices, and still apply, under a search for a date" {
  set_time_limit(120s)
  tab = open_tab("/")
  set_cause(tab, "the picked report", "Drain stack B")
  tab.click("Reports")
  expect tally_for(tab, "5 Mar 2026") == "1 report from 1 household"
  for control in ["Filter by Status", "Still open"] { tab.click(control) }
  tab.press("escape")
  expect tab.texts(css(".tally")) == ["0 reports from 0 households"]
  expect tally_for(tab, "Mar 2026") == tally_of(log.all_reports().filter(it => {
    calendar.month_text(it.day) == "Mar 2026" and it.fixed_on is none
  }))

  // The one report that has a cause was marked fixed.
  tab.click(causes_switch)
  for typed in ["Mar 2026", ""] {
    expect tally_for(tab, typed) == "0 reports from 0 households"
  }
}
