import test_tabs { BrowserTab, css, open_tab }
import ../sample/log

with test_tabs

test "a search narrows the table and the lights, and picking a row traces it" {
  tab = open_tab("/")
  tab.click("Pick another")
  expect tab.texts(css(".tally")) == ["417 reports from 102 households"]
  expect tab.count(css(".window.lit")) == 102
  tab.type(css("input[type=search]"), "light fitting")
  expect tab.texts(css(".tally")) == ["1 report from 1 household"]
  expect tab.texts(css(".window.lit .door")) == ["1401"]
  tab.click("Damp ceiling at 1401, 12 Jun 2025")
  expect tab.texts(css(".finding h2")) == ["Main roof"]
  expect tab.texts(css(".door-plate")) == ["1401", "1405", "706", "1402", "706"]
  expect tab.is_visible("One fault here could explain reports from 3 of these 4 households.")
  tab.click("Shared drain")
  expect tab.texts(css(".door-plate")) == ["1401", "1405", "1402"]
  expect tab.count(css(".face.top.shared")) == 12
  tab.click("Reports")
  expect tab.value(css("input[type=search]")) == "light fitting"
}

test "a window opens its home's layout and all its reports, despite an earlier search" {
  tab = open_tab("/")
  tab.click("Reports")
  tab.type(css("input[type=search]"), "no such words")
  expect tab.count(css(".window.lit")) == 0
  tab.click(css(".door", text: "506"))
  expect tab.texts(css(".tally")) == ["7 reports from 1 household"]
  expect tab.texts(css(".home-card li"))
    == ["Drain stack C", "North wall, floors 1–5", "Not under a roof", "602 above, 402 below"]
  expect tab.count(css("tbody .returned")) == 2
  expect tab.count(css("td", text: "Still open")) == 2
  tab.click("Show every home")
  expect tab.texts(css(".tally")) == ["417 reports from 102 households"]
}

fn open_by_keys(tab: BrowserTab, door: Str) {
  tab.type("Go to door", door)
  tab.press("enter")
}

test "the keyboard can open a home whose door is in every date, or that has no reports" {
  tab = open_tab("/")
  tab.press_in("Trace", "left")
  tab.press("enter")
  open_by_keys(tab, "202")
  expect tab.texts(css(".tally")) == ["8 reports from 1 household"]
  open_by_keys(tab, "707")
  expect tab.texts(css(".home-card li"))
    == ["Drain stack D", "North wall, floors 6–10", "Not under a roof", "803 above, 603 below"]
  expect tab.is_visible("This home has reported nothing.")
}

test "each door that's typed opens that home, with all its reports and no other's" {
  set_time_limit(300s)
  tab = open_tab("/")
  tab.click("Reports")
  for wanted in tower.homes {
    open_by_keys(tab, wanted.door)
    expect tab.texts(css(".home-card h3")) == ["Door {wanted.door}, on floor {wanted.floor}"]
    expect tab.texts(css("tbody:has(.row-link) td:nth-child(2)"))
      == log.all_reports().filter(it => it.home.id == wanted.id).map(it => it.home.door)
  }
}
