import test_tabs { BrowserTab, css, open_tab, role }
import ../helpers {
  closing_note, list_heading, pick, press_keys, prints, return_lines, set_cause, sheet_text, strays,
  tab_to, took,
}

with test_tabs

fn offered(tab: BrowserTab, report: Str) -> List<Text> {
  tab.click("Cause of {report}")
  found = tab.texts(role(:option))
  tab.press("escape")
  found
}

fn chain_doors(tab: BrowserTab) -> Text { tab.texts(css(".chain .door-plate")).join(" ") }

test "a report starts as not known, and a floor among its choices is named by its door" {
  tab = open_tab("/")
  expect tab.texts(css(".cause > button")) == List.filled(13, "Not known")
  expect offered(tab, "the picked report")
    == ["Not known", "Set aside", "Drain stack B", "Floor under door 807", "Floor under door 703"]
}

test "reports that are set aside leave the counts, the drawing, the list and its returns" {
  set_time_limit(120s)
  tab = open_tab("/")
  for report in strays { set_cause(tab, report, "Set aside") }
  expect tab.texts(css(".funnel strong")) == ["413", "12", "4", "+4"]
  expect tab.texts(css(".window.lit .door")).join(" ") == "104 207 406 504 703 808 1007 1206"
  expect tab.count(css(".timeline rect")) == 417 and tab.count(css(".timeline .lit")) == 9
  expect tab.texts(css(".chain .returned")).last() == "Back 206 days after it was marked fixed"
  expect list_heading(tab) == "Drain stack B: 8, 9, 8, 0 {took("3 reports")}"
  tab.click("Evidence")
  expect tab.texts(css(".households label"))[0] == "104 A"
  expect return_lines(tab)
    .has("Household G: Sewage smell, marked fixed 24 Aug 2025, reported again 18 Mar 2026.")
}

fn returns_in_table(tab: BrowserTab, door: Str) -> List<Text> {
  tab.click(css(".door", text: door))
  tab.texts(css("tbody tr:has(.returned) td:nth-child(3)"))
}

test "a picked report that's set aside has no list, and the next report is the return" {
  set_time_limit(120s)
  tab = open_tab("/")
  expect returns_in_table(tab, "104")[0] == "14 Sep 2026"
  before = returns_in_table(tab, "104")
  tab.click("Drain backing up at 104, 14 Sep 2026")
  set_cause(tab, "the picked report", "Set aside")
  expect tab.texts(css(".finding h2")) == ["This report is set aside"]
  expect chain_doors(tab) == "" and tab.count(css(".window.lit")) == 0
  tab.click("Make the evidence list")
  expect prints(tab, "no reports to list") and tab.is_disabled("Print")

  after = returns_in_table(tab, "104")
  expect after[0] == "5 Oct 2026" and after[1..] == before[1..]
  expect tab.is_visible("Drain backing up at 104, 14 Sep 2026")
  pick(tab, "Damp ceiling at 703, 5 Mar 2026")
  expect list_heading(tab) == "Drain stack B: 10, 12, 10, 0"
  tab.click("Evidence")
  expect return_lines(tab).last()
    == "Household B: Drain backing up, marked fixed 18 Feb 2026, reported again 5 Oct 2026 (not listed below)."
}

test "the drawing stops marking a return when the repair before it is set aside" {
  set_time_limit(120s)
  tab = open_tab("/")
  pick(tab, "Drain backing up at 406, 11 Mar 2025")
  set_cause(tab, "the picked report", "Set aside")
  pick(tab, "Damp ceiling at 703, 5 Mar 2026")
  expect tab.texts(css(".window:has(.came-back) .door")).join(" ") == "104 207 703 808 1007"
}

test "the terrace's leak is headed by the terrace once both its reports are put down to it" {
  set_time_limit(120s)
  tab = open_tab("/")
  pick(tab, "Damp ceiling at 1001, 28 Jul 2025")
  set_cause(tab, "the picked report", "Terrace roof")
  expect tab.texts(css(".finding h2")) == ["Drain stack B"]
  expect tab.is_visible("One fault here could explain reports from 3 of these 4 households.")
  set_cause(tab, "Damp ceiling at 1008, 29 Jul 2025", "Terrace roof")
  expect list_heading(tab) == "Terrace roof: 2, 2, 0, 0 {took("2 reports")}"
  tab.click("Clusters")
  expect tab.texts(css(".figures"))[0] == "16 households · 5 outbreaks · 32 reports · 16 came back"
  expect list_heading(tab) == "Drain stack B: 16, 32, 16, 4 {took("3 reports")}"
}

test "a cause holds even when symptoms needn't fit" {
  set_time_limit(120s)
  tab = open_tab("/")
  pick(tab, "Damp ceiling at 1008, 29 Jul 2025")
  for control in ["Only symptoms that fit", "Follow links of links"] { tab.click(control) }
  expect tab.count(css(".chain li")) == 7
  heating = tab.name_of(css(".chain [aria-label*='No heating at 704']"))
  expect offered(tab, heating.replace("Cause of ", "")) == ["Not known", "Set aside"]
  set_cause(tab, "the picked report", "Terrace roof")
  expect chain_doors(tab) == "1001 1008"
  expect tab.texts(css(".chain time")) == ["28 Jul 2025", "29 Jul 2025"]
  expect tab.texts(css(".taken-off h4")) == ["5 reports taken off this chain"]
  expect tab.count(css(".taken-off li")) == 5
}

test "a report that's put down to its own floor doesn't put its door on the list" {
  set_time_limit(120s)
  tab = open_tab("/")
  pick(tab, "Water on the floor at 602, 9 May 2025")
  expect list_heading(tab) == "Drain stack C: 2, 2, 2, 0"
  set_cause(tab, "the picked report", "Floor under door 602")
  expect list_heading(tab) == "Floor between two apartments: 2, 2, 2, 0"
  tab.click("Evidence")
  printed = sheet_text(tab)
  expect not printed.contains("602") and not printed.contains("506")
}

fn taken_off(tab: BrowserTab) -> List<Text> {
  (doors, causes) = (tab.texts(css(".taken-off .door-plate")), tab.texts(css(".taken-off button")))
  List.filled_by(doors.size, at => "{doors[at]}: {causes[at]}")
}

test "by keyboard, a report takes off one that it led to, and can be put back from there" {
  set_time_limit(120s)
  smell = "Cause of Sewage smell at 1007, 18 Mar 2026"
  tab = open_tab("/")
  tab_to(tab, smell)
  press_keys(tab, "enter down enter")
  expect taken_off(tab) == ["1007: Set aside", "1206: Not known"]
  expect tab.is_focused(smell)
  expect list_heading(tab) == "Drain stack B: 9, 10, 9, 0 {took("2 reports")}"
  tab_to(tab, smell)
  press_keys(tab, "enter up enter")
  expect not tab.is_visible(css(".taken-off")) and tab.is_focused(smell)
  expect list_heading(tab) == "Drain stack B: 10, 12, 10, 0"
}

test "the arrow keys record nothing on their way to a choice" {
  tab = open_tab("/")
  tab.focus("Cause of Damp ceiling at 703, 13 Mar 2026")
  for key in ["down", "down", "down", "escape"] {
    tab.press(key)
    expect tab.count(css(".chain li")) == 12 and tab.count(css(".recorded")) == 0
  }
}

test "setting the picked report aside takes off its whole chain, and the empty sheet says so" {
  set_time_limit(120s)
  tab = open_tab("/")
  set_cause(tab, "Damp ceiling at 703, 5 Mar 2026", "Set aside")
  expect taken_off(tab).size == 12 and taken_off(tab)[6] == "703: Set aside"
  tab.click("Evidence")
  expect closing_note(tab) == took("12 reports")
  tab.click("Trace")
  set_cause(tab, "the picked report", "Not known")
  expect list_heading(tab) == "Drain stack B: 10, 12, 10, 0"
}

test "a cause that takes nothing off adds its line, and leaves the rest of the sheet word for word" {
  set_time_limit(120s)
  tab = open_tab("/")
  tab.click("Evidence")
  before = sheet_text(tab)
  tab.click("Trace")
  set_cause(tab, "the picked report", "Drain stack B")
  expect tab.texts(css(".recorded > button")) == ["Drain stack B", "Drain stack B"]
  tab.click("Evidence")
  line = "Cause found by the council: Drain stack B."
  expect tab.texts(css(".panel .found")) == [line]
  expect sheet_text(tab).replace(" {line}", "") == before
}
