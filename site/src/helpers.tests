// Steps that the page tests share.
import json { Json }
import test_tabs { BrowserTab, css, open_tab, role }
import ./rules/helpers { home }
import ./rules/layout { HomeId }
import ./rules/reports { Cause, ReportId }

// Some ticks for tests to start from, so that lists have both named and withheld households.
const agreeing_doors = "104 107 207 303 506 608 703 808 1001 1101 1203 1301 1401 1406"

pub const agreeing: List<HomeId> = agreeing_doors.split(' ').list().map(door => home(door).id)

pub fn open_with_ticks(homes: [HomeId] = agreeing) -> BrowserTab {
  numbers = homes.map(id => "{Int(id)}").join(",")
  tab = open_tab("/")
  tab.store(:unsent, "consent", "\{\"agreed\":[{numbers}]}")
  tab
}

// A report is named as in "Damp ceiling at 703, 5 Mar 2026".
pub fn pick(tab: BrowserTab, report: Str) { tab.click(css("rect[data-tip='{report}']")) }

pub fn set_cause(tab: BrowserTab, report: Str, cause: Str) {
  tab.click("Cause of {report}")
  tab.click(role(:option, cause))
}

data Stored { causes: Map<ReportId, Cause> }
Stored is Json

// Replaces all the causes at once, and the tab hears of it as it would of another tab's change.
pub fn store_causes(tab: BrowserTab, causes: Map<ReportId, Cause>) {
  tab.store(:unsent, "causes", json.encode(Stored { causes }))
}

// The opening chain's reports that aren't from the cracked stack.
pub const strays: List<Text> = [
  "Drain backing up at 1406, 13 Feb 2026",
  "Sewage smell at 1007, 1 Mar 2026",
  "Drain backing up at 1303, 10 Mar 2026",
]

// The title, then Households, Reports, Came back and Still open, and any end to the closing note.
pub fn list_heading(tab: BrowserTab) -> Text {
  open_panel = tab.texts(css("[role=tab][aria-selected=true]"))[0]
  tab.click("Evidence")
  title = tab.texts(css(".panel .sheet h2"))[0]
  totals = tab.texts(css(".panel .totals dd")).join(", ")
  ending = tab.texts(css(".panel .method"))[0].cut_text("the household has agreed.").1
    else panic("the note speaks of agreement")
  tab.click(open_panel)
  "{title}: {totals}{ending}"
}

pub fn took(reports: Str) -> Text { "The council's own inquiries took {reports} off this list." }

// Presses Tab until it comes to the target.
pub fn tab_to(tab: BrowserTab, target: Str) {
  for _ in 0..80 {
    if tab.is_focused(target) { return }
    tab.press("tab")
  }

  panic("the keyboard didn't reach it")
}

pub fn press_keys(tab: BrowserTab, keys: Str) {
  for key in keys.split(' ') { tab.press(key) }
}
