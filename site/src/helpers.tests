// The steps and questions that the page tests share.
import json { Json }
import test_tabs { BrowserTab, css, open_tab, role }
import ./rules/helpers { home }
import ./rules/layout { HomeId }
import ./rules/reports { Cause, ReportId }

// Some ticks for tests to start from, so that lists have both named and withheld households.
const agreeing_doors = "104 107 207 303 506 608 703 808 1001 1101 1203 1301 1401 1406"

pub const agreeing: List<HomeId> = agreeing_doors.split(' ').list().map(door => home(door).id)

pub fn open_with_ticks(homes: [HomeId] = agreeing) -> BrowserTab {
  numbers = homes.map(id => "{Int(id)}").join(",")
  tab = open_tab("/")
  tab.store(:unsent, "consent", "\{\"agreed\":[{numbers}]}")
  tab
}

// The boxes are in the Evidence panel, which has to be open.
pub fn is_ticked(tab: BrowserTab, door: Str) -> Bool { tab.is_checked(box_for(door)) }

// The doors are written as in "104 703". Each box has to change, so no step passes by doing
// nothing.
pub fn tick(tab: BrowserTab, doors: Str) { change_boxes(tab, doors, true) }

pub fn untick(tab: BrowserTab, doors: Str) { change_boxes(tab, doors, false) }

fn change_boxes(tab: BrowserTab, doors: Str, has_agreed: Bool) {
  for door in doors.split(' ') {
    expect is_ticked(tab, door) != has_agreed
    tab.click(box_for(door))
  }
}

fn box_for(door: Str) -> Text { "Door {door} has agreed" }

pub fn ticked_doors(tab: BrowserTab) -> Text {
  tab.texts(css(".households input:checked + strong")).join(" ")
}

// A report is named as in "Damp ceiling at 703, 5 Mar 2026".
pub fn pick(tab: BrowserTab, report: Str) { tab.click(css("rect[data-tip='{report}']")) }

pub fn open_cluster(tab: BrowserTab, name: Str) {
  tab.click("Clusters")
  tab.click(css(".summary strong", text: name))
}

pub fn set_cause(tab: BrowserTab, report: Str, cause: Str) {
  tab.click("Cause of {report}")
  tab.click(role(:option, cause))
}

// This ends in Trace.
pub fn clear_all_causes(tab: BrowserTab) {
  for control in ["Reports", "Clear all causes", "Clear them", "Trace"] { tab.click(control) }
}

data Stored { causes: Map<ReportId, Cause> }
Stored is Json

// Replaces all the causes at once, and the tab hears of it as it would of another tab's change.
pub fn store_causes(tab: BrowserTab, causes: Map<ReportId, Cause>) {
  tab.store(:unsent, "causes", json.encode(Stored { causes }))
}

// The opening chain's reports that aren't from the cracked stack.
pub const strays: List<Text> = [
  "Drain backing up at 1406, 13 Feb 2026",
  "Sewage smell at 1007, 1 Mar 2026",
  "Drain backing up at 1303, 10 Mar 2026",
]

fn only_text(tab: BrowserTab, selector: Str) -> Text {
  [text] = tab.texts(css(selector)) else panic("just one element should match")
  text
}

pub fn open_panel_name(tab: BrowserTab) -> Text { only_text(tab, "[role=tab][aria-selected=true]") }

pub fn open_cluster_name(tab: BrowserTab) -> Text { only_text(tab, ".open .summary strong") }

// This and the next five read the sheet in the Evidence panel, which has to be open.
pub fn sheet_text(tab: BrowserTab) -> Text { only_text(tab, ".panel .sheet") }

pub fn prints(tab: BrowserTab, words: Str) -> Bool { tab.has_text(css(".panel .sheet"), words) }

pub fn title(tab: BrowserTab) -> Text { only_text(tab, ".panel .sheet h2") }

// These are Households, Reports, Came back and Still open.
pub fn totals(tab: BrowserTab) -> Text { tab.texts(css(".panel .totals dd")).join(", ") }

pub fn return_lines(tab: BrowserTab) -> List<Text> { tab.texts(css(".panel .returns li")) }

pub fn closing_note(tab: BrowserTab) -> Text { only_text(tab, ".panel .method") }

// The title, the totals and any end to the closing note. It goes back to the panel that was open.
pub fn list_heading(tab: BrowserTab) -> Text {
  panel = open_panel_name(tab)
  tab.click("Evidence")
  ending = closing_note(tab).cut_text("the household has agreed.").1
    else panic("the note speaks of agreement")
  heading = "{title(tab)}: {totals(tab)}{ending}"
  tab.click(panel)
  heading
}

pub fn took(reports: Str) -> Text { "The council's own inquiries took {reports} off this list." }

// Presses Tab until it comes to the target.
pub fn tab_to(tab: BrowserTab, target: Str) {
  for _ in 0..80 {
    if tab.is_focused(target) { return }
    tab.press("tab")
  }

  panic("the keyboard didn't reach it")
}

pub fn press_keys(tab: BrowserTab, keys: Str) {
  for key in keys.split(' ') { tab.press(key) }
}
