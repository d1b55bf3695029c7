import test_tabs { BrowserTab, css, open_tab, role }
import ./helpers { clear_all_causes, list_heading, open_with_ticks, set_cause, strays, tick, took }

with test_tabs

const whole = "Drain stack B: 10, 12, 10, 0"
const trimmed: Text = "Drain stack B: 8, 9, 8, 0 {took("3 reports")}"

const unsaved_warning =
  "The causes couldn't be saved. They apply in this tab, and will be lost with it."

const unreadable_warning = "The saved causes couldn't be read, so every cause is “Not known”."

fn storage_warnings(tab: BrowserTab) -> List<Text> { tab.texts(css(".storage-warning")) }

fn set_strays_aside(tab: BrowserTab) {
  tab.click("Trace")
  for report in strays { set_cause(tab, report, "Set aside") }
}

fn named_doors(tab: BrowserTab) -> List<Text> {
  tab.click("Evidence")
  who = tab.texts(css(".panel .entries strong")).map(it => Text(it.cut(':').0))
  tab.click("Trace")
  Set.of(who.filter_map(it => it.cut_text("door ").1.map(door => Text(door)))).keys()
}

test "causes reach another tab, outlast a reload, can be cleared, and apply even if unsaved" {
  set_time_limit(120s)
  first = open_tab("/")
  first.click("Evidence")
  tick(first, "703")
  second = open_tab("/")
  set_strays_aside(first)
  expect list_heading(second) == trimmed
  expect list_heading(open_tab("/", browser: "new")) == whole
  first.reload()
  expect list_heading(first) == trimmed and storage_warnings(first).is_empty()
  for control in ["Reports", "Only reports with a cause"] { first.click(control) }
  expect first.texts(css("tbody td:nth-child(2)")) == ["1303", "1007", "1406"]

  clear_all_causes(first)
  for tab in [first, second] {
    expect list_heading(tab) == whole and named_doors(tab) == ["703"]
  }

  first.set_storage_full(true)
  set_strays_aside(first)
  expect list_heading(first) == trimmed and storage_warnings(first) == [unsaved_warning]
  expect list_heading(second) == whole and storage_warnings(second).is_empty()
  for tab in [first, second] { expect named_doors(tab) == ["703"] }
}

test "tabs that take turns keep each other's causes, even one that hadn't heard" {
  set_time_limit(120s)
  (first, second) = (open_tab("/"), open_tab("/"))
  set_cause(first, strays[0], "Set aside")
  only_first = first.stored(:unsent, "causes")
  set_cause(second, strays[1], "Set aside")
  both = first.stored(:unsent, "causes")
  first.store(:unsent, "causes", only_first)
  first.store(:unsent, "causes", both, is_heard: false)
  set_cause(first, strays[2], "Set aside")
  for tab in [first, second] { expect list_heading(tab) == trimmed }
}

test "once there's room again, the next cause saves the unsaved ones too" {
  set_time_limit(120s)
  tab = open_tab("/")
  tab.set_storage_full(true)
  for report in strays[..2] { set_cause(tab, report, "Set aside") }
  tab.set_storage_full(false)
  set_cause(tab, strays[2], "Set aside")
  expect storage_warnings(tab).is_empty()
  tab.reload()
  expect list_heading(tab) == trimmed
}

test "causes can be cleared when storage is full, whether or not they were saved" {
  set_time_limit(120s)
  tab = open_tab("/")
  was_full = each(false, true)
  tab.set_storage_full(was_full)
  set_cause(tab, strays[0], "Set aside")
  tab.set_storage_full(true)
  clear_all_causes(tab)
  expect list_heading(tab) == whole

  // A tab whose save has failed doesn't follow the others, so its warning stays.
  expect storage_warnings(tab).size == if was_full { 1 } else { 0 }
  tab.reload()
  expect list_heading(tab) == whole
}

test "a change applies when it brings a tab's unsaved causes back to what they once were" {
  set_time_limit(120s)
  (tab, other) = (open_tab("/"), open_tab("/"))
  tab.set_storage_full(true)
  set_cause(tab, strays[0], "Set aside")
  tab.set_storage_full(false)
  set_cause(other, strays[0], "Set aside")
  if each(false, true) { clear_all_causes(tab) } else { set_cause(tab, strays[0], "Not known") }
  expect list_heading(tab) == whole

  // The other tab follows, or else this one says that its causes aren't saved.
  expect (list_heading(other) == whole) == storage_warnings(tab).is_empty()
}

test "every choice of every report is read back as it was saved" {
  for logged in log.all_reports() {
    for cause in causes.choices(logged) {
      kept = Notebook { causes: Map.of([logged], it => (it.id, cause)) }
      expect read_notebook(json.encode(kept)) == kept
    }
  }
}

// Report 249 is the damp ceiling at 703, which isn't under a roof.
test "saved causes are unreadable if any is one that no member could have chosen" {
  expect read_notebook(`{"causes":[[249,"set_aside"]]}`) is not none
  expect read_notebook(
    each(
      "",
      `{}`,
      `{"causes":[[249,"set_aside"],[418,"set_aside"]]}`,
      `{"causes":[[249,{"part":{"roof":"main"}}]]}`,
      `{"causes":[[249,{"part":{"floor_of":999}}]]}`,
    )
  ) is none
}

test "if the saved causes can't be read, none applies, and the page says so until they're replaced" {
  set_time_limit(300s)
  tab = open_with_ticks()
  tab.store(:unsent, "causes", `{"causes":[[249,{"part":{"drain":"b"}}]]}`)
  expect tab.count(css(".recorded")) == 2 and storage_warnings(tab).is_empty()
  (damaged, is_cleared) = each(("\{", true), (`{"causes":[[249,{"part":{"roof":"main"}}]]}`, false))
  tab.store(:unsent, "causes", damaged)
  tab.reload()
  expect list_heading(tab) == whole and tab.count(css(".recorded")) == 0
  expect storage_warnings(tab) == [unreadable_warning]
  if is_cleared { clear_all_causes(tab) } else { set_cause(tab, strays[0], "Drain stack B") }
  expect storage_warnings(tab).is_empty()
    and named_doors(tab) == ["1406", "104", "207", "703", "808"]
}

test "a cause applies even if the saved ones can neither be read nor replaced" {
  set_time_limit(120s)
  tab = open_tab("/")
  tab.store(:unsent, "causes", "\{")
  tab.set_storage_full(true)
  set_strays_aside(tab)
  expect list_heading(tab) == trimmed and storage_warnings(tab) == [unsaved_warning]
}

test "causes in any tab leave alone even the ticks that couldn't be saved" {
  set_time_limit(120s)
  (tab, other) = (open_with_ticks(), open_tab("/"))
  tab.set_storage_full(true)
  tab.click("Evidence")
  tick(tab, "406")
  tab.click("Trace")
  tab.set_storage_full(each(false, true))
  for member in [tab, other] {
    set_strays_aside(member)
    clear_all_causes(member)
    expect named_doors(tab) == ["1406", "104", "207", "406", "703", "808"]
    expect named_doors(other) == ["1406", "104", "207", "703", "808"]
  }
}

test "on a phone, a cause can be tapped in, and the warning is in sight but isn't printed" {
  set_time_limit(120s)
  tab = open_tab("/")
  tab.resize(360, 740)
  tab.set_storage_full(true)
  tab.tap("Cause of {strays[2]}")
  tab.tap(role(:option, "Set aside"))
  expect tab.texts(css(".taken-off .door-plate")) == ["1303"]
  expect 0.0 <= tab.bounding_box(css(".storage-warning")).y < 740.0
  for panel in ["Reports", "Trace", "Clusters"] {
    tab.click(panel)
    expect not tab.overflows_horizontally(css("html"))
    expect not tab.overflows_horizontally(css(".panel"))
  }

  tab.set_printing(true)
  expect not tab.screen().contains("saved")
}
