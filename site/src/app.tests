import test_tabs { BrowserTab, css, open_tab, wait }
import ./helpers {
  open_cluster, open_panel_name, open_with_ticks, press_keys, tab_to, tick, title, totals,
}

with test_tabs

// A page test can't press Print, so test/print.mjs does that, on another list.
test "README.md's example runs as shown" {
  set_time_limit(120s)
  tab = open_tab("/")
  tab.click("Reports")
  tab.type("Go to door", "1301")
  tab.press("enter")
  tab.click("Leaking window at 1301, 24 Jan 2025")
  expect open_panel_name(tab) == "Trace" and tab.count(css(".window.lit")) == 3
  tab.click("Make the evidence list")
  expect title(tab) == "West wall, floors 11–14" and totals(tab) == "3, 3, 3, 1"
  tick(tab, "1301")
  expect tab.texts(css(".panel .entries strong"))
    == ["Household A, door 1301: Leaking window", "Household B: Damp wall", "Household C: Mold"]
  expect tab.count(css(".panel .withheld")) == 2 and not tab.is_disabled("Print")
}

test "every panel fits a phone, and opens at its top" {
  set_time_limit(120s)
  tab = open_with_ticks()
  tab.resize(360, 740)
  for panel in ["Reports", "Trace", "Evidence", "Clusters"] {
    tab.click(panel)
    expect not tab.overflows_horizontally(css("html"))
    expect not tab.overflows_horizontally(css(".panel"))
  }

  open_cluster(tab, "Terrace roof")
  tab.click("Make the evidence list")
  wait(1s)
  expect tab.bounding_box(css("[role=tablist]")).y >= -1.0
}

test "the widest search chains the whole log, and still counts each household once" {
  set_time_limit(120s)
  tab = open_tab("/")
  tab.click("Only symptoms that fit")
  tab.type("Span of days", "60")
  tab.click("Make the evidence list")
  expect totals(tab).starts_with("102, 417, ")
}

test "going past Clusters by keyboard keeps the chain's list, and opening it gives the cluster's" {
  set_time_limit(120s)
  tab = open_tab("/")
  tab.focus("Trace")
  press_keys(tab, "right right enter")
  expect totals(tab) == "10, 12, 10, 0"
  press_keys(tab, "left right enter")
  expect totals(tab) == "10, 12, 10, 0"
  if each(false, true) {
    press_keys(tab, "left enter right enter")
  } else {
    for panel in ["Clusters", "Evidence"] { tab.click(panel) }
  }

  expect totals(tab) == "16, 35, 16, 4"
}

// The open panel, and how many reports the browser's Print would list.
fn outcome(tab: BrowserTab) -> (Text, Int) {
  (open_panel_name(tab), tab.count(css(".printout .entries li")))
}

test "from any panel to any other, every way by keyboard gives the same list as a click" {
  set_time_limit(300s)
  (arrow, jump, opener) = each(("right", "home", "enter"), ("left", "end", "space"))
  tab = open_tab("/")
  for (looked_at, from) in [
    ("Trace", "Reports"), ("Trace", "Trace"), ("Trace", "Evidence"),
    ("Clusters", "Reports"), ("Clusters", "Clusters"), ("Clusters", "Evidence"),
  ] {
    for to in Panel.all.map(it => it.label) {
      for panel in [looked_at, from, to] { tab.click(panel) }
      clicked = outcome(tab)
      expect clicked.0 == to and clicked.1 is 12 | 35
      for first_key in [arrow, jump] {
        for panel in [looked_at, from] { tab.click(panel) }
        tab.press(first_key)
        for _ in Panel.all {
          if not tab.is_focused(to) { tab.press(arrow) }
        }

        tab.press(opener)
        expect outcome(tab) == clicked
      }
    }
  }
}

test "the arrows, Home and End move round the tabs, and open nothing" {
  tab = open_tab("/")
  tab.focus("Trace")
  for (key, reached) in [
    ("right", "Clusters"), ("end", "Evidence"), ("right", "Reports"), ("left", "Evidence"),
    ("home", "Reports"),
  ] {
    tab.press(key)
    expect tab.is_focused(reached) and outcome(tab) == ("Trace", 12)
  }

  press_keys(tab, "enter tab")
  expect tab.is_focused(css(".panel")) and tab.name_of(css(".panel")) == "Reports"
}

test "the keyboard alone can reach the list of another cluster, and of another chain" {
  set_time_limit(120s)
  tab = open_tab("/")
  tab.focus("Trace")
  press_keys(tab, "right enter")
  tab_to(tab, css(".summary", showing: "West wall"))
  tab.press("enter")
  tab_to(tab, "Make the evidence list")
  tab.press("enter")
  expect totals(tab) == "6, 12, 7, 3"

  tab.focus("Evidence")
  press_keys(tab, "home enter")
  tab_to(tab, "Go to door")
  press_keys(tab, "1 3 0 1 enter")
  tab_to(tab, "Leaking window at 1301, 24 Jan 2025")
  tab.press("enter")
  tab_to(tab, "Make the evidence list")
  tab.press("enter")
  expect totals(tab) == "3, 3, 3, 1"
}

test "aimless clicking breaks nothing" {
  set_time_limit(120s)
  open_tab("/").run_random_steps(60)
}
