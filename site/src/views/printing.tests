import test_tabs { css, open_tab }
import ../sample/tower

with test_tabs

test "a cluster's list has its totals, its returns, and details only by agreement" {
  tab = open_tab("/")
  tab.click("Clusters")
  tab.click(css("strong", text: "Floor under door 602"))
  tab.click("Make the evidence list")
  expect tab.texts(css(".panel .sheet h2")) == ["Floor between two apartments"]
  expect tab.texts(css(".panel .totals dd")) == ["2", "7", "4", "3"]
  expect tab.texts(css(".panel .returns li")) == [
    "Household B: Water on the floor, marked fixed 14 May 2025, reported again 12 Jan 2026.",
    "Household A, door 506: Damp ceiling, marked fixed 16 May 2025, reported again 15 Jan 2026.",
    "Household A, door 506: Damp ceiling, marked fixed 29 Jan 2026, reported again 24 Aug 2026.",
    "Household B: Water on the floor, marked fixed 16 Jan 2026, reported again 30 Aug 2026.",
  ]
  expect tab.texts(css(".panel .entries time")).join(", ")
    == "6 May 2025, 9 May 2025, 12 Jan 2026, 15 Jan 2026, 24 Aug 2026, 27 Aug 2026, 30 Aug 2026"
  expect tab.texts(css(".panel .entries small"))[3..6] == [
    "Back 244 days after it was marked fixed. This time: Marked fixed 29 Jan 2026.",
    "Back 207 days after it was marked fixed. This time: Still open.",
    "Still open.",
  ]
  expect tab.count(css(".panel .withheld")) == 3
  printed = tab.texts(css(".panel .sheet"))[0]
  expect printed.contains("Nobody has come.")
  expect not printed.contains("602") and not printed.contains("A puddle creeps")
}

test "the list is of the chain or the cluster, whichever was looked at last" {
  tab = open_tab("/")
  tab.click("Make the evidence list")
  expect tab.texts(css(".panel .totals dd")) == ["10", "12", "10", "0"]
  for panel in ["Clusters", "Reports", "Evidence"] { tab.click(panel) }
  expect tab.texts(css(".panel .totals dd"))[..3] == ["16", "35", "16"]
}

test "there's nothing to print when there's no cluster" {
  tab = open_tab("/")
  tab.click("Clusters")
  tab.type("Span of days", "0")
  tab.click("Evidence")
  expect tab.is_disabled("Print") and tab.has_text(css(".panel .sheet"), "no reports to list")
}

// Every door number in the text. A number after "Back" is a count of days.
fn doors_in(text: Str) -> Text {
  spaced = text.replace("Back ", "Back").replace(":", " ").replace(",", " ").replace("\n", " ")
  tower.homes.map(it => it.door).filter(door => spaced.contains(" {door} ")).join(" ")
}

test "the browser's own Print gives only the list, whichever panel is open" {
  set_time_limit(120s)
  (chain, cluster) = ("104 207 703 808 1406", "104 207 303 608 703 808 1406")
  tab = open_tab("/")
  for (panel, doors) in [
    ("Reports", chain),
    ("Trace", chain),
    ("Clusters", cluster),
    ("Evidence", cluster),
  ] {
    tab.click(panel)
    expect tab.is_visible(css(".building")) and not tab.is_visible(css(".printout .sheet"))
    tab.set_printing(true)
    printed = tab.screen()
    expect doors_in(printed) == doors
    expect printed.contains("Black sludge") and not printed.contains("cooking fat")
    expect not tab.is_visible(css(".building"))
    tab.set_printing(false)
  }
}
