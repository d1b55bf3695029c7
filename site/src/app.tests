import test_tabs { css, open_tab, wait }
import ./helpers { open_with_ticks }

with test_tabs

test "every panel fits a phone, and opens at its top" {
  set_time_limit(120s)
  tab = open_with_ticks()
  tab.resize(360, 740)
  for panel in ["Reports", "Trace", "Evidence", "Clusters"] {
    tab.click(panel)
    expect not tab.overflows_horizontally(css("html"))
    expect not tab.overflows_horizontally(css(".panel"))
  }

  tab.click(css("strong", text: "Terrace roof"))
  tab.click("Make the evidence list")
  wait(1s)
  expect tab.bounding_box(css("[role=tablist]")).y >= -1.0
}

test "the widest search chains the whole log, and still counts each household once" {
  set_time_limit(120s)
  tab = open_tab("/")
  tab.click("Only symptoms that fit")
  tab.type("Span of days", "60")
  tab.click("Make the evidence list")
  expect tab.texts(css(".panel .totals dd"))[..2] == ["102", "417"]
}

test "aimless clicking breaks nothing" {
  set_time_limit(120s)
  open_tab("/").run_random_steps(60)
}
