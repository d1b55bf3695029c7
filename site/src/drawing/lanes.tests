import test_tabs { css, open_tab }
import ../helpers { open_cluster }

expect Period { first: 5, last: 5 }.x(5) == 30

test "the chart has a lane for each household, and a mark for each report" with test_tabs {
  tab = open_tab("/")
  open_cluster(tab, "Floor under door 602")
  tab.click("Evidence")
  expect tab.texts(css(".panel .lanes text")) == ["A", "B", "6 May 2025", "31 Dec 2026"]
  expect tab.count(css(".panel .lanes circle")) == 3 and tab.count(css(".panel .again")) == 4

  // B's last report is 481 days into the chart's 604, and is still open.
  expect tab.count(css(".panel .wait[d='M412 22H510']")) == 1
}

test "a long chart is in blocks, which together have each household and each report once"
    with test_tabs {
  set_time_limit(120s)
  tab = open_tab("/")
  tab.click("Only symptoms that fit")
  tab.type("Span of days", "60")
  tab.click("Evidence")
  expect tab.count(css(".panel .lanes")) == 4
  expect tab.texts(css(".panel .lanes text[x='0']"))
    == List.filled_by(102, at => household_letters(at))
  expect tab.count(css(".panel .lanes circle")) + tab.count(css(".panel .again")) == 417

  // The first lane of each block is at its top.
  expect tab.count(css(".panel .lane[d='M30 8h480']")) == 4
  expect tab.count(css(".panel .lanes:last-of-type .wait[d*=' 8H']")) > 0
}
