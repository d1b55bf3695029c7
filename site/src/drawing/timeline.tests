import test_tabs { css, open_tab }
import ../rules/helpers { report }

test "the reports of one week are piled up" {
  stacked =
    stack_by_week([report("101", 0, :mold), report("102", 6, :mold), report("101", 7, :mold)])
  expect stacked.map(it => (it.week, it.level)) == [(0, 0), (0, 1), (1, 0)]
}

test "the chain's reports are lit among all the rest, and a brick picks its report" with test_tabs {
  tab = open_tab("/")
  expect tab.count(css(".timeline rect")) == 417 and tab.count(css(".timeline .lit")) == 12
  tab.click(css("[data-tip='Damp ceiling at 1401, 12 Jun 2025']"))
  expect tab.is_visible("Damp ceiling at door 1401")
  expect tab.count(css(".timeline .lit")) == 5
  expect tab.count(css(".lit[data-tip='Mold at 1402, 20 Jun 2025']")) == 1
}
