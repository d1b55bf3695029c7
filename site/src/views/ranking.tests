import test_tabs { css, open_tab }

with test_tabs

test "the clusters are ranked, with the recurring ones first" {
  tab = open_tab("/")
  tab.click("Clusters")
  (names, figures) = (tab.texts(css(".summary strong")), tab.texts(css(".figures")))
  expect List.filled_by(names.size, at => "{names[at]}: {figures[at]}") == [
    "Drain stack B: 16 households · 6 outbreaks · 35 reports · 16 came back",
    "West wall, floors 11–14: 6 households · 3 outbreaks · 12 reports · 7 came back",
    "North wall, floors 1–5: 4 households · 2 outbreaks · 6 reports · 4 came back",
    "Main roof: 4 households · 2 outbreaks · 7 reports · 4 came back",
    "Drain stack A: 4 households · 2 outbreaks · 6 reports · 2 came back",
    "Floor under door 602: 2 households · 3 outbreaks · 7 reports · 4 came back",
    "South wall, floors 11–14: 4 households · 1 outbreak · 4 reports · 5 came back",
    "Drain stack C: 4 households · 1 outbreak · 5 reports · 3 came back",
    "South wall, floors 6–10: 3 households · 1 outbreak · 3 reports · 0 came back",
    "Terrace roof: 2 households · 1 outbreak · 2 reports · 0 came back",
  ]
  expect tab.count(css(".window.lit")) == 16
}

test "opening a cluster lights its homes and its wall, and the trace is left as it was" {
  tab = open_tab("/")
  tab.click("Clusters")
  tab.click(css("strong", text: "West wall, floors 11–14"))
  expect tab.texts(css(".window.lit .door")).join(" ") == "1101 1106 1204 1203 1301 1306"
  expect tab.count(css(".face.end.shared")) == 8 and tab.count(css(".face.shared")) == 8

  // Its first outbreak ran from day 23 to day 34.
  expect tab.attribute(css(".open .history rect:first-of-type"), "x") == "21"
  expect tab.attribute(css(".open .history rect:first-of-type"), "width") == "15"
  tab.click("Trace")
  expect tab.count(css(".window.lit")) == 10
}

test "tracing an outbreak shows that outbreak, whatever the switches were left at" {
  tab = open_tab("/")
  for control in ["Roof", "Only symptoms that fit", "Follow links of links"] { tab.click(control) }
  tab.click("Clusters")
  tab.click(css("strong", text: "Main roof"))
  tab.click("12 Jun 2025 · 3 homes")
  expect tab.texts(css(".door-plate")) == ["1401", "1405", "1402"]
  expect tab.is_checked("Roof") and not tab.is_checked("Shared drain")
}

test "a span too short for any cluster leaves the building dark" {
  tab = open_tab("/")
  tab.click("Clusters")
  tab.click(css("strong", text: "Main roof"))
  tab.type("Span of days", "0")
  expect tab.count(css("p", text: "There are none at this span.")) == 2
  expect tab.count(css(".window.lit")) == 0
  tab.type("Span of days", "10")
  expect tab.texts(css(".open strong")) == ["Main roof"]
}

test "an outbreak's trace has all its reports, and may turn a corner to another wall" {
  tab = open_tab("/")
  tab.click("Clusters")
  tab.click(css("strong", text: "South wall, floors 11–14"))
  in_outbreak = tab.texts(css(".window.lit .door"))
  tab.click("14 Nov 2025 · 4 homes")
  expect in_outbreak.size == 4 and in_outbreak.all(it => tab.texts(css(".door-plate")).has(it))
  expect tab.texts(css(".finding h2")) == ["West wall, floors 11–14"]
}
