import random
import test_tabs { BrowserTab, css, open_tab, wait }
import ../helpers {
  list_heading, open_cluster, open_cluster_name, pick, press_keys, set_cause, store_causes, tab_to,
  took,
}
import ../rules/causes
import ../rules/reports { Cause, ReportId }
import ../sample/log

with test_tabs

test "the clusters are ranked, with the recurring ones first" {
  tab = open_tab("/")
  tab.click("Clusters")
  (names, figures) = (tab.texts(css(".summary strong")), tab.texts(css(".figures")))
  expect List.filled_by(names.size, at => "{names[at]}: {figures[at]}") == [
    "Drain stack B: 16 households · 6 outbreaks · 35 reports · 16 came back",
    "West wall, floors 11–14: 6 households · 3 outbreaks · 12 reports · 7 came back",
    "North wall, floors 1–5: 4 households · 2 outbreaks · 6 reports · 4 came back",
    "Main roof: 4 households · 2 outbreaks · 7 reports · 4 came back",
    "Drain stack A: 4 households · 2 outbreaks · 6 reports · 2 came back",
    "Floor under door 602: 2 households · 3 outbreaks · 7 reports · 4 came back",
    "South wall, floors 11–14: 4 households · 1 outbreak · 4 reports · 5 came back",
    "Drain stack C: 4 households · 1 outbreak · 5 reports · 3 came back",
    "South wall, floors 6–10: 3 households · 1 outbreak · 3 reports · 0 came back",
    "Terrace roof: 2 households · 1 outbreak · 2 reports · 0 came back",
  ]
  expect tab.count(css(".window.lit")) == 16
}

test "opening a cluster lights its homes and its wall, and the trace is left as it was" {
  tab = open_tab("/")
  open_cluster(tab, "West wall, floors 11–14")
  expect tab.texts(css(".window.lit .door")).join(" ") == "1101 1106 1204 1203 1301 1306"
  expect tab.count(css(".face.end.shared")) == 8 and tab.count(css(".face.shared")) == 8

  // Its first outbreak ran from day 23 to day 34.
  expect tab.attribute(css(".open .history rect:first-of-type"), "x") == "21"
  expect tab.attribute(css(".open .history rect:first-of-type"), "width") == "15"
  tab.click("Trace")
  expect tab.count(css(".window.lit")) == 10
}

test "tracing an outbreak shows that outbreak, whatever the switches were left at" {
  tab = open_tab("/")
  for control in ["Roof", "Only symptoms that fit", "Follow links of links"] { tab.click(control) }
  open_cluster(tab, "Main roof")
  tab.click("12 Jun 2025 · 3 homes")
  expect tab.texts(css(".door-plate")) == ["1401", "1405", "1402"]
  expect tab.is_checked("Roof") and not tab.is_checked("Shared drain")
}

test "a span too short for any cluster leaves the building dark" {
  tab = open_tab("/")
  open_cluster(tab, "Main roof")
  tab.type("Span of days", "0")
  expect tab.count(css("p", text: "There are none at this span.")) == 2
  expect tab.count(css(".window.lit")) == 0
  tab.type("Span of days", "10")
  expect open_cluster_name(tab) == "Main roof"
}

test "an outbreak's trace has all its reports, and may turn a corner to another wall" {
  tab = open_tab("/")
  open_cluster(tab, "South wall, floors 11–14")
  in_outbreak = tab.texts(css(".window.lit .door"))
  tab.click("14 Nov 2025 · 4 homes")
  expect in_outbreak.size == 4 and in_outbreak.all(it => tab.texts(css(".door-plate")).has(it))
  expect tab.texts(css(".finding h2")) == ["West wall, floors 11–14"]
}

test "an open cluster shows its reports, with their doors, descriptions and causes" {
  tab = open_tab("/")
  open_cluster(tab, "Terrace roof")
  expect tab.texts(css(".rows .door-plate")) == ["1001", "1008"]
  expect tab.texts(css(".rows q"))[1] == "A spreading stain over the sofa."
  expect tab.texts(css(".rows button")) == ["Not known", "Not known"]
}

test "a cluster loses the reports that are put down to another part, and then vanishes" {
  set_time_limit(120s)
  floor = "Floor under door 602"
  tab = open_tab("/")
  open_cluster(tab, "Drain stack C")
  expect list_heading(tab) == "Drain stack C: 4, 5, 3, 4"
  set_cause(tab, "Water on the floor at 602, 30 Aug 2026", floor)
  expect list_heading(tab) == "Drain stack C: 3, 4, 2, 3 {took("1 report")}"
  expect tab.texts(css(".open .taken-off .door-plate")) == ["602"]
  expect tab.texts(css(".open .taken-off button")) == [floor]
  for day in ["24", "27"] { set_cause(tab, "Damp ceiling at 506, {day} Aug 2026", floor) }
  names = tab.texts(css(".summary strong"))
  expect names.size == 9 and not names.has("Drain stack C")
  expect open_cluster_name(tab) == "Drain stack B" and tab.is_focused(css(".open .summary"))
  expect list_heading(tab) == "Drain stack B: 16, 35, 16, 4"
  open_cluster(tab, floor)
  expect list_heading(tab) == "Floor between two apartments: 2, 7, 4, 3"
}

test "a cluster shows an outbreak that was taken off it, and it can be put back from there" {
  set_time_limit(120s)
  tab = open_tab("/")
  stain = "Damp ceiling at 1008, 29 Jul 2025"
  pick(tab, stain)
  set_cause(tab, "the picked report", "Terrace roof")
  tab.click("Clusters")
  expect tab.texts(css(".open h4")) == ["3 reports taken off this cluster"]
  expect tab.count(css(".open .members > .rows li")) == 32
  set_cause(tab, stain, "Not known")
  expect list_heading(tab) == "Drain stack B: 16, 35, 16, 4"
}

test "by keyboard, a cluster that stops recurring stays open, and the focus stays with its report" {
  set_time_limit(120s)
  wall = "Cause of Damp wall at 107, 13 Oct 2025"
  tab = open_tab("/")
  open_cluster(tab, "North wall, floors 1–5")
  tab_to(tab, wall)
  press_keys(tab, "enter down enter")
  expect tab.texts(css(".group:last-of-type .open .summary strong")) == ["North wall, floors 1–5"]
  expect tab.is_focused(wall) and tab.count(css(".taken-off li")) == 3
}

test "the first cluster stays open when one of its causes lowers its rank" {
  set_time_limit(120s)
  tab = open_tab("/")
  tab.click("Clusters")
  tab.type("Span of days", "2")
  expect open_cluster_name(tab) == "Main roof"
  set_cause(tab, "Damp ceiling at 1405, 13 Jun 2025", "Set aside")
  expect tab.texts(css(".summary strong"))[0] == "Drain stack B"
    and open_cluster_name(tab) == "Main roof"
  expect tab.is_focused(css(".open .summary"))
  expect list_heading(tab).ends_with(took("2 reports"))
}

test "the longest cause fits a small phone" {
  set_time_limit(120s)
  wall = "South wall, floors 11–14"
  tab = open_tab("/")
  tab.resize(320, 640)
  open_cluster(tab, wall)
  set_cause(tab, "Leaking window at 1301, 14 Nov 2025", wall)
  expect tab.texts(css(".recorded > button")) == [wall]
  for box in ["html", ".panel", ".members"] { expect not tab.overflows_horizontally(css(box)) }
}

test "a cluster that opens below a long one stays in sight" {
  set_time_limit(120s)
  tab = open_tab("/")
  (width, height) = each((1280, 800), (360, 740))
  tab.resize(width, height)
  open_cluster(tab, "West wall, floors 11–14")
  wait(1s)
  expect 0.0 <= tab.bounding_box(css(".open .summary strong")).y < F64(height)
}

const ceiling_at_1405 = "Damp ceiling at 1405, 13 Jun 2025"

fn with_main_roof_first() -> BrowserTab {
  tab = open_tab("/")
  tab.click("Clusters")
  tab.type("Span of days", "2")
  expect open_cluster_name(tab) == "Main roof"
  tab
}

test "the list of a cluster that was never clicked outlasts another tab's cause" {
  set_time_limit(120s)
  tab = with_main_roof_first()
  tab.click("Make the evidence list")
  other = open_tab("/")
  pick(other, ceiling_at_1405)
  set_cause(other, "the picked report", "Set aside")
  expect list_heading(tab) == "Main roof: 2, 2, 1, 0 {took("2 reports")}"
}

test "a cluster that was never clicked outlasts a cause recorded in Trace, until the span is moved" {
  set_time_limit(120s)
  tab = with_main_roof_first()
  tab.click("12 Jun 2025 · 2 homes")
  set_cause(tab, ceiling_at_1405, "Set aside")
  tab.click("Clusters")
  expect tab.texts(css(".summary strong"))[..2] == ["Drain stack B", "Main roof"]
  expect open_cluster_name(tab) == "Main roof"
  for span in ["3", "2"] { tab.type("Span of days", span) }
  expect open_cluster_name(tab) == "Drain stack B"
}

fn open_rank(tab: BrowserTab) -> Text { tab.texts(css(".open .rank")).join(" ") }

test "a stand-in stays open when the chosen cluster comes back, until the span is moved" {
  set_time_limit(120s)
  (tab, other) = (open_tab("/"), open_tab("/"))
  open_cluster(tab, "Terrace roof")
  pick(other, "Damp ceiling at 1001, 28 Jul 2025")
  for cause in ["Set aside", "Not known"] {
    set_cause(other, "the picked report", cause)
    expect open_cluster_name(tab) == "Drain stack B"
  }

  tab.type("Span of days", "11")
  expect open_cluster_name(tab) == "Terrace roof" and open_rank(tab) == "11"
}

test "a different cluster that the span opens in Trace isn't held until it has been on screen" {
  set_time_limit(120s)
  (tab, other) = (open_tab("/"), open_tab("/"))
  for panel in ["Clusters", "Trace"] { tab.click(panel) }
  tab.type("Span of days", "2")
  pick(other, ceiling_at_1405)
  set_cause(other, "the picked report", "Set aside")
  tab.click("Clusters")
  expect open_cluster_name(tab) == "Drain stack B" and open_rank(tab) == "1"
  set_cause(other, "the picked report", "Not known")
  expect open_cluster_name(tab) == "Drain stack B" and open_rank(tab) == "2"
}

test "a cluster that was seen stays held if the span that's set in Trace opens it again" {
  set_time_limit(120s)
  (tab, other) = (with_main_roof_first(), open_tab("/"))
  tab.click("Trace")
  tab.type("Span of days", "1")
  pick(other, ceiling_at_1405)
  set_cause(other, "the picked report", "Set aside")
  tab.click("Clusters")
  expect open_cluster_name(tab) == "Main roof" and open_rank(tab) == "2"
}

fn ranked_names(recorded: Map<ReportId, Cause>, span: Int) -> List<Text> {
  counted = causes.counted(causes.apply(recorded, log.all_reports()))
  clusters.rank(counted, span).map(it => part_name(it.part))
}

fn wanted_or_first(wanted: Text?, ranked: [Text]) -> Text? {
  ranked.first_where(it => wanted == it) else ranked.first()
}

// Each round starts and ends in Clusters. The spans are short, so that causes often reorder them.
test "in random sessions, a cause replaces the cluster that was seen only by making it vanish" {
  set_time_limit(300s)
  var rng = random.new(each(1, 2, 3, 4)), recorded = Map<ReportId, Cause>(), span = 10
  var clicked: Text? = none
  tab = open_tab("/")
  tab.click("Clusters")
  for round in 0..30 {
    seen = open_cluster_name(tab)
    panel = ["Clusters", "Trace", "Evidence", "Reports"][rng.below(4)]
    tab.click(panel)
    var kept: Text? = seen
    if panel is "Clusters" | "Trace" and rng.chance(0.6) {
      span = [1, 2, 3].filter(it => it != span)[rng.below(2)]
      tab.type("Span of days", "{span}")

      // The span goes back to the heading that was clicked. What it opens in Trace isn't yet seen.
      opened = wanted_or_first(clicked, ranked_names(recorded, span))
      kept = if panel == "Clusters" or opened == seen { opened } else { clicked }
    }

    if rng.chance(0.8) {
      // The terrace's cluster is spared, so that one is always open.
      set_aside = log.all_reports().filter(it => it.home.roof != :terrace and rng.chance(0.15))
      recorded = Map.of(set_aside, it => (it.id, Cause.set_aside))
      store_causes(tab, recorded)
    }

    tab.click("Clusters")
    ranked = ranked_names(recorded, span)
    expect open_cluster_name(tab) == wanted_or_first(kept, ranked)
    if round >= 15 and rng.chance(0.3) {
      name = ranked[rng.below(ranked.size)]
      open_cluster(tab, name)
      clicked = name
    }
  }
}
