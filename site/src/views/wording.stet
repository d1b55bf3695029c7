// Phrases that several views share.
import ../rules/layout { Home, Part, Route }
import ../rules/reports { Cause, Day, ReportId }
import ../sample/calendar { date_text }
import ../sample/tower

// What the layout records for this home.
pub fn connection_text(home: Home, route: Route) -> Text {
  if route is :above {
    over = home.above.map(id => tower.home(id).door) else "None"
    under = tower.homes.first_where(it => it.above == home.id)?.door else "none"
    return "{over} above, {under} below"
  }

  labels = home.parts().filter(it => it.route() == route).map(it => it.label())
  if labels.is_empty() { "Not under a roof" } else { labels.join("; ") }
}

// The screen, unlike the printed sheet, may always say whose floor it is.
pub fn part_name(part: Part) -> Text {
  if part is :floor_of(upper) { return tower.home(upper).floor_label() }
  part.label()
}

pub fn cause_name(cause: Cause) -> Text {
  match cause {
    :not_known => "Not known"
    :set_aside => "Set aside"
    :part(part) => part_name(part)
  }
}

// The letter keeps a report's number from being read as a door's.
pub fn reference(id: ReportId) -> Text { "R{Int(id).zero_pad(4)}" }

pub fn days(count: Int) -> Text { count.with_noun("day", "days") }

pub fn repair_text(fixed_on: Day?) -> Text {
  if fixed_on is some(day) { "Marked fixed {date_text(day)}" } else { "Still open" }
}

pub fn return_text(day: Day, failed_fix: Day) -> Text {
  "Back {days(day - failed_fix)} after it was marked fixed"
}
