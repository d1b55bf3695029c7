// Small views that several panels share.
import icons { Icon }
import ../inquiry
import ../rules/layout { Route }
import ../rules/reports { Day }
import ../sample/calendar { date_text }

pub view RouteIcon(route: Route) {
  <span class="route-icon route-{route.name}">
    match route {
      :drain => <Icon name={icons.droplets}/>
      :wall => <Icon name={icons.brick_wall}/>
      :roof => <Icon name={icons.cloud_rain}/>
      :above => <Icon name={icons.arrow_up_down}/>
    }
  </span>
}

pub view SpanSlider() {
  <label class="span">
    <span>"Within " <strong>{days(inquiry.search.span)}</strong></span>
    <input
      type="range"
      aria-label="Span of days"
      min="0"
      max="60"
      value={inquiry.search.span}
      on.input={inquiry.set_span(value)}
    />
  </label>
}

pub fn days(count: Int) -> Text { count.with_noun("day", "days") }

pub fn repair_text(fixed_on: Day?) -> Text {
  if fixed_on is some(day) { "Marked fixed {date_text(day)}" } else { "Still open" }
}

pub fn return_text(day: Day, failed_fix: Day) -> Text {
  "Back {days(day - failed_fix)} after it was marked fixed"
}
