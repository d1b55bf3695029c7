// Small views that several panels share.
import icons { Icon }
import ../inquiry
import ../rules/layout { Home, Route }
import ../rules/reports { Day }
import ../sample/calendar { date_text }
import ../sample/tower

pub view RouteIcon(route: Route) {
  <span class="route-icon route-{route.name}">
    match route {
      :drain => <Icon name={icons.droplets}/>
      :wall => <Icon name={icons.brick_wall}/>
      :roof => <Icon name={icons.cloud_rain}/>
      :above => <Icon name={icons.arrow_up_down}/>
    }
  </span>
}

pub view SpanSlider() {
  <label class="span">
    <span>"Within " <strong>{days(inquiry.search.span)}</strong></span>
    <input
      type="range"
      aria-label="Span of days"
      min="0"
      max="60"
      value={inquiry.search.span}
      on.input={inquiry.set_span(value)}
    />
  </label>
}

// What the layout records for this home.
pub fn connection_text(home: Home, route: Route) -> Text {
  if route is :above {
    over = home.above.map(id => tower.home(id).door) else "None"
    under = tower.homes.first_where(it => it.above == home.id)?.door else "none"
    return "{over} above, {under} below"
  }

  labels = home.parts().filter(it => it.route() == route).map(it => it.label())
  if labels.is_empty() { "Not under a roof" } else { labels.join("; ") }
}

pub fn days(count: Int) -> Text { count.with_noun("day", "days") }

pub fn repair_text(fixed_on: Day?) -> Text {
  if fixed_on is some(day) { "Marked fixed {date_text(day)}" } else { "Still open" }
}

pub fn return_text(day: Day, failed_fix: Day) -> Text {
  "Back {days(day - failed_fix)} after it was marked fixed"
}
