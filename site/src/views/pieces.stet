// Small views that several panels share.
import icons { Icon }
import ../inquiry
import ../rules/layout { Home, Route }
import ./wording { days }

pub view RouteIcon(route: Route) {
  <span class="route-icon route-{route.name}">
    match route {
      :drain => <Icon name={icons.droplets}/>
      :wall => <Icon name={icons.brick_wall}/>
      :roof => <Icon name={icons.cloud_rain}/>
      :above => <Icon name={icons.arrow_up_down}/>
    }
  </span>
}

pub view SpanSlider() {
  <label class="span">
    <span>"Within " <strong>{days(inquiry.search.span)}</strong></span>
    <input
      type="range"
      aria-label="Span of days"
      min="0"
      max="60"
      value={inquiry.search.span}
      on.input={inquiry.set_span(value)}
    />
  </label>
}

pub view EvidenceButton() {
  <button class="primary" on.click={inquiry.show(:evidence)}>"Make the evidence list"</button>
}
