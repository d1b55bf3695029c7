// The drawing of the tower, on which a case's homes and the parts that link them are lit.
import ../rules/cases { Case, Link }
import ../rules/layout { Band, Home, HomeId, Part, Route, Stack }
import ../rules/reports { Report, ReportId, households }
import ../sample/tower
import ./geometry { Face, Viewpoint, ceiling_y, ground }

// `returned` has the reports that came back, and `marked` is a home to draw a ring around.
pub view Building(case: Case, returned: Set<ReportId>, marked: HomeId?, on.choose: HomeId) {
  live lit = households(case.reports)
  live links = case.links.filter(it => it.from.id != it.to.id)
  live shared = Set.of(@links.map(it => it.part))

  <svg
    class="building"
    viewBox="0 0 {geometry.width} {geometry.height}"
    role="img"
    aria-label="{tower.name}, with {@lit.size.with_noun("home", "homes")} lit"
  >
    <Ground/>
    for viewpoint in Viewpoint.all {
      <Shell viewpoint={viewpoint} lit={@lit} shared={@shared}/>
    }
    for stack in Stack.all {
      <Pipes stack={stack} is_shared={@shared.has(:drain(stack))}/>
    }
    for route in Route.all { <Links route={route} links={@links}/> }
    for home in tower.homes {
      reports = case.reports.filter(it => it.home.id == home.id)
      <HomeWindow
        home={home}
        reports={reports}
        has_returned={reports.any(it => returned.has(it.id))}
        is_marked={marked == home.id}
        on.choose={on.choose(home.id)}
      />
    }
  </svg>
}

view Ground() {
  <rect class="ground" x="-2000" y={ground - 42} width="4700" height="2000"/>
  for floor in 1..=tower.floors { <text x="24" y={ceiling_y(floor) + 20}>"{floor}"</text> }
}

// The homes are listed from the ground up, so the upper floors cover the terrace behind them.
view Shell(viewpoint: Viewpoint, lit: [HomeId], shared: Set<Part>) {
  for home in tower.homes {
    for at, face in viewpoint.faces(home) key at {
      <Surface face={face} is_lit={lit.has(home.id)} is_shared={shared.has(face.part)}/>
      if home.roof is none and Band.all.any(it => it.highest == home.floor) {
        <path class="joint" d="M{face.corner.x} {face.corner.y}l{face.across.x} {face.across.y}"/>
      }
    }
  }

  <text class="caption" x={viewpoint.left + 2 * geometry.bay_width} y={ground + 54}>
    {viewpoint.caption}
  </text>
}

view Surface(face: Face, is_lit: Bool, is_shared: Bool) {
  center = face.center()
  (is_end, is_top) = (face.across.y != 0, face.part is :roof(_))

  <path
    class="face route-{face.part.route().name}"
    class.end={is_end}
    class.top={is_top}
    class.shared={is_shared}
    d={face.outline()}
  />
  if is_end {
    <path class="end-pane" class.lit={is_lit} d="M{center.x - 4} {center.y - 6}l9 -5v17l-9 5z"/>
  }
  if is_top and is_lit and is_shared {
    <ellipse class="roof-spot" cx={center.x} cy={center.y} rx="10" ry="4"/>
  }
}

view Pipes(stack: Stack, is_shared: Bool) {
  x = geometry.stack_x(stack)

  <g class="pipes" class.shared={is_shared}>
    for home in tower.homes if home.stack == stack { <path d={geometry.waste_pipe(home)}/> }
    <path class="riser" d="M{x} {ceiling_y(tower.floors) + 8}V{ground + 14}"/>
    <circle cx={x} cy={ground + 22} r="11"/>
    <text x={x} y={ground + 26}>{stack.letter}</text>
  </g>
}

view Links(route: Route, links: [Link]) {
  <g class="link route-{route.name}">
    for path in Set.of(links.filter(it => it.part.route() == route).map(geometry.link_path)) {
      <path class="glow" d={path}/>
      <path class="core" d={path} pathLength="1"/>
    }
  </g>
}

// A click here is a shortcut. From the keyboard, "Go to door" opens the same home.
view HomeWindow(home: Home, reports: [Report], has_returned: Bool, is_marked: Bool, on.choose) {
  center = geometry.window_center(home)

  <g
    class="window"
    class.lit={not reports.is_empty()}
    class.marked={is_marked}
    role="presentation"
    on.click={on.choose()}
    transform="translate({center.x} {center.y})"
  >
    <rect class="reach" x="-29" y="-16" width={geometry.bay_width} height={geometry.floor_height}/>
    if is_marked {
      <rect class="ring" x="-23" y="-14" width="46" height="28" rx="5"/>
    }
    <rect class="pane" x="-19" y="-10" width="38" height="20" rx="2"/>
    <text class="door" y="4">{home.door}</text>
    if reports.size > 1 {
      <g transform="translate(20 -10)"><Repeats count={reports.size}/></g>
    }
    if has_returned {
      <circle class="came-back" cx="-19" cy="-10" r="4.5"/>
    }
  </g>
}

view Repeats(count: Int) {
  <g class="repeats"><circle r="7"/><text y="3">"{count}"</text></g>
}

pub view Legend() {
  <ul class="legend" aria-label="Key to the drawing">
    <Key label="Affected household">
      <g class="lit"><rect class="pane" x="-8" y="-5" width="16" height="10" rx="2"/></g>
    </Key>
    <Key label="Picked"><rect class="ring" x="-8" y="-5" width="16" height="10" rx="3"/></Key>
    <Key label="Reports from one home"><Repeats count={2}/></Key>
    <Key label="Came back after a fix"><circle class="came-back" r="4.5"/></Key>
  </ul>
}

view Key(label: Str, children: view()) {
  <li><svg viewBox="-10 -8 20 16" aria-hidden="true">children()</svg>{label}</li>
}
