// The drawing of the tower.
import ../rules/layout { Home, Stack }
import ../sample/tower
import ./geometry { Viewpoint, ceiling_y, ground }

pub view Building() {
  <svg
    class="building"
    viewBox="0 0 {geometry.width} {geometry.height}"
    role="img"
    aria-label={tower.name}
  >
    <Ground/>
    for viewpoint in Viewpoint.all { <Shell viewpoint={viewpoint}/> }
    for stack in Stack.all { <Pipes stack={stack}/> }
    for home in tower.homes { <HomeWindow home={home}/> }
  </svg>
}

view Ground() {
  <rect class="ground" x="-2000" y={ground} width="4700" height="2000"/>
  for floor in 1..=tower.floors {
    <text class="floor-number" x="24" y={ceiling_y(floor) + 20}>"{floor}"</text>
  }
}

// The homes are listed from the ground up, so the upper floors cover the terrace behind them.
view Shell(viewpoint: Viewpoint) {
  for home in tower.homes {
    for at, face in viewpoint.faces(home) key at {
      <path
        class="face"
        class.end={face.across.y != 0}
        class.top={face.part is :roof(_)}
        d={face.outline()}
      />
    }
  }

  <text class="caption" x={viewpoint.left + 2 * geometry.bay_width} y={ground + 56}>
    {viewpoint.caption}
  </text>
}

view Pipes(stack: Stack) {
  x = geometry.stack_x(stack)

  <g class="pipes">
    for home in tower.homes if home.stack == stack { <path d={geometry.waste_pipe(home)}/> }
    <path class="riser" d="M{x} {ceiling_y(tower.floors) + 8}V{ground + 14}"/>
    <circle cx={x} cy={ground + 22} r="11"/>
    <text x={x} y={ground + 26}>{stack.letter}</text>
  </g>
}

view HomeWindow(home: Home) {
  center = geometry.window_center(home)

  <g class="window" transform="translate({center.x} {center.y})">
    <rect class="pane" x="-19" y="-10" width="38" height="20" rx="2"/>
    <text class="door" y="4">{home.door}</text>
  </g>
}
