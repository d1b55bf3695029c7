.building { display: block; width: 100%; height: 100%; overflow: visible; user-select: none }
text { text-anchor: middle; font-size: 11px; fill: var(--night-text); font-variant-numeric: tabular-nums }
.caption { font-size: 12px; letter-spacing: 0.08em; text-transform: uppercase }
.ground { fill: var(--night-ground) }

.face { --concrete: #2d3a52; fill: var(--concrete); stroke: #18223a; stroke-width: 0.7; transition: fill 0.3s }
.face.end { --concrete: #202b41 }
.face.top { --concrete: #46556f }

.pipes { --pipe: #566683 }
.pipes path { fill: none; stroke: var(--pipe); stroke-width: 1.2; stroke-linejoin: round }
.pipes .riser { stroke-width: 4; stroke-linecap: round }
.pipes circle { fill: var(--night-ground); stroke: var(--pipe); stroke-width: 2 }
.pipes text { font-weight: 700 }

.pane { fill: #151d31; transition: fill 0.3s }
.door { fill: #8493b0 }
