.building { display: block; width: 100%; height: 100%; overflow: visible; user-select: none }
text { text-anchor: middle; font-size: 11px; fill: var(--night-text); font-variant-numeric: tabular-nums }
.caption { font-size: 12px; letter-spacing: 0.08em; text-transform: uppercase }
.ground { fill: var(--night-ground) }

.face { --concrete: #2d3a52; fill: var(--concrete); stroke: #18223a; stroke-width: 0.7; transition: fill 0.3s }
.face.end { --concrete: #202b41 }
.face.top { --concrete: #46556f }
.face.shared { fill: color-mix(in srgb, var(--route) 30%, var(--concrete)) }
.joint { stroke: var(--night-ground); stroke-width: 4 }

.pipes { --pipe: #566683 }
.pipes.shared { --pipe: #3c8f98 }
.pipes path { fill: none; stroke: var(--pipe); stroke-width: 1.2; stroke-linejoin: round }
.pipes .riser { stroke-width: 4; stroke-linecap: round }
.pipes circle { fill: var(--night-ground); stroke: var(--pipe); stroke-width: 2 }
.pipes text { font-weight: 700 }

.link { fill: none; stroke-linecap: round; stroke-linejoin: round; pointer-events: none }
.link .glow { stroke: var(--route); stroke-width: 9; opacity: 0.14 }
.link .core { stroke: var(--route); stroke-width: 3; stroke-dasharray: 1; animation: spread 0.9s ease-out }
.link:is(.route-wall, .route-roof) .core { stroke-width: 1.8 }
@keyframes spread { from { stroke-dashoffset: 1 } }

.window { cursor: pointer }
.window:hover .pane { stroke: white }
.reach { fill: transparent }
.pane, .end-pane { fill: #151d31; transition: fill 0.4s }
.door { fill: #8493b0 }
.lit .pane, .end-pane.lit, .roof-spot { fill: var(--lamp); filter: drop-shadow(0 0 5px #ffbe3db0) }
.lit .door { fill: #3a2a00; font-size: 12px; font-weight: 700 }
.ring { fill: none; stroke: white; stroke-width: 2 }
.repeats circle { fill: #f4f6fb; stroke: var(--night-ground) }
.repeats text { fill: var(--night-ground); font-size: 9px; font-weight: 700 }
.came-back { fill: var(--returned); stroke: var(--night-ground) }

.legend { display: flex; flex-wrap: wrap; justify-content: center; gap: 0.2rem 1.1rem; margin: 0; padding: 0.3rem 0; list-style: none; font-size: 0.8rem; color: var(--night-text) }
.legend li { display: flex; align-items: center; gap: 0.35rem; margin: 0 }
.legend svg { width: 20px; height: 16px; overflow: visible }

/* This keeps the zoom buttons off the caption. */
@media (max-width: 40rem) {
  .building { box-sizing: content-box; padding-bottom: 2.5rem }
}

@media (prefers-reduced-motion: reduce) {
  .link .core { animation: none }
}
