.timeline { display: block; width: 100%; max-width: 56rem; margin: auto; overflow: visible; user-select: none }
circle { fill: #36435e; stroke: transparent; stroke-width: 2; cursor: pointer; transition: fill 0.3s }
circle.lit { fill: var(--lamp) }
circle:hover { stroke: white }
text { font-size: 11px; fill: var(--night-text) }

@media (max-width: 34rem) {
  text { font-size: 20px; translate: 0 6px }
  text:nth-of-type(even) { display: none }
}
