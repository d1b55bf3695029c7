.timeline { display: block; width: 100%; max-width: 56rem; margin: auto; overflow: visible; user-select: none }
rect { fill: #36435e; stroke: transparent; stroke-width: 1; cursor: pointer; transition: fill 0.3s }
rect.lit { fill: var(--lamp) }
rect:hover { stroke: white }
text { font-size: 11px; fill: var(--night-text) }

@media (max-width: 34rem) {
  text { font-size: 20px; translate: 0 6px }
  text:nth-of-type(odd):not(.title) { display: none }
}
