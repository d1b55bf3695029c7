figure { margin: 1rem 0 0; break-inside: avoid }
figcaption { font-size: 0.78rem; color: #57534e }
.lanes { display: block; width: 100%; max-width: 44rem }
text { font-size: 10px; fill: #57534e }
.lane { stroke: #e2dfda }
.wait { stroke: #b5aea6; stroke-width: 4 }
.again { fill: var(--returned); stroke: white }
