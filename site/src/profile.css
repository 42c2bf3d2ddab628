svg { display: block; width: 100%; margin-bottom: .5rem; overflow: visible }
text { fill: currentColor; dominant-baseline: central }
rect { fill: transparent }
.pointed rect { fill: #f1f1f1 }
.wall { pointer-events: none }
.caps { text-anchor: middle }
.gap { font-size: 12px; text-anchor: end }
.limit { stroke: black; stroke-dasharray: 1 3 }
polyline { fill: none; stroke: black; stroke-width: .6 }
circle { fill: white; stroke: currentColor; stroke-width: .75 }
.worst { font-weight: 700 }
.worst circle { fill: currentColor }
.too-far { fill: none; stroke: var(--alarm) }
