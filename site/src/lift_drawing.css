polygon, polyline, path {
  fill: none;
  stroke: black;
  stroke-width: 1px;
  vector-effect: non-scaling-stroke;
}
.center { stroke-width: .5px; stroke-dasharray: 14 4 2 4 }
.rail { fill: black; stroke: none }

/* The white stroke breaks the center lines around each label. */
text {
  text-anchor: middle;
  dominant-baseline: central;
  stroke: white;
  stroke-width: 1.1em;
  stroke-linejoin: round;
  paint-order: stroke;
}
