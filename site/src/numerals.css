.numeral { position: relative; min-width: 0 }
svg { display: inline-block; max-width: 100%; height: 1em; overflow: visible; vertical-align: baseline }

path {
  fill: none;
  stroke: currentColor;
  stroke-width: 1.25px;
  stroke-linecap: round;
  stroke-linejoin: round;
  vector-effect: non-scaling-stroke;
}
