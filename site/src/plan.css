.plan {
  display: grid;
  grid-template:
    ".    back  ."
    "left plan  right"
    ".    front ." / 6rem minmax(0, max(26rem, 100vh - 16.5rem)) 6rem;
  gap: .5rem .75rem;
  justify-content: center;
  align-items: center;
}

svg {
  grid-area: plan;
  width: 100%;
  overflow: visible;
  user-select: none;
  touch-action: none;
  cursor: grab;
}
svg.held { cursor: grabbing }
svg:focus { outline: none }
svg:focus-visible { outline: 1px dotted black }
polygon, polyline, path, circle { fill: none; vector-effect: non-scaling-stroke }
.floor { fill: #f1f1f1 }
.shared { fill: white; stroke: black; stroke-width: 1.25px }
.outline { stroke: black; stroke-width: .4px }
.outline.pointed { stroke-width: 2.5px; stroke-opacity: 1 }
.pinch polyline { stroke: currentColor }
.pinch circle { fill: currentColor }
.trial :is(circle, path) { stroke: black; stroke-width: .75px }
.trial text { text-anchor: middle }

.readout {
  display: flex;
  flex-direction: column;
  gap: .6rem;
  min-width: 0;
  font-size: .8125rem;
  line-height: 1.3;
}
.left { grid-area: left; align-items: flex-end; text-align: right }
.right { grid-area: right }
.front { grid-area: front }
.back { grid-area: back }

/* A long clearance shrinks to its column, or the page would scroll sideways. */
.gap {
  display: flex;
  align-items: baseline;
  max-width: 100%;
  font-size: 2.25rem;
  line-height: 1;
  white-space: pre;
}
.gap small { font-size: .75rem; color: inherit }
.need { color: var(--faint) }
.failing .need { color: inherit }

/* A reach and a clearance each turn red without the other. */
.reach { font-size: .75rem }
.reach:not(.failing) { color: black }
.reach:not(.failing) .limit { color: var(--faint) }

/* A long tie is cut short, so that the plan stays still under the pointer. */
.where, .furthest {
  display: -webkit-box;
  -webkit-box-orient: vertical;
  -webkit-line-clamp: 2;
  overflow: hidden;
}
.furthest { -webkit-line-clamp: 3; overflow-wrap: anywhere }

@media (width > 44rem) {
  .front, .back {
    display: grid;
    grid-template: 3.25rem 1rem / 1fr auto 1fr;
    align-items: center;
    gap: 0 1rem;
  }
  :is(.front, .back) h3 { text-align: right }
  :is(.front, .back) .reach {
    grid-area: 2 / 1 / 3 / -1;
    display: flex;
    justify-content: center;
    gap: .75rem;
  }
  :is(.front, .back) .reach p { white-space: nowrap }
  :is(.front, .back) .furthest { display: block; text-overflow: ellipsis }
}

@media (width <= 44rem) {
  .plan {
    grid-template: "plan plan plan plan" "left right front back" / 1fr 1fr 1fr 1fr;
    align-items: start;
    row-gap: 1rem;
  }
  .left { align-items: normal; text-align: left }
  .gap { font-size: 1.375rem }
}
