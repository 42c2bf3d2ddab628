/* The printed drawings. A px here is one of their units, which is a millimeter on paper. */
.sheet { display: block; max-width: none; background: white }
.drawing { color: black; font-size: 3.2px; text-rendering: geometricPrecision }
.drawing :is(path, rect, circle, polygon) { fill: none; stroke: currentColor; stroke-width: .18 }
.drawing .fine { stroke-width: .12 }
.drawing .cut { stroke-width: .25 }
.drawing .waste { fill: #ddd }
.drawing .solid { fill: currentColor; stroke: none }
.drawing .chain { stroke-width: .12; stroke-dasharray: 9 1.5 1 1.5 }
.drawing .dashed { stroke-dasharray: 1.5 1 }

.drawing text { fill: currentColor }
.drawing .small { font-size: 2.7px }
.drawing .figure { font-size: 5px }
.drawing .title { font-size: 6px }
.drawing .large { font-size: 8px }
.drawing .sheet-letter { font-size: 15px; font-weight: 200 }
.drawing .middle { text-anchor: middle }
.drawing .flush { text-anchor: end }
.drawing .assembly { overflow: visible }
.drawing .assembly :is(polygon, rect) { fill: white; stroke-width: inherit }
.drawing .over { color: var(--alarm); font-weight: 700 }
.drawing rect.over { stroke-width: .3 }
.drawing .stamp { text-anchor: middle }
.drawing .stamp rect { stroke-width: .5 }

@page a4 { size: A4 landscape; margin: 0 }
@page letter { size: letter landscape; margin: 0 }
@page a3 { size: A3 landscape; margin: 0 }
@page tabloid { size: 17in 11in; margin: 0 }

@media screen {
  .printed { display: none }
}

@media print {
  html, body { margin: 0; padding: 0 }
  .page, [popover] { display: none }
  .sheet { break-inside: avoid }
  .sheet + .sheet { break-before: page }
  .sheet.a4 { page: a4 }
  .sheet.letter { page: letter }
  .sheet.a3 { page: a3 }
  .sheet.tabloid { page: tabloid }
}
