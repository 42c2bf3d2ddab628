.row { margin-bottom: .75rem }
.numbers { gap: .25rem }
.preview { display: grid; grid-template-columns: minmax(0, 1fr); gap: 1.5rem }
.chosen { border: var(--hairline) }
.chosen :global(.sheet) { width: 100%; height: auto }

.assembled { display: grid; grid-template: "title" auto "strip" auto / minmax(0, 1fr); gap: .25rem }
.assembled h3 {
  grid-area: title;
  display: flex;
  align-items: baseline;
  gap: 1rem;
  font-weight: 400;
}
.assembled svg {
  grid-area: strip;
  z-index: 1;
  width: 100%;
  margin: 1.6rem 0 .6rem;
  overflow: visible;
  pointer-events: none;
}
.assembled svg.drawing :global(:is(path, rect, circle, polygon)) {
  stroke-width: .45px;
  vector-effect: non-scaling-stroke;
}
.assembled svg :global(text) { display: none }

.letters { grid-area: strip; display: flex }
.letters button {
  display: flex;
  align-items: start;
  height: auto;
  min-width: 0;
  padding: .25rem min(.5rem, 1%);
  border-left: var(--light-line);
  font-size: .8125rem;
  cursor: pointer;
}
.letters button:hover, .letters button[aria-pressed="true"] { background: #f1f1f1 }
.letters button[aria-pressed="true"] { font-weight: 700 }

/* This keeps the zoom buttons off a small sheet's ruler. */
@media (width <= 44rem) {
  .chosen :global(.sheet) { padding-bottom: 2.25rem }
}
