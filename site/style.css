@import "stet/look";
@import "./sheets.css";

@palette { color: #111111; gray: neutral; buttons: ink }

:root {
  --radius: 0px;
  --font-size: 14px;
  --font-sans: "Helvetica Neue", Helvetica, Arial, "Liberation Sans", sans-serif;
  --font-heading: var(--font-sans);
  --faint: #666;
  --alarm: #c4210b;
  --hairline: 1px solid black;
  --light-line: 1px solid #ddd;
}

html, body { background: white; color: black; font-variant-numeric: tabular-nums lining-nums }
h1, h2, h3, p, figure { margin: 0 }

.page { max-width: 92rem; margin: auto; padding: 0 clamp(1rem, 3.5vw, 3rem) 5rem }
.caps { font-size: .6875rem; font-weight: 400; letter-spacing: .14em; text-transform: uppercase }
.hint { color: var(--faint); font-size: .8125rem; line-height: 1.45 }

/* The only color on the page is for something that fails. */
.failing { color: var(--alarm) }

button { font-weight: 400; box-shadow: none }
.page button:not([class], [role], .toast *) { border: var(--hairline); background: none }
.page button:not([class], [role], .toast *):hover { background: #f1f1f1 }
.toast { border: var(--hairline); background: white; box-shadow: none }
.toast[data-kind="error"] { border-color: var(--alarm) }
/* This stays in sight, and takes no room, so that nothing moves under a click as it comes and goes. */
.unsaved {
  position: fixed;
  z-index: 100;
  inset: 0 0 auto;
  background: var(--alarm);
  color: white;
  line-height: 1.25rem;
  text-align: center;
}
.actions { display: flex; align-items: center; gap: .5rem 1rem; margin-top: 1rem }
.actions button { flex: none }

.masthead {
  display: flex;
  flex-wrap: wrap;
  align-items: center;
  gap: .5rem 1rem;
  margin-bottom: 1.25rem;
}
.masthead hgroup { flex: 1 1 14rem; padding-top: 1rem; gap: 0 }
.masthead h1 { font-size: 1.125rem; font-weight: 400; letter-spacing: .01em }
.bob { width: 16px; align-self: start; fill: none; stroke: black; stroke-width: .75 }
.tools { display: flex; flex-wrap: wrap; align-items: center; gap: .25rem; padding-top: .75rem }
nav.tools { gap: 1.5rem; margin-right: 1.5rem }
nav.tools a { color: inherit; text-decoration: underline 1px; text-underline-offset: .35em }
.open { position: relative; font-weight: 400 }
.open:has(:focus-visible) { outline: 2px solid black }

.position {
  display: grid;
  grid-template-columns: minmax(0, 1fr) 24rem;
  gap: 2rem 3rem;
  align-items: start;
}
.position aside { display: grid; gap: 1.5rem; padding-top: 1rem }
.verdict { font-size: 1.375rem; line-height: 1.25; letter-spacing: -.01em; overflow-wrap: anywhere }
.verdict .long { max-height: 6lh; overflow: auto; font-size: .875rem; line-height: 1.4 }

/* A label on the left and its figure on the right, as on a data sheet. */
.entry {
  display: flex;
  align-items: center;
  justify-content: space-between;
  gap: 1rem;
  min-height: 2.25rem;
  border-bottom: var(--light-line);
  font-weight: 400;
}
.entry :is(input:not([type]), select) {
  flex: none;
  width: 4.5rem;
  margin-bottom: -1px;
  padding-inline: .25rem;
  border: 0;
  border-bottom: var(--hairline);
  box-shadow: none;
  text-align: right;
  height: 2.25rem;
  font-variant-numeric: inherit;
}
.entry > input.words:last-child { width: 11rem }
.entry > select:last-child { width: 6.5rem; text-align: left }

/* Each part below the plan has its heading and its advice in the margin. */
.part {
  display: grid;
  grid-template-columns: 16rem minmax(0, 1fr);
  gap: 2rem 5rem;
  align-items: start;
  margin-top: 4rem;
  padding-top: 1.5rem;
  border-top: var(--hairline);
}
.part.template { grid-template-columns: minmax(0, 26rem) minmax(0, 1fr); column-gap: 3rem }
.part > header { display: grid; gap: 1rem; max-width: 26rem }
.part h2 { font-size: 1.375rem; font-weight: 400; letter-spacing: -.01em }

.legend { width: 13rem; margin-top: .5rem; font-size: 10px; text-anchor: middle }
.legend path { fill: none; stroke: black; stroke-width: .9 }
.legend .tape { stroke-width: .6; stroke-dasharray: 1 2.5 }

.readings .scroller { max-height: 80vh }
.readings table { width: 100%; min-width: 0; table-layout: fixed }
.readings :is(th, td) { padding: 0 }
.readings th { width: auto; padding: .5rem; white-space: normal }
.readings th:last-child { width: 2.5rem }
.readings input {
  width: 100%;
  min-width: 0;
  height: 2.375rem;
  padding: 0 .5rem;
  border: 0;
  background: none;
  box-shadow: none;
  outline-offset: -1px;
  font-size: 1rem;
  font-variant-numeric: inherit;
  text-align: right;
}
.readings input:hover { background: #f1f1f1 }
.readings input.name { text-align: left }
.readings .hint { margin-top: .75rem }
.readings .actions { flex-wrap: wrap }
input::placeholder { color: var(--alarm) }
input.optional::placeholder { color: var(--faint) }

.sizes {
  display: grid;
  grid-template-columns: repeat(auto-fit, minmax(min(100%, max(17rem, 40%)), 1fr));
  gap: 2.5rem 4rem;
}
.sizes fieldset { display: block; min-width: 0; margin: 0; padding: 0; border: 0 }
.sizes legend { margin: 0; padding: .5rem 0 }

@media (width <= 68rem) {
  .part, .part.template { grid-template-columns: minmax(0, 1fr) }
  .position { grid-template-columns: minmax(0, 1fr) }
  .position aside { width: 100%; max-width: 30rem; margin: auto }
}

@media (width <= 44rem) {
  .masthead { gap: 0 1rem }
  div.tools { margin-left: -.75rem }
  .readings :is(th, input) { padding-inline: .125rem }
  /* The table scrolls sideways before a reading's column gets too narrow for four digits. */
  .readings table { min-width: calc(3rem + 6 * (4ch + .375rem) + 1.75rem); font-size: 1rem }
  .readings th { font-size: .6875rem; vertical-align: bottom }
  .readings th:first-child { width: 3rem }
  .readings th:last-child { width: 1.75rem }
}
