@import "stet/look";

@palette { color: #111111; gray: neutral; buttons: ink }

:root {
  --radius: 0px;
  --font-size: 14px;
  --font-sans: "Helvetica Neue", Helvetica, Arial, "Liberation Sans", sans-serif;
  --font-heading: var(--font-sans);
  --faint: #666;
  --alarm: #c4210b;
  --hairline: 1px solid black;
  --light-line: 1px solid #ddd;
}

html, body { background: white; color: black; font-variant-numeric: tabular-nums lining-nums }
h1, h2, h3, p, figure { margin: 0 }

.page { max-width: 92rem; margin: auto; padding: 0 clamp(1rem, 3.5vw, 3rem) 5rem }
.masthead { display: flex; flex-wrap: wrap; align-items: center; gap: .75rem 2rem; padding: 1rem 0 }
.masthead h1 { font-size: 1.125rem; font-weight: 400; letter-spacing: .01em }
.caps { font-size: .6875rem; font-weight: 400; letter-spacing: .14em; text-transform: uppercase }

/* The only color on the page is for something that fails. */
.failing { color: var(--alarm) }
