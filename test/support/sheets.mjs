// What the scripts expect of printed sheets. All of it was worked out by hand, and none comes from
// the program. Sizes are in millimeters.

// `strips` counts the sheets that each strip of the sample's lift takes, in the order of printing.
export const papers = {
  a4: { width: 297, height: 210, strips: { sill: 4, rail: 7, weight: 4, spine: 7 } },
  letter: { width: 279.4, height: 215.9, strips: { sill: 5, rail: 8, weight: 4, spine: 8 } },
  a3: { width: 420, height: 297, strips: { sill: 3, rail: 5, weight: 3, spine: 5 } },
  tabloid: { width: 431.8, height: 279.4, strips: { sill: 3, rail: 5, weight: 3, spine: 5 } },
};

export const paperNames = Object.keys(papers);

// The strips follow the key and the schedule, which takes one sheet for the sample.
export function sheetCount(paper, scheduleSheets = 1) {
  return Object.values(papers[paper].strips).reduce((sum, count) => sum + count, 1 + scheduleSheets);
}

// Sorts the sample's sheets into its strips, by name.
export function stripsIn([, , ...lettered], paper) {
  return Object.fromEntries(Object.entries(papers[paper].strips).map(([name, count]) => [name, lettered.splice(0, count)]));
}

export const dashWidth = 0.18;

// Shapes are told apart by their size. Chromium writes a straight dashed line as a filled outline.
export const shapes = {
  ruler: { width: 200, height: 0 },
  joinLine: { width: 0, height: 120 },
  wireCircle: { width: 5, height: 5 },
  crosshairs: { width: 10, height: 38 },
  notch: { width: 10, height: 20.5 },
  railCenter: { width: 4, height: 4 },
  railLine: { width: 0, height: 61 },
  chainAcross: { width: 0.12, height: 100, filled: true },  // A board's center line, or a crossing on the spine.
  dashedPair: { width: 100 + dashWidth, height: 99, filled: true },  // They end in a gap.
  overLimitBox: { width: 15, height: 4.2 },
};

// The stamp is printed last, over everything else. This is for a sheet or a glued board.
export function stampLines({ marks }) {
  const texts = marks.filter((it) => it.text);
  const first = texts.findIndex((it) => /^(Fails|Out of reach at|Readings|The car is|Do not cut)/.test(it.text));
  return first < 0 ? [] : texts.slice(first);
}

export const stampOn = (sheet) => stampLines(sheet).map((it) => it.text).join(" ");
