// Reads just enough of a PDF from Chromium to measure what shows on each page, in millimeters.
import { inflateSync } from "node:zlib";
import { boxAround, crop, isInside, linesThrough, markOf, runOf } from "./marks.mjs";

const mmPerPoint = 25.4 / 72;
const capHeight = 0.7;

// Ink that's paler or finer than this doesn't count as printed. Black has a darkness of 1.
const leastDarkness = 0.5;
const leastLineWidth = 0.1;

export function readPages(pdf) {
  const text = pdf.toString("latin1");
  const startOf = (id) => text.indexOf(`\n${id} 0 obj`);
  const object = (id) => text.slice(startOf(id), text.indexOf("endobj", startOf(id)));
  const stream = (id) =>
    inflateSync(pdf.subarray(text.indexOf("stream\n", startOf(id)) + "stream\n".length)).toString("latin1");

  const resources = {};
  for (const [, name, id] of text.matchAll(/(\/[FG]\d+) (\d+) 0 R/g)) {
    resources[name] ??= name.startsWith("/F") ? readFont(object(id), object, stream) : readPen(object(id));
  }

  const pages = text.matchAll(/\/Type \/Page\n.*?\/MediaBox \[0 0 (\S+) (\S+)\].*?\/Contents (\d+)/gs);
  return [...pages].map(([, across, down, contents]) => {
    const [width, height] = [across * mmPerPoint, down * mmPerPoint];
    return { width, height, marks: marksIn(stream(contents), height, resources) };
  });
}

// CA and ca are the opacity of strokes and of fills, and LW is the width of a line.
function readPen(source) {
  return Object.fromEntries([...source.matchAll(/\/(CA|ca|LW) ([\d.]+)/g)].map(([, key, value]) => [key, Number(value)]));
}

// Returns a function that gives a glyph's letters, and its width as a part of the type's size.
function readFont(source, object, stream) {
  const letters = new Map();
  const table = stream(source.match(/\/ToUnicode (\d+)/)[1]).split("endcodespacerange")[1];
  for (const [, first, last = first, unicode] of table.matchAll(/^<(\w+)> (?:<(\w+)> )?<(\w+)>$/gm)) {
    const [from, to] = codesIn(first + last);
    for (let glyph = from; glyph <= to; glyph++) {
      letters.set(glyph, String.fromCharCode(...codesIn(unicode).map((code) => code + glyph - from)));
    }
  }

  const widths = new Map();
  const metrics = object(source.match(/\/DescendantFonts \[(\d+)/)[1]);
  const runs = (metrics.match(/\/W \[(.*)\]/s)?.[1] ?? "").matchAll(/(\d+) (?:\[(.*?)\]|(\d+) ([\d.]+))/gs);
  for (const [, first, list, last, shared] of runs) {
    const run = list?.split(/\s+/) ?? Array(last - first + 1).fill(shared);
    for (const [i, width] of run.entries()) widths.set(Number(first) + i, width);
  }
  const usual = metrics.match(/\/DW ([\d.]+)/)[1];
  return (glyph) => ({ letters: letters.get(glyph), width: (widths.get(glyph) ?? usual) / 1000 });
}

const codesIn = (hex) => hex.match(/\w{4}/g).map((code) => parseInt(code, 16));

function multiply([a, b, c, d, e, f], [g, h, i, j, k, l]) {
  return [a * g + b * i, a * h + b * j, c * g + d * i, c * h + d * j, e * g + f * i + k, e * h + f * j + l];
}

function place(x, y, [a, b, c, d, e, f]) {
  return { x: x * a + y * c + e, y: x * b + y * d + f };
}

function rectangle(x, y, width, height, matrix) {
  return [[0, 0], [1, 0], [1, 1], [0, 1], [0, 0]].map(([i, j]) => place(x + i * width, y + j * height, matrix));
}

function* operations(drawing) {
  let operands = [];
  const untagged = drawing.replace(/^.*(BDC|EMC)$/gm, "");
  for (const word of untagged.trim().split(/\s+/)) {
    if (/^[A-Za-z]/.test(word)) {
      yield [word, operands];
      operands = [];
    } else {
      operands.push(Number.isNaN(Number(word)) ? word : Number(word));
    }
  }
}

const darknessOf = (red, green, blue) => 1 - (0.3 * red + 0.59 * green + 0.11 * blue);

function marksIn(drawing, pageHeight, resources) {
  const saved = [];
  let state = { matrix: [mmPerPoint, 0, 0, -mmPerPoint, 0, pageHeight], clips: [], CA: 1, ca: 1 };
  let [marks, path, run] = [[], [], null];

  const scale = () => Math.hypot(state.matrix[2], state.matrix[3]);
  const clipped = (mark) => state.clips.reduce((left, clip) => crop(left, clip), [mark]);

  function paint(filled) {
    const [mark] = clipped(markOf(path.flatMap(linesThrough), { filled }));
    if (mark && filled && path.length === 1) {
      const covered = boxAround(mark.lines.flat());
      marks = marks.filter((it) => !isInside(it, covered));
    }
    const shows = filled
      ? state.fill * state.ca >= leastDarkness
      : state.stroke * state.CA >= leastDarkness && state.LW * scale() >= leastLineWidth;
    if (mark && shows) marks.push(mark);
    path = [];
  }

  function addGlyphs(hex) {
    let x = 0;
    for (const { letters, width } of codesIn(hex).map(state.font)) {
      const matrix = multiply(run.matrix, state.matrix);
      const corners = rectangle(x, 0, width * state.fontSize, capHeight * state.fontSize, matrix);
      run.glyphs.push({ letters, corners });
      x += width * state.fontSize;
    }
  }

  function endRun() {
    if (state.fill * state.ca >= leastDarkness) marks.push(...clipped(runOf(run.glyphs, state.fontSize * scale())));
  }

  const extend = (...numbers) => path.at(-1).push(place(...numbers.slice(-2), state.matrix));
  const operators = {
    q: () => saved.push({ ...state }),
    Q: () => (state = saved.pop()),
    cm: (...matrix) => (state.matrix = multiply(matrix, state.matrix)),
    m: (x, y) => path.push([place(x, y, state.matrix)]),
    l: extend,
    // Chromium's curves are so short that their chords will do.
    c: extend,
    v: extend,
    y: extend,
    h: () => path.at(-1).push(path.at(-1)[0]),
    re: (...box) => path.push(rectangle(...box, state.matrix)),
    "W*": () => (state.clips = [...state.clips, boxAround(path.flat())]),
    n: () => (path = []),
    S: () => paint(false),
    f: () => paint(true),
    RG: (...color) => (state.stroke = darknessOf(...color)),
    rg: (...color) => (state.fill = darknessOf(...color)),
    gs: (name) => Object.assign(state, resources[name]),
    BT: () => (run = { glyphs: [] }),
    Tf: (name, fontSize) => Object.assign(state, { font: resources[name], fontSize }),
    Tm: (...matrix) => (run.matrix = matrix),
    Td: (x, y) => (run.matrix = multiply([1, 0, 0, 1, x, y], run.matrix)),
    Tj: addGlyphs,
    ET: endRun,
  };
  for (const [operator, operands] of operations(drawing)) {
    // One that was skipped might have hidden something.
    if (!operators[operator]) throw new Error(`this reader doesn't know the PDF operator ${operator}`);
    operators[operator](...operands);
  }
  return marks;
}
