// Reads just enough of a PDF from Chromium to measure what shows on each page, in millimeters.
import { inflateSync } from "node:zlib";
import { boxAround, crop, markOf } from "./marks.mjs";

const mmPerPoint = 25.4 / 72;

export function readPages(pdf) {
  const text = pdf.toString("latin1");
  const pages = text.matchAll(/\/Type \/Page\n.*?\/MediaBox \[0 0 (\S+) (\S+)\].*?\/Contents (\d+)/gs);
  return [...pages].map(([, across, down, contents]) => {
    const [width, height] = [across * mmPerPoint, down * mmPerPoint];
    const start = text.indexOf("stream\n", text.indexOf(`\n${contents} 0 obj`)) + "stream\n".length;
    const drawing = inflateSync(pdf.subarray(start)).toString("latin1");
    return { width, height, marks: marksIn(drawing, height) };
  });
}

function multiply([a, b, c, d, e, f], [g, h, i, j, k, l]) {
  return [a * g + b * i, a * h + b * j, c * g + d * i, c * h + d * j, e * g + f * i + k, e * h + f * j + l];
}

function place(x, y, [a, b, c, d, e, f]) {
  return { x: x * a + y * c + e, y: x * b + y * d + f };
}

function rectangle(x, y, width, height, matrix) {
  return [[0, 0], [1, 0], [1, 1], [0, 1], [0, 0]].map(([i, j]) => place(x + i * width, y + j * height, matrix));
}

const linesThrough = (points) => points.slice(1).map((point, i) => [points[i], point]);

function* operations(drawing) {
  let operands = [];
  for (const word of drawing.trim().split(/\s+/)) {
    if (/^[A-Za-z>]/.test(word)) {
      yield [word, operands];
      operands = [];
    } else {
      operands.push(Number.isNaN(Number(word)) ? word : Number(word));
    }
  }
}

function marksIn(drawing, pageHeight) {
  const [marks, saved] = [[], []];
  let state = { matrix: [mmPerPoint, 0, 0, -mmPerPoint, 0, pageHeight], clips: [] };
  let path = [];

  function paint(filled) {
    const mark = markOf(path.flatMap(linesThrough), { filled });
    marks.push(...state.clips.reduce((left, clip) => crop(left, clip), [mark]));
    path = [];
  }

  const extend = (...numbers) => path.at(-1).push(place(...numbers.slice(-2), state.matrix));
  const operators = {
    q: () => saved.push({ ...state }),
    Q: () => (state = saved.pop()),
    cm: (...matrix) => (state.matrix = multiply(matrix, state.matrix)),
    m: (x, y) => path.push([place(x, y, state.matrix)]),
    l: extend,
    // Chromium's curves are so short that their chords will do.
    c: extend,
    v: extend,
    y: extend,
    h: () => path.at(-1).push(path.at(-1)[0]),
    re: (...box) => path.push(rectangle(...box, state.matrix)),
    "W*": () => (state.clips = [...state.clips, boxAround(path.flat())]),
    n: () => (path = []),
    S: () => paint(false),
    f: () => paint(true),
  };
  for (const [operator, operands] of operations(drawing)) operators[operator]?.(...operands);
  return marks;
}
