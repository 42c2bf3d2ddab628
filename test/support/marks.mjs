// A mark is one thing that's printed. Its box is where it was drawn, in millimeters from the top
// left, and its `lines` are what's left of it to see once it has been cropped or trimmed.

export const isNear = (a, b, tolerance = 0.05) => Math.abs(a - b) < tolerance;
export const distance = (a, b) => Math.hypot(a.x - b.x, a.y - b.y);

export const linesThrough = (points) => points.slice(1).map((point, i) => [points[i], point]);
const lengthOf = (lines) => lines.reduce((sum, [from, to]) => sum + distance(from, to), 0);

// Its x and y are those of its middle.
export function boxAround(points) {
  const [xs, ys] = [points.map((it) => it.x), points.map((it) => it.y)];
  const [left, right, top, bottom] = [Math.min(...xs), Math.max(...xs), Math.min(...ys), Math.max(...ys)];
  const [width, height] = [right - left, bottom - top];
  return { left, right, top, bottom, width, height, x: left + width / 2, y: top + height / 2 };
}

export function markOf(lines, details) {
  return { ...details, ...boxAround(lines.flat()), lines, fullLength: lengthOf(lines) };
}

// A run of words is a mark whose lines box it in.
export function runOf(glyphs, size) {
  const { left, right, top, bottom } = boxAround(glyphs.flatMap((it) => it.corners));
  const corners = [[left, top], [right, top], [right, bottom], [left, bottom], [left, top]];
  const text = glyphs.map((it) => it.letters).join("").trim();
  return markOf(linesThrough(corners.map(([x, y]) => ({ x, y }))), { text, size, glyphs });
}

export const isWhole = (mark) => lengthOf(mark.lines) > mark.fullLength - 0.1;

export function isInside(inner, outer) {
  const margins = [inner.left - outer.left, outer.right - inner.right, inner.top - outer.top, outer.bottom - inner.bottom];
  return margins.every((margin) => margin > -0.05);
}

// Shapes are told apart by their size. They're given from left to right.
export function shapesLike(marks, { width, height, filled = false }) {
  const found = marks.filter((it) => it.filled === filled && isNear(it.width, width) && isNear(it.height, height));
  return found.sort((a, b) => a.x - b.x);
}

export function shift(mark, right, down) {
  const move = ({ x, y }) => ({ x: x + right, y: y + down });
  const corners = [{ x: mark.left, y: mark.top }, { x: mark.right, y: mark.bottom }];
  const glyphs = mark.glyphs?.map((it) => ({ ...it, corners: it.corners.map(move) }));
  return { ...mark, ...boxAround(corners.map(move)), lines: mark.lines.map((line) => line.map(move)), glyphs };
}

// What shows of these marks through a box.
export function crop(marks, box) {
  const cropped = marks.map((mark) => ({ ...mark, lines: mark.lines.flatMap((line) => cropLine(line, box)) }));
  return cropped.filter((mark) => mark.lines.length > 0);
}

function cropLine([from, to], box) {
  let [start, end] = [0, 1];
  for (const [axis, low, high] of [["x", box.left, box.right], ["y", box.top, box.bottom]]) {
    const run = to[axis] - from[axis];
    if (run === 0 && (from[axis] < low || from[axis] > high)) return [];
    if (run === 0) continue;
    const crossings = [(low - from[axis]) / run, (high - from[axis]) / run];
    start = Math.max(start, Math.min(...crossings));
    end = Math.min(end, Math.max(...crossings));
  }
  const along = (part) => ({ x: from.x + part * (to.x - from.x), y: from.y + part * (to.y - from.y) });
  return start < end ? [[along(start), along(end)]] : [];
}
