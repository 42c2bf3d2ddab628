// Trims a strip's printed sheets, and glues them together by their join lines, as she would.
import assert from "node:assert/strict";
import { boxAround, crop, distance, isInside, isNear, isWhole, runOf, shapesLike, shift } from "./marks.mjs";
import { shapes } from "./sheets.mjs";

const boardWidth = 100;
const overlap = 20;

// A line that lies right on a join is split down its length, and shows on both sheets.
const hair = 0.01;

// Chromium rounds a sheet's size to a 64th of a pixel, which shrinks it by up to 0.02 mm a meter.
export const isTrueLength = (measured, expected) => isNear(measured, expected, 0.05 + Math.abs(expected) * 0.00002);

export function only(found, what) {
  assert.equal(found.length, 1, `there should be one ${what}, and there are ${found.length}`);
  return found[0];
}

// A scale has a tick hanging at each millimeter, and each fifth and tenth is longer.
export function checkTicks(marks, { left, top, width }) {
  const lines = marks.filter(isScale).flatMap((mark) => mark.lines).filter(([from]) => isNear(from.y, top));
  const ticks = new Map(lines.map((line) => [Math.round(line[0].x - left), line]));
  for (let mm = 0; mm <= Math.round(width); mm++) {
    const [from, to] = ticks.get(mm) ?? assert.fail(`there's no tick at ${mm} mm`);
    assert(isTrueLength(from.x - left, mm), `the tick for ${mm} mm is at ${from.x - left}`);
    assert(isNear(distance(from, to), mm % 10 === 0 ? 4 : mm % 5 === 0 ? 2.8 : 1.6));
  }
}

// Each of these millimeters has its figure centered under its tick.
export function checkFigures(marks, { left, top }, millimeters) {
  for (const mm of millimeters) {
    const under = marks.filter((it) => it.text && isTrueLength(it.x - left, mm) && isNear(it.y - top, 6.5, 1));
    assert.deepEqual(under.map((it) => it.text), [`${mm}`]);
  }
}

// Each sheet has its own stretch of the running scale, which is one path.
const isScale = (mark) => isNear(mark.height, 4) && mark.lines.every(([from, to]) => isNear(from.x, to.x));

function outlineIn(marks) {
  const found = marks.filter((it) => it.filled === false && isNear(it.height, boardWidth) && it.width > 300);
  return only(found, "outline of a board");
}

// What's left to see of a sheet between its joins, measured from the top of the left one.
function trim(sheet, isFirst, isLast) {
  const joins = shapesLike(sheet.marks, shapes.joinLine);
  assert.equal(joins.length, 2 - isFirst - isLast, "a sheet has a join line for each neighbor");
  const outline = outlineIn(sheet.marks);
  const from = isFirst ? outline.left : joins[0].x;
  const to = isLast ? outline.right : joins.at(-1).x;

  const showing = boxAround(outline.lines.flat());
  assert(isNear(from - showing.left, isFirst ? 0 : overlap / 2), "the strip begins before its left join");
  assert(isNear(showing.right - to, isLast ? 0 : overlap / 2), "the strip runs on past its right join");

  const kept = crop(sheet.marks, { left: from - hair, right: to + hair, top: 0, bottom: sheet.height });
  return { width: to - from, marks: kept.map((mark) => shift(mark, -from, -joins[0].top)) };
}

function isSameMark(a, b) {
  if (a.glyphs && b.glyphs) return isNear(a.top, b.top) && a.left < b.left + 0.05 && b.left < a.right - 0.5;
  return a.filled === b.filled && ["left", "right", "top", "bottom"].every((edge) => isNear(a[edge], b[edge]));
}

// Chromium leaves out the letters that are cropped away, so each sheet may have only some of a run.
function complete(begun, rest) {
  const lines = [...begun.lines, ...rest.lines];
  if (begun.glyphs) {
    const more = rest.glyphs.filter((it) => boxAround(it.corners).x > begun.right);
    Object.assign(begun, runOf([...begun.glyphs, ...more], begun.size));
  }
  begun.lines = lines;
}

// Returns the board's box and its marks, measured from its top left corner. It fails unless the
// parts of each mark meet across the joins, with none of it lost.
export function glue(sheets) {
  const glued = [];
  let reached = 0;
  for (const [i, sheet] of sheets.entries()) {
    const piece = trim(sheet, i === 0, i === sheets.length - 1);
    const earlier = [...glued];
    for (const mark of piece.marks.map((it) => shift(it, reached, 0))) {
      const begun = earlier.find((it) => isSameMark(it, mark));
      if (begun) complete(begun, mark);
      else glued.push(mark);
    }
    reached += piece.width;
  }

  const outline = outlineIn(glued);
  const marks = glued.filter((it) => isInside(it, outline)).map((it) => shift(it, 0, -outline.top));
  for (const mark of marks.filter((it) => !isScale(it))) {
    assert(isWhole(mark), `part of the mark at ${mark.left.toFixed(1)}, ${mark.top.toFixed(1)} is lost`);
  }
  const board = { ...outlineIn(marks), marks };
  checkTicks(marks, board);
  checkFigures(marks, board, Array.from({ length: (board.width - 5) / 50 }, (_, i) => 50 * (i + 1)));
  return board;
}
