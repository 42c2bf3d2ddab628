#!/usr/bin/env node
// Builds the frame from the printed sheets alone, as the key sheet says, and hangs a wire in each
// sawn slot. Then it measures the wires against the sizes entered, and every printed distance.
import assert from "node:assert/strict";
import { glue, isTrueLength, only } from "./support/boards.mjs";
import { boxAround, distance, isNear, shapesLike } from "./support/marks.mjs";
import { withPage } from "./support/page.mjs";
import { dashWidth, paperNames, shapes } from "./support/sheets.mjs";

// Each job's entries are made on top of the last one's. The rest is worked out by hand: each board's
// wires are `apart`, and `behind` the car's sill.
const jobs = [
  {
    name: "the sample",
    papers: paperNames,
    entries: { "T1 to T2": 1100, "Car center, right of T1": 541, "Car sill, behind T1": -124 },
    boards: [
      { title: "Sill", letter: "D", apart: 800, behind: 0 },
      { title: "Car rail", letter: "R", apart: 1420, behind: 700, gauge: 1470 },
      { title: "Counterweight", letter: "W", apart: 710, behind: 1480, gauge: 760 },
    ],
  },
  {
    // D2, the rail board's center line and its crossing each fall right on a join, and so does the
    // end of the rail board.
    name: "a lift of odd sizes",
    papers: ["a4"],
    entries: {
      "T1 to T2": 987, "Car center, right of T1": -35, "Car sill, behind T1": 61,
      "Door opening": 661, "Gauge, tip to tip": 1322, "Rail height": 71, "Wire to rail tip": 13,
      "Sill to rail line": 430, "Car depth": 1001, "Its rail gauge": 555, "Its thickness": 151,
    },
    boards: [
      { title: "Sill", letter: "D", apart: 661, behind: 0 },
      { title: "Car rail", letter: "R", apart: 1296, behind: 430, gauge: 1322 },
      { title: "Counterweight", letter: "W", apart: 529, behind: 1136.5, gauge: 555 },
    ],
  },
  {
    name: "the largest lift",
    papers: ["a4"],
    entries: {
      "T1 to T2": 5000, "Car center, right of T1": 2500, "Car sill, behind T1": -200,
      "Door opening": 6000, "Gauge, tip to tip": 6000, "Rail height": 140, "Wire to rail tip": 100,
      "Sill to rail line": 6000, "Car depth": 6000, "Its rail gauge": 6000, "Its thickness": 999,
      "Gap behind the car": 999,
    },
    boards: [
      { title: "Sill", letter: "D", apart: 6000, behind: 0 },
      { title: "Car rail", letter: "R", apart: 5800, behind: 6000, gauge: 6000 },
      { title: "Counterweight", letter: "W", apart: 5800, behind: 7498.5, gauge: 6000 },
    ],
  },
  {
    name: "the smallest lift, with no counterweight",
    papers: ["tabloid"],
    entries: {
      "T1 to T2": 200, "Car center, right of T1": 150, "Car sill, behind T1": 0,
      "Door opening": 300, "Gauge, tip to tip": 300, "Rail height": 30, "Wire to rail tip": 5,
      "Sill to rail line": 300, "Has a counterweight": false,
    },
    boards: [
      { title: "Sill", letter: "D", apart: 300, behind: 0 },
      { title: "Car rail", letter: "R", apart: 290, behind: 300, gauge: 300 },
    ],
  },
];

function checkLength(measured, expected, what) {
  assert(isTrueLength(measured, expected), `${what} measures ${measured.toFixed(2)}, and should be ${expected}`);
}

// The runs of words that fit a pattern, each with the pattern's groups.
function read(marks, pattern) {
  const found = marks.filter((it) => it.text && pattern.test(it.text));
  return found.map((it) => ({ ...it, groups: it.text.match(pattern).slice(1) }));
}

const figuresIn = (marks) => read(marks, /^\d+\.\d$/);
const nearest = (marks, away) => marks.toSorted((a, b) => away(a) - away(b))[0];

// The key names each strip's first and last sheets, and each sheet has its letter in its corner.
function glueStrips([key, schedule, ...lettered]) {
  only(read(schedule.marks, /^Bracket schedule$/), "schedule after the key");
  const letters = lettered.map((sheet) => read(sheet.marks, /^[A-Z]+$/)[0].text);
  const strips = read(key.marks, /^(.+?)(?: strip)?, ([A-Z]+)–([A-Z]+)$/).map(({ groups: [title, from, to] }) => [
    title,
    lettered.slice(letters.indexOf(from), letters.indexOf(to) + 1),
  ]);
  assert.equal(strips.flatMap(([, sheets]) => sheets).length, lettered.length, "the key accounts for every sheet");
  return Object.fromEntries(strips.map(([title, sheets]) => [title, glue(sheets)]));
}

function chainAlong(board) {
  const found = board.marks.filter((it) => isNear(it.height, 0.12) && isNear(it.width, board.width, 2));
  return only(found, "line along a board");
}

// A wire slides in from the front edge, up a slot 1 mm wide, and rests in its round end.
function wireIn(slot, board) {
  const points = slot.lines.flat();
  assert(isNear(slot.bottom, board.bottom), "a notch opens on the front edge");
  const wire = { x: boxAround(points.filter((it) => it.y < slot.top + 0.51)).x, y: slot.top + 0.5 };
  const neck = points.filter((it) => it.y < wire.y + 10);
  const fromMiddle = (it) => (it.y < wire.y ? distance(it, wire) : Math.abs(it.x - wire.x));
  assert(neck.every((it) => isNear(fromMiddle(it), 0.5)), "a slot is straight, and its end is round");
  only(shapesLike(board.marks, shapes.wireCircle).filter((it) => distance(it, wire) < 0.05), "circle around a slot's end");
  const crossing = shapesLike(board.marks, shapes.crosshairs).filter((it) => isNear(it.x, wire.x));
  const hairs = only(crossing, "pair of crosshairs").lines.flat();
  assert(hairs.every((it) => isNear(it.x, wire.x) || isNear(it.y, wire.y)), "the crosshairs meet at the wire");
  assert(isNear(chainAlong(board).y, wire.y), "the line along a board runs through its wires");

  const name = nearest(read(board.marks, /^[A-Z][12]$/), (it) => distance(it, wire)).text;
  return { ...wire, name };
}

// Lays a board between its dashed lines, notches to the front, with its center line on the spine's.
// Returns its wires, to the right of the spine's center line and behind its front end.
function fix(board, title, spine) {
  const label = only(read(spine.marks, RegExp(`^${title} board goes between`)), `place for the ${title} board`);
  const around = shapesLike(spine.marks, shapes.dashedPair).filter((it) => it.left < label.left && label.right < it.right);
  const seat = only(around, `pair of dashed lines around "${label.text}"`);
  const center = only(shapesLike(board.marks, shapes.chainAcross), "center line");
  assert(only(read(board.marks, /^Front edge$/), "front edge").y > board.bottom - 10);

  return shapesLike(board.marks, shapes.notch).map((slot) => {
    const wire = wireIn(slot, board);
    const y = seat.left + dashWidth / 2 + board.bottom - wire.y;
    only(shapesLike(spine.marks, shapes.chainAcross).filter((it) => isNear(it.x, y)), `crossing in line with ${wire.name}`);
    return { name: wire.name, x: wire.x - center.x, y, station: wire.x };
  });
}

// The key's triangle has a wire's name at the start of each row and at the top of each column.
function keyDistances(key) {
  const heading = only(read(key.marks, /^Check distances/), "table of distances");
  const names = read(key.marks, /^[A-Z][12]$/).filter((it) => it.left > heading.left - 1);
  return figuresIn(key.marks).map((figure) => ({
    from: only(names.filter((it) => isNear(it.y, figure.y)), "row's name").text,
    to: only(names.filter((it) => isNear(it.right, figure.right, 0.5)), "column's name").text,
    figure,
  }));
}

function notchDistances(board, wires) {
  return read(board.marks, /^to (\w+)$/).map((label) => {
    const following = figuresIn(board.marks).filter((it) => isNear(it.y, label.y) && it.x > label.x);
    const from = nearest(wires, (it) => Math.abs(it.station - label.x)).name;
    return { from, to: label.groups[0], figure: nearest(following, (it) => it.x) };
  });
}

// A dimension's arrows have to end at these two stations, under a figure that's their distance.
function checkDimension(board, label, [from, to]) {
  const arrows = only(shapesLike(board.marks, { width: to - from, height: 1.4, filled: true }), `line for ${label}`);
  checkLength(arrows.left, from, `the start of ${label}`);
  const over = board.marks.filter((it) => it.text && isNear(it.bottom, arrows.y - 1.8, 0.5));
  assert(over.some((it) => it.text === label) && figuresIn(over).length > 0, `${label} is named, with a figure`);
  for (const figure of figuresIn(over)) checkLength(to - from, Number(figure.text), label);
}

function checkFrame(job, sheets) {
  const { Spine: spine, ...boards } = glueStrips(sheets);
  assert.equal(Object.keys(boards).length, job.boards.length);
  assert(only(read(spine.marks, /^Front end$/), "front end").x < 50);
  assert(isNear(only(read(spine.marks, /^Center line$/), "center line").y, chainAlong(spine).y, 5));

  const [hung, printed] = [{}, keyDistances(sheets[0])];
  const count = 2 + 2 * job.boards.length;
  assert.equal(new Set(printed.map((it) => [it.from, it.to].sort().join())).size, (count * (count - 1)) / 2);

  for (const { title, letter, apart, behind, gauge } of job.boards) {
    const board = boards[title];
    const wires = fix(board, title, spine);
    assert.deepEqual(wires.map((it) => it.name), [`${letter}1`, `${letter}2`], `the ${title} board has two notches`);
    for (const [i, wire] of wires.entries()) {
      hung[wire.name] = wire;
      checkLength(wire.x, (i - 0.5) * apart, `the center line to ${wire.name}`);
      checkLength(wire.y - hung.D1.y, behind, `the sill to ${wire.name}`);
    }
    checkDimension(board, `${letter}1 to ${letter}2`, wires.map((it) => it.station));

    const rails = shapesLike(board.marks, shapes.railCenter);
    assert.equal(rails.length, gauge ? 2 : 0);
    for (const [i, rail] of rails.entries()) {
      checkLength(wires[i].x + rail.x - wires[i].station, (i - 0.5) * gauge, "the center line to a rail");
      checkLength(rail.y, chainAlong(board).y, "the back edge to a rail center");
      checkLength(shapesLike(board.marks, shapes.railLine)[i].x, rail.x, "the board's end to the line through a rail center");
    }
    if (gauge) checkDimension(board, "rail gauge", rails.map((it) => it.x));
    if (behind) checkDimension(spine, `D1–D2 to ${letter}1–${letter}2`, [hung.D1.y, wires[0].y]);

    // Each notch is checked to T1, to T2, and diagonally to each other board.
    const atNotches = notchDistances(board, wires);
    assert.equal(atNotches.length, 2 * (job.boards.length + 1));
    printed.push(...atNotches);
  }

  // With the frame where she put the car, this is where the trial lines hang.
  hung.T1 = { x: -job.entries["Car center, right of T1"], y: hung.D1.y - job.entries["Car sill, behind T1"] };
  hung.T2 = { x: hung.T1.x + job.entries["T1 to T2"], y: hung.T1.y };
  for (const { from, to, figure } of printed) {
    checkLength(distance(hung[from], hung[to]), Number(figure.text), `${from} to ${to}`);
  }
}

await withPage(async (page) => {
  for (const job of jobs) {
    await page.enter(job.entries);
    for (const name of job.papers) {
      console.log(`Building ${job.name} from ${name}`);
      checkFrame(job, await page.printOn(name));
    }
  }
});
