// Reads just enough of a PDF from Chromium to measure what's drawn on each page, in millimeters.
import { inflateSync } from "node:zlib";

const mmPerPoint = 25.4 / 72;

export function readPages(pdf) {
  const text = pdf.toString("latin1");
  const pages = text.matchAll(/\/Type \/Page\n.*?\/MediaBox \[0 0 (\S+) (\S+)\].*?\/Contents (\d+)/gs);
  return [...pages].map(([, width, height, contents]) => {
    const start = text.indexOf("stream\n", text.indexOf(`\n${contents} 0 obj`)) + "stream\n".length;
    const drawing = inflateSync(pdf.subarray(start)).toString("latin1");
    return { width: width * mmPerPoint, height: height * mmPerPoint, shapes: shapesIn(drawing) };
  });
}

function multiply([a, b, c, d, e, f], [g, h, i, j, k, l]) {
  return [a * g + b * i, a * h + b * j, c * g + d * i, c * h + d * j, e * g + f * i + k, e * h + f * j + l];
}

// The box around each path. Its x is that of its middle.
function shapesIn(drawing) {
  const [shapes, saved] = [[], []];
  let matrix = [mmPerPoint, 0, 0, mmPerPoint, 0, 0];
  let [numbers, points] = [[], []];
  for (const word of drawing.split(/\s+/)) {
    if (!Number.isNaN(Number(word))) {
      numbers.push(Number(word));
      continue;
    }
    if (word === "q") saved.push(matrix);
    if (word === "Q") matrix = saved.pop();
    if (word === "cm") matrix = multiply(numbers, matrix);
    if (/^[mlcvy]$/.test(word)) points.push(multiply([0, 0, 0, 0, ...numbers.slice(-2)], matrix).slice(4));
    if (/^[Sf]$/.test(word) && points.length > 0) shapes.push({ ...boxAround(points), filled: word === "f" });
    if (/^[SfBn]\*?$/.test(word)) points = [];
    numbers = [];
  }
  return shapes;
}

function boxAround(points) {
  const [xs, ys] = [points.map(([x]) => x), points.map(([, y]) => y)];
  const [left, right] = [Math.min(...xs), Math.max(...xs)];
  return { x: (left + right) / 2, width: right - left, height: Math.max(...ys) - Math.min(...ys) };
}
