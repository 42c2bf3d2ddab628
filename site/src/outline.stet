// Shapes to draw, in millimeters, with y running down the page. No clearance is worked out here.
import ./geometry { Block, Point, to_mm }
import ./survey { Landing, Side, Span, Survey, Wall }

pub data Spot { x: F64, y: F64 }

// The back of the shaft is drawn at the top.
pub fn spot_of(point: Point) -> Spot { Spot { x: to_mm(point.x), y: to_mm(-point.y) } }

pub fn corners(block: Block) -> List<Spot> {
  [
    (block.left, block.front),
    (block.right, block.front),
    (block.right, block.back),
    (block.left, block.back),
  ].map(((x, y)) => spot_of(Point { x, y }))
}

// It's empty until the landing has all its readings, and T1 to T2 is measured.
pub fn of_landing(landing: Landing, span: Span?) -> List<Spot> {
  shared_space(Survey { span, landings: [landing] })
}

// The space that's inside every measured wall. It's empty until some landing closes it in.
pub fn shared_space(survey: Survey) -> List<Spot> {
  if survey.span is none or not survey.landings.any(it => it.has_all_readings()) { return [] }
  var space = corners(Block { left: -300_000, right: 300_000, front: -300_000, back: 300_000 })
  for landing in survey.landings {
    for side in Side.all {
      if landing.wall(side, survey.span) is some(wall) {
        space = cut(space, spot => depth_inside(spot, wall))
      }
    }
  }

  space
}

fn depth_inside(spot: Spot, wall: Wall) -> F64 {
  match wall {
    :left(at_1) => F64(at_1) + spot.x
    :right(at_2, span) => F64(span + at_2) - spot.x
    :front(at_1, at_2, span) => F64(at_1) + F64(at_2 - at_1) * spot.x / F64(span) - spot.y
    :back(at_1, at_2, span) => F64(at_1) + F64(at_2 - at_1) * spot.x / F64(span) + spot.y
  }
}

// Where a line from a spot, square to the car, meets a wall.
pub fn onto_wall(spot: Spot, wall: Wall) -> Spot {
  depth = depth_inside(spot, wall)
  match wall {
    :left(_) => Spot { ..spot, x: spot.x - depth }
    :right(_, _) => Spot { ..spot, x: spot.x + depth }
    :front(_, _, _) => Spot { ..spot, y: spot.y + depth }
    :back(_, _, _) => Spot { ..spot, y: spot.y - depth }
  }
}

// Keeps the part of a convex shape where `depth` isn't negative.
fn cut(shape: [Spot], depth: fn(Spot) -> F64) -> List<Spot> {
  var kept = List<Spot>()
  for i, from in shape {
    to = shape[(i + 1) % shape.size]
    (here, there) = (depth(from), depth(to))
    if here >= 0.0 { kept.push(from) }
    if here * there < 0.0 {
      part = here / (here - there)
      kept.push(Spot { x: from.x + part * (to.x - from.x), y: from.y + part * (to.y - from.y) })
    }
  }

  kept
}

// The square that a drawing shows.
pub data Frame { left: F64, top: F64, size: F64 }

pub fn Frame.around(spots: [Spot], margin: F64) -> Frame {
  (xs, ys) = (spots.map(spot => spot.x), spots.map(spot => spot.y))
  (left, right) = (xs.min() else 0.0, xs.max() else 0.0)
  (top, bottom) = (ys.min() else 0.0, ys.max() else 0.0)
  size = max(max(right - left, bottom - top), 1.0) * (1.0 + 2.0 * margin)
  Frame { left: (left + right - size) / 2.0, top: (top + bottom - size) / 2.0, size }
}

pub fn Frame.view_box(self) -> Text { "{@left} {@top} {@size} {@size}" }

pub fn svg_points(spots: [Spot]) -> Text {
  spots.map(spot => "{spot.x.to_fixed(1)},{spot.y.to_fixed(1)}").join(" ")
}

// A T-shaped rail. `outward` is 1 if its foot is to the right of its tip, and -1 if to the left.
pub fn rail_section(tip: Spot, outward: F64, height: Int, foot: Int) -> List<Spot> {
  (depth, half_foot) = (F64(height), F64(foot) / 2.0)
  half_blade = half_foot * 0.18
  half = [
    (0.0, half_blade),
    (depth * 0.8, half_blade),
    (depth * 0.87, half_foot),
    (depth, half_foot),
  ]
  upper = half.map(((x, y)) => Spot { x: tip.x + outward * x, y: tip.y - y })
  upper + upper.reversed().map(spot => Spot { ..spot, y: 2.0 * tip.y - spot.y })
}
