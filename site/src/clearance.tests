import ./helpers { sample_layout }
import ./sample

fn worst(survey: Survey, layout: Layout, side: Side) -> Text? {
  found = try tightest(survey, layout, side)
  "{found.gap} at {found.landings.map(it => it.name).join(", ")}"
}

test "each side of the sample has its own worst landing" {
  // The rails' feet are 797 mm from the center line: 306 + 541 - 797, and 1100 + 302 - 541 - 797.
  expect worst(sample.shaft, sample_layout, :left) == "50 at 3"
  expect worst(sample.shaft, sample_layout, :right) == "64 at 7"

  // At the car's right corner, 236 - 4 * 1241 / 1100 - 124 is 107.49.
  expect worst(sample.shaft, sample_layout, :front) == "107 at 6"

  // At the counterweight's right corner, 1499 - 5 * 921 / 1100 - 1426 is 68.81.
  expect worst(sample.shaft, sample_layout, :back) == "68 at 2"
}

test "a twisted landing can be the worst though none of its readings is the least" {
  survey = Survey {
    span: 500,
    landings: [
      Landing { id: 0, name: "Square", front_1: 200, front_2: 200 },
      Landing { id: 1, name: "Twisted", front_1: 260, front_2: 210 },
    ],
  }

  // 260 - 50 * 1241 / 500 - 124 is 11.9.
  expect worst(survey, sample_layout, :front) == "11 at Twisted"
}

test "a steep back wall meets the car before the counterweight" {
  found = pinch(sample_layout, :back(1400, 2500, 1100))
  expect found == Pinch { point: Point { x: -1590, y: 12_260 }, gap: 15 }
}

test "a tie names every landing in it, and an unmeasured side has no answer" {
  survey = Survey {
    span: 1100,
    landings: [
      Landing { id: 0, name: "3", left: 300 },
      Landing { id: 1, name: "2", left: 301 },
      Landing { id: 2, name: "1", left: 300 },
    ],
  }

  expect worst(survey, sample_layout, :left) == "44 at 3, 1"
  expect worst(survey, sample_layout, :right) is none
}

test "a gap is the least at any corner of any block" (layout: Layout, wall: Wall) {
  var gaps = List<Int>()
  for block in layout.blocks() {
    for x in [block.left, block.right] {
      for y in [block.front, block.back] {
        gaps.push(distance_to_wall(Point { x, y }, wall, :down))
      }
    }
  }

  expect gaps.min() == pinch(layout, wall).gap
}
