// The plan of the shaft has its origin at T1. x runs to the right, through T2, and y runs toward
// the back wall. Lengths are in tenths of a millimeter, so that half of an odd size is exact.

pub type Tenths = Int

pub data Point { x: Tenths, y: Tenths }

pub data Block { left: Tenths, right: Tenths, front: Tenths, back: Tenths }
  where left <= right and front <= back

// Blocks that only touch don't overlap.
pub fn Block.overlaps(self, other: Block) -> Bool {
  @left < other.right and other.left < @right and @front < other.back and other.front < @back
}

pub fn tenths(millimeters: Int) -> Tenths { millimeters * 10 }
pub fn half_of(millimeters: Int) -> Tenths { millimeters * 5 }
pub fn to_mm(length: Tenths) -> F64 { F64(length) / 10.0 }

// The straight distance, to the nearest tenth.
pub fn Point.distance_to(self, other: Point) -> Tenths {
  // The true distance is within half a tenth of it, here doubled and squared.
  spec square = (other.x - @x) * (other.x - @x) + (other.y - @y) * (other.y - @y)
  claim result >= 0 and 4 * square < (2 * result + 1) * (2 * result + 1)
  claim result == 0 or (2 * result - 1) * (2 * result - 1) <= 4 * square

  (across, deep) = (other.x - @x, other.y - @y)
  doubled = (4 * (across * across + deep * deep)).isqrt()
  (doubled + 1) / 2
}

// A length in millimeters, with one decimal and a true minus sign.
pub fn figure(length: Tenths) -> Text {
  "{if length < 0 { "−" } else { "" }}{length.abs() / 10}.{length.abs() % 10}"
}

pub fn whole_figure(millimeters: Int) -> Text { "{millimeters}".replace("-", "−") }

expect Point { x: -10, y: 5 }.distance_to(Point { x: 20, y: 45 }) == 50
expect Point { x: 0, y: 0 }.distance_to(Point { x: 2, y: 2 }) == 3
expect [figure(14_105), figure(-5), figure(0)] == ["1410.5", "−0.5", "0.0"]
expect whole_figure(-12) == "−12"
