// The size and shape of the world.
import ./vector { Vector }

pub const anchor = Vector { x: 0.0, y: 0.0 }

// The edges of the paper.
pub const left = -920.0
pub const top = -130.0
pub const width = 1840.0
pub const height = 1130.0

// She measures everything in hands, and this is one of them.
pub const hand = 10

pub const shortest_rope = 560
pub const longest_rope = 860

// How far the ground is below the seat when all of the rope is out.
pub const clearance = 66.0

// How far the valley's path goes on either side. Past that, the hills round off.
pub const path_end = 680

// How far below the anchor a straight rope ends, when its end is `x` to one side.
pub fn arc_y(rope_length: Int, x: F64) -> F64 {
  max(F64(rope_length) * F64(rope_length) - x * x, 0.0).sqrt()
}

// The valley is a bowl just outside the longest rope's sweep, so no swing can touch the ground.
pub fn ground_y(x: F64) -> F64 {
  on_path = min(x.abs(), F64(path_end))
  hilltop = 80.0 * (1.0 - ((on_path - x.abs()) / 62.0).exp())
  arc_y(longest_rope, on_path) + clearance - hilltop
}

test "the ground is everywhere well out of the rope's reach" {
  for x in -920..=920 {
    expect Vector(F64(x), ground_y(F64(x))).length() > F64(longest_rope) + 40.0
  }
}
