// Where Grandpa stands, and how hard he can push.
import ./rider { Motion }
import ./rope
import ./valley
import ./vector { Vector }

pub type Spot = Int where -valley.path_end <= it <= valley.path_end

// Just behind the seat when it hangs still.
pub const home: Spot = -56

const arms_reach = 80.0
const tallest_ladder = 310.0

// Where he is after one tick of shuffling.
pub fn shuffled(from: Spot, toward: Spot) -> Spot { from + (toward - from).clamp(-1, 1) }

// He climbs his ladder until he's level with her arc, or until there's no more ladder.
pub fn chest(spot: Spot, length: rope.Length) -> Vector {
  x = F64(spot)
  Vector(x, max(valley.arc_y(length, x), valley.arc_y(valley.longest_rope, x) - tallest_ladder))
}

pub fn can_reach(from: Vector, seat: Vector) -> Bool { from.distance_to(seat) <= arms_reach }

// The height that a push is worth. His old arms can't keep up with her when she's fast, so the best
// spot is near where she turns round, and that moves up the hill as she gets higher.
fn strength(motion: Motion) -> F64 { 42.0 / (1.0 + motion.lift() / 190.0) }

// Her velocity after a push, or none unless she's within his reach and on her way out of it.
pub fn push(from: Vector, motion: Motion) -> Vector? {
  claim result is none or from.distance_to(motion.position) <= 80.0

  away = motion.position - from
  is_in_reach = can_reach(from, motion.position)
  is_still = motion.lift() < 0.01
  if not is_in_reach or (away.dot(motion.velocity) < 0.0 and not is_still) { return none }

  heading = if is_still {
    Vector(if away.x < 0.0 { -1.0 } else { 1.0 }, 0.0)
  } else {
    motion.velocity
  }

  heading.with_length(rider.speed_for(motion.lift() + strength(motion)))
}

test "he pushes her on her way, but not as she comes toward him or from beyond his reach" {
  right = Vector(100.0, 0.0)
  expect (push(Vector {}, Motion { position: Vector(79.0, 0.0), velocity: right })?.x else 0.0)
    > 100.0
  expect push(Vector {}, Motion { position: Vector(81.0, 0.0), velocity: right }) is none
  expect push(Vector {}, Motion { position: Vector(-20.0, 0.0), velocity: right }) is none
}
