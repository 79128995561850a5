// Where Grandpa stands, and when and how hard he pushes.
import ./rider { Motion }
import ./rope
import ./swing { Swing, ticks_per_second }
import ./valley
import ./vector { Vector }

pub type Spot = Int where -valley.path_end <= it <= valley.path_end

// Just behind the seat when it hangs still.
pub const home: Spot = -56

const arms_reach = 80.0
const tallest_ladder = 310.0

// He needs this long to get his breath back after a push.
const breather = ticks_per_second * 3 / 5

pub type Grandpa {
  pub readonly spot: Spot = home,
  pub readonly pushes: Int = 0,
  pub readonly ticks_since_push: Int = breather,
  pub readonly ticks_out_of_reach: Int = 0,
}

pub fn Grandpa.new() -> Grandpa { Grandpa {} }

// Lets one tick of his rest pass.
pub fn Grandpa.rest(edit self) { @ticks_since_push += 1 }

// Takes one step toward a spot, and returns false if he's there already.
pub fn Grandpa.shuffle(edit self, toward: Spot) -> Bool {
  if @spot == toward { return false }
  @spot += (toward - @spot).clamp(-1, 1)
  true
}

pub fn Grandpa.try_push(edit self, edit swing: Swing) -> Bool {
  // He pushes only when she's within eight hands of him, and he has rested for 0.6 seconds.
  claim if result {
    chest(old @spot, old swing.length).distance_to(old swing.seat()) <= 80.0
      and old @ticks_since_push * 10 >= 6 * ticks_per_second
      and @ticks_since_push == 0
  } else {
    identical(self, old self) and identical(swing, old swing)
  }

  if @ticks_since_push < breather { return false }
  velocity = push(chest(@spot, swing.length), swing.rider.motion) else return false
  if not swing.push(velocity) { return false }
  @pushes += 1
  @ticks_since_push = 0
  true
}

// Notes whether she's beyond his arms, after a tick of swinging.
pub fn Grandpa.watch(edit self, swing: Swing) {
  is_in_reach = can_reach(chest(@spot, swing.length), swing.seat())
  @ticks_out_of_reach = if is_in_reach { 0 } else { @ticks_out_of_reach + 1 }
}

// He climbs his ladder until he's level with her arc, or until there's no more ladder.
pub fn chest(spot: Spot, length: rope.Length) -> Vector {
  x = F64(spot)
  Vector(x, max(valley.arc_y(length, x), valley.arc_y(valley.longest_rope, x) - tallest_ladder))
}

fn can_reach(from: Vector, seat: Vector) -> Bool { from.distance_to(seat) <= arms_reach }

// The height that a push is worth. His old arms can't keep up with her when she's fast, so the best
// spot is near where she turns round, and that moves up the hill as she gets higher.
fn strength(motion: Motion) -> F64 { 42.0 / (1.0 + motion.lift() / 190.0) }

// Her velocity after a push, or none unless she's within his reach and on her way out of it.
fn push(from: Vector, motion: Motion) -> Vector? {
  claim result is none or from.distance_to(motion.position) <= 80.0

  away = motion.position - from
  is_in_reach = can_reach(from, motion.position)
  is_still = motion.lift() < 0.01
  if not is_in_reach or (away.dot(motion.velocity) < 0.0 and not is_still) { return none }

  heading = if is_still {
    Vector(if away.x < 0.0 { -1.0 } else { 1.0 }, 0.0)
  } else {
    motion.velocity
  }

  heading.with_length(rider.speed_for(motion.lift() + strength(motion)))
}

test "he pushes her on her way, but not as she comes toward him or from beyond his reach" {
  right = Vector(100.0, 0.0)
  expect (push(Vector {}, Motion { position: Vector(79.0, 0.0), velocity: right })?.x else 0.0)
    > 100.0
  expect push(Vector {}, Motion { position: Vector(81.0, 0.0), velocity: right }) is none
  expect push(Vector {}, Motion { position: Vector(-20.0, 0.0), velocity: right }) is none
}
