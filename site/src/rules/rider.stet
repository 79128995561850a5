// The child's motion, and an account of where all of her energy came from. Only this file can move
// her, so nothing else can give her a boost that isn't in the account.
import ./valley
import ./vector { Vector }

pub const gravity = 1100.0

// Energy is measured by the height that it would lift her to, in millionths of the picture's unit.
// Whole numbers let the account balance exactly.
pub const unit = 1_000_000
const limit = 1_000_000 * unit

// He only has small pushes in him. This is a twentieth of the longest rope.
pub const biggest_push = 43 * unit

// With any more than this, she could fly off the top of the paper.
pub const ceiling = 920 * unit

// Two ways of working out the same energy can differ by this much.
const rounding = 4

pub data Motion { position: Vector, velocity: Vector = Vector {} }

// The energy that it takes to lift her this far.
pub fn energy_for(lift: F64) -> Int { (lift * F64(unit)).to_int_clamped(-limit, limit) }

// Heights are above the lowest place that the seat can be.
pub fn height(position: Vector) -> Int { energy_for(F64(valley.longest_rope) - position.y) }

// How much further her speed could lift her, in the picture's units.
pub fn Motion.lift(self) -> F64 { @velocity.dot(@velocity) / (2.0 * gravity) }

pub fn Motion.energy(self) -> Int {
  height(@position) + (@lift() * F64(unit)).to_int_clamped(0, limit)
}

pub fn speed_for(lift: F64) -> F64 { (2.0 * gravity * max(lift, 0.0)).sqrt() }

// Her motion on reaching another place, at the speed that the climb or the fall leaves her. A few
// millionths are held back, so that rounding doesn't come out in her favor.
pub fn Motion.carried_to(self, position: Vector, heading: Vector) -> Motion {
  lift = @lift() + position.y - @position.y - 3.0 / F64(unit)
  Motion { position, velocity: heading.with_length(speed_for(lift)) }
}

pub type Rider {
  pub readonly motion: Motion,
  pub readonly start: Int,
  pub readonly pushed: Int = 0,
  pub readonly adjusted: Int = 0,
  pub readonly lost: Int = 0,
}
  claim @motion.energy() == @start + @pushed + @adjusted - @lost
  claim @pushed >= 0 and @lost >= 0
  claim @motion.energy() <= ceiling

pub fn Rider.new(position: Vector) -> Rider {
  require Motion { position }.energy() <= ceiling
  claim result.pushed == 0 and result.adjusted == 0 and result.lost == 0

  motion = Motion { position }
  Rider { motion, start: motion.energy() }
}

pub proof fn height_is_earned(rider: Rider) {
  claim height(rider.motion.position) <= rider.start + rider.pushed + rider.adjusted
}

// These are README.md's figures, so that a change to the constants can't move them unnoticed.
pub proof fn limits_are_as_stated(rider: Rider) {
  claim height(rider.motion.position) <= 92 * valley.hand * unit
  claim biggest_push * 20 == valley.longest_rope * unit
}

// Moves her with no help from anyone. If she can't afford the move, she stops where she is, which
// is what happens at the very top of a swing, and it returns false.
pub fn Rider.coast(edit self, to: Motion) -> Bool {
  claim @motion.energy() <= old @motion.energy()
  claim result == (to.energy() <= old @motion.energy())
  claim identical(@motion, if result { to } else { Motion { position: old @motion.position } })
  claim @start == old @start and @pushed == old @pushed and @adjusted == old @adjusted

  before = @motion.energy()
  can_afford = to.energy() <= before
  next = if can_afford { to } else { Motion { position: @motion.position } }
  @lost += before - next.energy()
  @motion = next
  can_afford
}

// Speeds her up by one of Grandpa's pushes. Returns false if that's more than he has in him.
pub fn Rider.push(edit self, velocity: Vector) -> Bool {
  spec wanted = Motion { position: old @motion.position, velocity }
  claim result
    == (0 < wanted.energy() - old @motion.energy() <= biggest_push and wanted.energy() <= ceiling)
  claim if result { identical(@motion, wanted) } else { identical(self, old self) }
  claim 0 <= @pushed - old @pushed <= biggest_push
  claim @start == old @start and @adjusted == old @adjusted and @lost == old @lost

  next = Motion { position: @motion.position, velocity }
  gain = next.energy() - @motion.energy()
  if gain <= 0 or gain > biggest_push or next.energy() > ceiling { return false }
  @pushed += gain
  @motion = next
  true
}

// Moves her as the player's adjustment of the rope or the sky does, which may give or take energy.
// Returns false if that isn't the work that the adjustment does, or if it would send her too high.
pub fn Rider.tug(edit self, to: Motion, work: Int) -> Bool {
  claim result
    == ((to.energy() - old @motion.energy() - work).abs() <= rounding and to.energy() <= ceiling)
  claim if result { identical(@motion, to) } else { identical(self, old self) }
  claim @start == old @start and @pushed == old @pushed and @lost == old @lost

  gain = to.energy() - @motion.energy()
  if (gain - work).abs() > rounding or to.energy() > ceiling { return false }
  @adjusted += gain
  @motion = to
  true
}
