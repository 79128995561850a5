// Her scoot round the moon's rim to its top, once she has hold of it. An angle is how far clockwise
// from the top she sets out.
import math { tau }
import ./rider
import ./rope { Way }
import ./sky { Piece, Sky }
import ./swing { Swing, ticks_per_second }
import ./vector { Vector }

pub const climbing_ticks = ticks_per_second * 3 / 4

// Where she sits.
pub fn perch(sky: Sky) -> Vector {
  sky.place(:moon) - Vector(0.0, Piece.moon.radius + swing.cushion)
}

pub fn has_energy_to_perch(swing: Swing) -> Bool {
  swing.rider.motion.energy() > rider.height(perch(swing.sky)) + rider.unit
}

// She goes the way that unwinds the rope from the moon, or else the other way. It's none if the
// rope allows neither. `wound` is the way that the rope is wound on the moon.
pub fn find_angle(swing: Swing, wound: Way) -> F64? {
  from_top = Vector(0.0, -1.0).angle_to(swing.seat() - swing.sky.place(:moon))
  angles = [wound.sign, -wound.sign].map(sign => (from_top * sign).floor_mod(tau) * sign)
  angles.first_where(angle => can_scoot(copy swing, angle))
}

// Whether the rope lets her go every step of the way round the rim. It's found by trying it.
fn can_scoot(take swing: Swing, angle: F64) -> Bool {
  for ticks_left in reverse 0..climbing_ticks {
    if not step(edit swing, angle, ticks_left) { return false }
  }

  true
}

// Takes her to where she should be with this many ticks of her climb left, if she can get there.
pub fn step(edit swing: Swing, angle: F64, ticks_left: Int) -> Bool {
  moon = swing.sky.place(:moon)
  from_top = angle * (F64(ticks_left) / F64(climbing_ticks)).powi(2)
  place = moon + Vector.at_angle(from_top - tau / 4.0) * moon.distance_to(perch(swing.sky))
  swing.coast(swing.rider.motion.carried_to(place, place - swing.seat()))
  swing.seat() == place
}
