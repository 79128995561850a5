// The ways in which the rules' tests play the part of a player.
import random
import ./grandpa
import ./ride { Plan }
import ./rope
import ./sky { Piece, Sky }
import ./swing { Swing }
import ./vector { Vector }

// A plan for the moon and the green star. The places are in hands from the swing's star.
pub fn moon_at(moon: Vector, star: Vector? = none) -> Plan {
  with_moon = Sky {}.moved(:moon, moon * 10.0)
  Plan {
    sky: if star is some(place) { with_moon.moved(:green_star, place * 10.0) } else { with_moon },
  }
}

// One change of plan, for a test to take as a generated parameter.
pub data Meddle { piece: Piece, x: i8, y: u8, length: rope.Length, spot: grandpa.Spot }

// Where the piece is sent. Each test chooses how much of the sky its places cover: `spacing` is how
// far apart they are, and `lowest` is how far down they go.
pub fn Meddle.place(self, spacing: Vector, lowest: F64) -> Vector {
  Vector(F64(@x) * spacing.x, lowest - F64(@y) * spacing.y)
}

// One change of plan that a seed repeats. The recorded goes in history.tests depend on its draws.
pub fn meddle_by_seed(edit plan: Plan, seed: Int) {
  var rng = random.new(seed)
  place = Vector(F64(rng.between(-400, 400)), F64(rng.between(-50, 800)))
  plan.sky = plan.sky.moved(Piece.all[rng.below(4)], place)
  if rng.below(2) == 0 { plan.length = rng.between(560, 860) }
  if rng.below(3) == 0 { plan.spot = rng.between(-680, 680) }
}

// A swing that's launched at a random speed, in a sky where a piece is sent somewhere new every
// hundred ticks.
pub type RandomSky {
  pub readonly swing: Swing,
  rng: random.Rng,
  wanted: Sky = Sky {},
  ticks: Int = 0,
}

pub fn RandomSky.new(seed: Int) -> RandomSky {
  var rng = random.new(seed)
  lift = rng.between(100, 800)
  RandomSky { swing: swing.launched(800, lift), rng }
}

pub fn RandomSky.tick(edit self) {
  if @ticks % 100 == 0 {
    place = Vector(F64(@rng.between(-300, 300)), F64(@rng.between(-50, 750)))
    @wanted = @wanted.moved(Piece.all[@rng.below(4)], place)
  }

  _ = @swing.arrange(@wanted)
  _ = @swing.fly()
  @ticks += 1
}
