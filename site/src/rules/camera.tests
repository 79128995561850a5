import random
import ./hints
import ./ride { Trial }

// The furthest parts of her as she's drawn, from the seat: her hand, her hair and her shoes.
const outline: List<Vector> = [
  Vector(-46.0, -66.0), Vector(42.0, -66.0), Vector(-22.0, 24.0), Vector(42.0, 24.0),
]

const with_umbrella: List<Vector> = outline + [Vector(-40.0, -122.0), Vector(68.0, -122.0)]

fn Camera.shows(self, place: Vector) -> Bool {
  (least, most) = (@corner() - Vector(1e-6, 1e-6), @corner() + @size() + Vector(1e-6, 1e-6))
  least.x <= place.x <= most.x and least.y <= place.y <= most.y
}

test "wherever the moon is, the view stays on the paper and shows all of her that the paper does" {
  set_time_limit(180s)
  var start = Trial(length: each(560, 780, 860)), close_ups = 0
  start.run(each(76, 124))
  for seed in 0..100 {
    var rng = random.new(seed), trial = copy start, lens = Camera {}
    moon = Vector(F64(rng.between(-450, 450)), F64(rng.between(-60, 600)))
    trial.put(:moon, moon.x, moon.y)
    if seed % 3 == 0 { trial.put(:green_star, moon.x + 60.0, moon.y - 60.0) }
    (ticks_per_frame, called_at) = ([1, 4, 24][seed / 3 % 3], rng.between(3 * 240, 14 * 240))
    for tick in 0..called_at + 2 * 240 {
      if tick == called_at { trial.ride.let_go() }
      trial.tick()
      if tick % ticks_per_frame != 0 { continue }
      go = trial.ride
      lens.follow(go, F64(ticks_per_frame) / 240.0)
      expect Camera {}.shows(lens.corner()) and Camera {}.shows(lens.corner() + lens.size())
      right = Vector.at_angle(go.tilt())
      for part in if go.phase == :floating { with_umbrella } else { outline } {
        place = go.swing.seat() + right * part.x + right.turned() * part.y
        expect lens.shows(place) or not Camera {}.shows(place)
      }

      if lens.zoom > 2.0 { close_ups += 1 }
    }
  }

  expect close_ups > 1000
}

test "the view has no need to shift for a moon in the dotted box" {
  var (trial, zone) = hints.coached(each(560, 700, 860), each(0.0, 117.0))
  var lens = Camera {}
  trial.put(:moon, each(-55.0, 55.0), each(zone.top, zone.bottom))
  while not trial.ride.has_settled() {
    trial.tick()
    lens.follow(trial.ride, 1.0 / 240.0)
    expect lens.shift.length() < 1e-9 and trial.ride.phase != :floating
  }
}
