import ./meddling { Meddle, RandomSky }
import ./turns { Turns }
import ./vector { distance_to_line }

// A swing at the bottom of its arc, heading right, with enough speed to rise by `lift`.
pub fn launched(length: rope.Length, lift: Int) -> Swing {
  var swing = Swing(length)
  for part in 1..=lift { expect swing.push(Vector(rider.speed_for(F64(part)), 0.0)) }
  swing
}

// A launched swing on the longest rope, with a piece just beside the rope, `above` the seat.
pub fn launched_at(piece: Piece, above: F64, lift: Int) -> Swing {
  var swing = launched(860, lift)
  expect swing.adjust(Sky {}.moved(piece, Vector(piece.radius + 0.1, 860.0 - above)), 860)
  swing
}

fn reach(swing: Swing) -> F64 { F64(swing.rider.motion.energy()) / 1e6 }

test "left alone, she hangs still" {
  var swing = Swing(700)
  for _ in 0..1000 { _ = swing.fly() }
  expect swing.seat().distance_to(Vector(0.0, 700.0)) < 1e-6
}

test "a small swing keeps a pendulum's time" {
  var swing = launched(860, 2), ticks = 0
  while swing.seat().x >= 0.0 {
    _ = swing.fly()
    ticks += 1
  }

  // Half a period is pi * sqrt(860 / 1100) seconds, which is 666.7 ticks.
  expect ticks == 667
}

test "like Galileo's pendulum, she rises as high when the rope catches on a star" {
  var swing = launched_at(:pink_star, 300.0, 200)
  while swing.rider.motion.velocity.x > 0.0 { _ = swing.fly() }
  expect 197.0 < 860.0 - swing.seat().y <= 200.0

  // On the whole rope she'd be 551 to the right by now.
  expect 275.0 < swing.seat().x < 285.0
}

test "the rope goes slack where she's too slow, and she falls until it catches her" {
  var swing = launched_at(:pink_star, 300.0, 450), count = Turns()
  while swing.slack() < 1e-9 { _ = turns.tick(edit swing, edit count) }

  // The tension is zero where gravity alone bends her path enough.
  span = swing.route.free_span()
  expect (2.0 * swing.rider.motion.lift()).is_near(span.from.y - span.to.y, 8.0)

  var most_slack = 0.0
  while swing.slack() >= 1e-9 {
    _ = turns.tick(edit swing, edit count)
    most_slack = max(most_slack, swing.slack())
  }

  expect most_slack > 30.0 and reach(swing) < 430.0 and count.over(:pink_star) == 0
}

test "with speed enough, she winds closer on a taut rope until she meets the moon" {
  var swing = launched_at(:moon, 330.0, 780), distance = 999.0, count = Turns()
  while turns.tick(edit swing, edit count) is none {
    expect 760.0 < reach(swing) < 780.0
    expect swing.is_taut() and swing.seat().distance_to(swing.sky.place(:moon)) < distance
    distance = swing.seat().distance_to(swing.sky.place(:moon))
  }

  expect count.over(:moon) == 2
}

test "winding in rope does the work that its tension asks for" {
  // At the bottom, the tension is her weight times 1 + 2 * 430 / 860.
  var swing = launched(860, 430)
  expect swing.reel(600) and swing.length == 859
  expect (F64(swing.rider.adjusted) / 1e6).is_near(2.0, 0.01)
  expect swing.reel(860) and swing.rider.adjusted.abs() < 10
}

test "a piece that bears her gives or takes the rope's force on it, times how far it's moved" {
  piece = each(Piece.moon, Piece.pink_star)
  var swing = launched_at(piece, 300.0, each(150, 780))

  // The faster swing goes right round the piece, so it's tried with her beside it and above it too.
  for _ in 0..each(30, 90, 150, 240, 360) { _ = swing.fly() }
  [arriving, leaving] = swing.route.spans else panic("the rope should be on one piece")
  tension = leaving.direction().y + 2.0 * swing.rider.motion.lift() / leaving.length()
  force = (leaving.direction() - arriving.direction()) * tension
  for hour in 0..12 {
    var moved = copy swing
    shift = Vector.at_angle(F64(hour * 30).to_radians()) * 0.2
    expect moved.move(piece, swing.sky.place(piece) + shift)
    expect (reach(moved) - reach(swing)).is_near(-force.dot(shift), 0.002 * tension)
    expect moved.is_taut()
  }
}

type SpanLength = Int where 20 <= it <= 860

// A tug that failed its check would leave the rope or a piece stuck.
test "an honest tug is never refused" (length: SpanLength, bearing: u8, x: i8, y: i8, pull: i8) {
  seat = Vector(100.0, 800.0)
  span = rope.Span { from: seat + Vector.at_angle(F64(bearing)) * F64(length), to: seat }
  var child = Rider(seat)
  for part in 1..=40 { _ = child.push(Vector(F64(x), F64(y)) * (F64(part) / 6.0)) }
  distance = F64(pull) / 127.0
  expect child.tug(
    drawn_in(child.motion, span, distance),
    work_to_draw_in(child.motion, span, distance),
  )
}

test "moving a piece that isn't touching the rope gives her nothing" {
  var swing = launched(860, 100)
  while swing.move(:moon, Vector(700.0, 300.0)) { _ = swing.fly() }
  expect swing.sky.place(:moon) == Vector(700.0, 300.0) and swing.rider.adjusted == 0
}

test "a rope that's let out as she goes over the top too slowly doesn't push her up" {
  var swing = launched_at(:pink_star, 300.0, 450)
  while swing.slack() < 2.0 { _ = swing.fly() }
  while not swing.is_taut() { expect swing.reel(560) }
  before = swing.rider
  expect swing.reel(860) and swing.rider == before and swing.slack().is_near(1.0, 1e-6)
}

test "taking up slack, or giving more, does nothing to her" {
  var swing = launched_at(:pink_star, 300.0, 450)
  while swing.slack() < 30.0 { _ = swing.fly() }
  before = swing.rider
  star = swing.sky.place(:pink_star)
  match each(1..=4) {
    1 => while swing.slack() > 1.0 { expect swing.reel(560) }
    2 => for target in [840, 860] {
      while swing.length != target { expect swing.reel(target) }
    }
    3 => while swing.slack() > 2.0 {
      expect swing.move(:pink_star, swing.sky.place(:pink_star) + Vector(0.0, 1.0))
    }
    else => while swing.move(:pink_star, star - Vector(0.0, 30.0)) {}
  }

  expect swing.rider == before
}

test "at 92 hands, whatever would give her more is refused, and the rest is still allowed" {
  var swing = launched_at(:moon, 330.0, 919)
  expect not swing.push(Vector(rider.speed_for(920.001), 0.0))
  expect swing.push(Vector(rider.speed_for(919.999), 0.0))
  before = swing
  expect not swing.reel(560)
  expect not swing.adjust(swing.sky.moved(:moon, Vector(10.0, 530.0)), 860)
  expect swing == before
  expect swing.move(:pink_star, Vector(-600.0, 300.0)) and swing.rider == before.rider
}

test "a piece waits rather than run into her" {
  var swing = Swing(700)
  for _ in 0..200 { _ = swing.move(:moon, Vector(0.0, 700.0)) }
  expect 31.9 < swing.sky.place(:moon).distance_to(swing.seat()) < 33.0
}

test "no meddling gets the rope through a piece or makes her jump" (
  lift: u8,
  meddles: [Meddle; 5],
) {
  set_time_limit(120s)
  var swing = launched(800, Int(lift) * 3)
  for meddle in meddles {
    for _ in 0..200 {
      before = swing.seat()
      _ = swing.move(meddle.piece, meddle.place(Vector(3.0, 3.0), 800.0))
      _ = swing.reel(meddle.length)
      _ = swing.fly()
      expect swing.seat().distance_to(before) < 9.0
        and swing.seat().length() < F64(swing.length) + 0.01
      expect swing.route.free_span().to == swing.seat()
      for span in swing.route.spans {
        expect Piece.all.all(
          piece => distance_to_line(swing.sky.place(piece), [span.from, span.to])
            > piece.radius - 0.01
        )
      }
    }
  }
}

// The angle that something turns through round `center`, as it goes straight from one place to
// another.
fn sweep(center: Vector, from: Vector, to: Vector) -> F64 { (from - center).angle_to(to - center) }

// Walks the route as a turtle would, by its lengths and angles alone, and lists where that goes.
pub fn walked(route: Route) -> List<Vector> {
  var at = Vector {}, heading = route.spans[0].to.angle(), path: List<Vector> = [at]
  for i, span in route.spans {
    at += Vector.at_angle(heading) * span.length()
    path.push(at)
    bend = route.bends.get(i) else continue
    chords = (bend.angle * 50.0).ceil().to_int_clamped(1, 10_000)
    turn = bend.angle / F64(chords)
    for _ in 0..chords {
      chord = 2.0 * bend.piece.radius * (turn / 2.0).sin()
      at += Vector.at_angle(heading + bend.way.sign * turn / 2.0) * chord
      heading += bend.way.sign * turn
      path.push(at)
    }
  }

  path
}

// A rope can't cross a piece. So it has to go round each one just as far as its two ends have gone
// round that piece, which can be counted without looking at the route.
test "the rope is wound round each piece as often as she has gone round it, and measures true" {
  set_time_limit(120s)
  var most_bends = 0, widest_bend = 0.0
  for seed in 0..40 {
    var play = RandomSky(seed)
    var windings = play.swing.sky.places.map(place => sweep(place, Vector {}, play.swing.seat()))
    for tick in 0..3000 {
      before = play.swing
      play.tick()
      swing = play.swing
      for i, place in swing.sky.places {
        was = before.sky.places[i]
        windings[i] += (before.seat() - was).angle_to(swing.seat() - place) - was.angle_to(place)
      }

      if tick % 10 != 0 { continue }
      path = walked(swing.route)
      steps = List.filled_by(path.size - 1, i => (path[i], path[i + 1]))
      expect path[path.size - 1].distance_to(swing.seat()) < 1e-6
      expect steps.sum(((from, to)) => from.distance_to(to)).is_near(800.0 - swing.slack(), 0.02)
      for i, place in swing.sky.places {
        expect steps.sum(((from, to)) => sweep(place, from, to)).is_near(windings[i], 1e-6)
        expect path.all(point => point.distance_to(place) > Piece.all[i].radius - 1e-6)
      }

      most_bends = max(most_bends, swing.route.bends.size)
      for i, bend in swing.route.bends {
        touch = swing.route.spans[i].to
        expect touch.distance_to(swing.sky.place(bend.piece)).is_near(bend.piece.radius, 1e-6)
        widest_bend = max(widest_bend, bend.angle.to_degrees())
      }
    }
  }

  expect most_bends >= 4 and widest_bend > 360.0
}
