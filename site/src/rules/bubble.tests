import random
import ./history { History }
import ./hints
import ./ride { Plan }
import ./sky { Piece }
import ./spiral { Spiral }
import ./valley

// Half of the biggest bubble, before it's scaled.
const biggest = Vector(144.0, 29.0)

test "with nothing in the way, a bubble is above and to the right of its speaker" {
  shape = Shape { half: Vector(100.0, 40.0), tail: 26.0 }
  expect center(Vector(0.0, 780.0), shape, Camera {}, Ride(780), none) == Vector(120.0, 650.0)
}

test "all through a go, bubbles stay in view and off the moon, the umbrella and, at home, the spiral" {
  set_time_limit(120s)
  var plan = Plan { length: each(560, 780, 860) }
  var story = History(plan.length), lens = Camera {}, spiral = List<Vector>()
  (moon_x, box_height) = (each(-55.0, 0.0, 55.0), each(0.0, 117.0))
  ticks_to_sit = each(1, 8) * 240
  var is_moon_put = false, ticks_sat = 0
  story.start(plan)
  while story.now.go.phase != :home {
    for _ in 0..4 { _ = story.tick(plan) }
    ticks_sat += if story.now.go.phase == :sitting { 4 } else { 0 }
    if ticks_sat >= ticks_to_sit { story.let_go() }
    go = story.now.go
    (seat, moon) = (go.swing.seat(), go.swing.sky.place(:moon))
    if not is_moon_put { plan.spot = hints.best_spot(go) }
    is_turning = seat.x < 0.0 and go.swing.rider.motion.lift() < 40.0
    if not is_moon_put
        and is_turning
        and hints.moon_zone(go.swing) is some(zone)
        and zone.bottom - zone.top > box_height {
      plan.sky = plan.sky.moved(:moon, Vector(moon_x, zone.top))
      is_moon_put = true
    }

    if go.phase == :swinging and not go.swing.route.bends.is_empty() { spiral.push(seat) }
    lens.follow(go, 1.0 / 60.0)

    // Each of these is a place, and how far the bubble has to be from it.
    var musts: List<(Vector, F64)> = [(moon, 60.0)]
    if go.phase == :floating { musts.push((seat + Vector(14.0, -85.0), 55.0)) }
    if go.phase == :home or (go.has_settled() and lens.zoom == 1.0) {
      musts.append(spiral.map(place => (place, 20.0)))
    }

    if go.has_settled() {
      chest = go.grandpas_chest()
      musts.extend([(seat - Vector(0.0, 30.0), 45.0), (chest, 62.0)])
    }

    half = biggest * (1.6 / lens.zoom.sqrt())
    for speaker in [seat, go.grandpas_chest()] {
      middle = center(speaker, Shape { half, tail: 18.0 }, lens, go, story.now.spiral.area)
      (least, most) = (middle - half, middle + half)
      (corner, far_corner) = (lens.corner(), lens.corner() + lens.size())
      expect corner.x < least.x
        and corner.y < least.y
        and most.x < far_corner.x
        and most.y < far_corner.y
      for (place, gap) in musts {
        expect place.distance_to(
          Vector(place.x.clamp(least.x, most.x), place.y.clamp(least.y, most.y))
        ) > gap
      }
    }
  }

  expect story.now.go.has_sat
}

test "wherever the stars are put, bubbles on the whole paper keep off them and the swing's own" {
  set_time_limit(180s)
  var start = ride.Trial(length: each(560, 780)), chats = 0
  start.run(76)
  for seed in 0..80 {
    var rng = random.new(seed), trial = copy start, spiral = Spiral()
    moon = Vector(F64(rng.between(-200, 200)), F64(rng.between(100, 600)))
    trial.put(:moon, moon.x, moon.y)
    for tick in 0..14 * 240 {
      // They come one at a time, and may be too late to spoil a win.
      if tick % 480 == 0 and tick < 3 * 480 {
        place = moon + Vector(F64(rng.between(-350, 350)), F64(rng.between(-250, 250)))
        trial.put(Piece.all[1 + tick / 480], place.x, place.y)
      }

      trial.events.clear()
      trial.tick()
      go = trial.ride
      spiral.follow(go, trial.events)
      if tick % 120 != 0 { continue }
      if go.has_settled() { chats += 1 }

      // Each of these is a middle, and how far from it the thing is drawn.
      things = [(valley.anchor, 62.0), (go.swing.sky.place(:moon), 60.0)][..]
        + Piece.all.map(piece => (go.swing.sky.place(piece), 35.0))
      for speaker in [go.swing.seat(), go.grandpas_chest()] {
        half = biggest * 1.6
        middle = center(speaker, Shape { half, tail: 27.0 }, Camera {}, go, spiral.area)
        expect things.all(((place, size)) => Area.around(middle, half).distance_to(place) > size)
      }
    }
  }

  expect chats > 50
}

test "a star that's in the way of his words doesn't send them above him" {
  (speaker, half) = (Vector(-56.0, 780.0), biggest * 1.6)
  star = Area.around(Vector(each(100.0, 200.0, 300.0), 860.0), Vector(35.0, 35.0))
  shape = Shape { half, tail: 27.0 }
  middle = clearest_place(speaker, shape, Camera {}, Obstacles { stars: [star] }, true)
  expect middle.y > speaker.y and star.overlap(Area.around(middle, half)) == 0.0
}
