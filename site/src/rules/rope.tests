import math { pi }

const low_moon = Sky {}.moved(:moon, Vector(0.0, 400.0))

// Carries the seat through these places, a little at a time.
fn led(from: Route, sky: Sky, places: [Vector]) -> Route {
  var route = copy from
  for place in places {
    while route.free_span().to != place {
      route = route.follow(sky, route.free_span().to.toward(place, 5.0)) else panic("snagged")
    }
  }

  route
}

const start = Vector(-100.0, 500.0)
const lap = [Vector(100.0, 500.0), Vector(100.0, 300.0), Vector(-100.0, 300.0), start]
const lap_back = [lap[2], lap[1], lap[0], start]

test "a quarter turn round the moon measures two straights and a quarter circle" {
  sky = Sky {}.moved(:moon, Vector(19.0, 400.0))
  route = led(Route.straight(start), sky, [Vector(119.0, 500.0), Vector(119.0, 419.0)])
  expect route.bends.map(bend => (bend.piece, bend.way)) == [(:moon, :counterclockwise)]
  expect route.length().is_near(400.0 + 9.5 * pi + 100.0, 1e-9)
}

test "each lap of the moon uses up its circumference" {
  once = led(Route.straight(start), low_moon, lap)
  twice = led(once, low_moon, lap)
  expect (twice.length() - once.length()).is_near(38.0 * pi, 1e-9)
}

test "two laps back the same way unwind all of the rope" {
  wound = led(led(Route.straight(start), low_moon, lap), low_moon, lap)
  expect led(led(wound, low_moon, lap_back), low_moon, lap_back) == Route.straight(start)
}

test "a star that's moved into a span catches it, and lets go when it's moved away" {
  var sky = low_moon.moved(:pink_star, Vector(-60.0, 200.0))
  var route = led(Route.straight(Vector(-40.0, 500.0)), sky, [lap[0]])
  for x in -60..=60 {
    sky = sky.moved(:pink_star, Vector(F64(x), 200.0))
    route = route.follow(sky, lap[0]) else panic("snagged")
  }

  expect route.bends.map(bend => bend.piece) == [:pink_star, :moon]
  for x in reverse -60..=60 {
    sky = sky.moved(:pink_star, Vector(F64(x), 200.0))
    route = route.follow(sky, lap[0]) else panic("snagged")
  }

  expect route.bends.map(bend => bend.piece) == [:moon]
}

test "a moon that lifts the rope off a star frees it from the star in the same move" {
  seat = Vector(0.0, 800.0)
  sky = Sky {}.moved(:pink_star, Vector(12.0, 400.0)).moved(:moon, Vector(20.0, 200.0))
  on_star = Route.straight(seat).follow(sky, seat) else panic("snagged")
  expect on_star.bends.map(bend => bend.piece) == [:pink_star]
  lifted = on_star.follow(sky.moved(:moon, Vector(10.0, 200.0)), seat) else panic("snagged")
  expect lifted.bends.map(bend => bend.piece) == [:moon]
}

test "a star that's pulled away from a zigzag doesn't take the rope through its neighbor" {
  seat = Vector(-249.0, 667.0)
  sky = Sky {}.moved(:pink_star, Vector(-78.0, 187.0)).moved(:orange_star, Vector(-119.0, 229.5))
  zigzag = lay(
    [
      Bend { piece: :pink_star, way: :counterclockwise },
      Bend { piece: :orange_star, way: :clockwise },
    ],
    sky,
    seat,
  )
  expect zigzag.bends.all(bend => bend.angle > 0.0)
  freed = zigzag.follow(sky.moved(:orange_star, Vector(-125.0, 222.5)), seat) else panic("snagged")
  expect freed.bends.map(bend => (bend.piece, bend.way)) == [(:pink_star, :counterclockwise)]
}
