fn dragged(piece: Piece, target: Vector) -> Sky {
  var sky = Sky {}
  for _ in 0..600 {
    sky = sky.moved(piece, sky.step(piece, target, 8.0) else break)
    for other in Piece.all {
      if other == piece { continue }
      expect sky.place(piece).distance_to(sky.place(other)) > piece.radius + other.radius + 25.0
    }
  }

  sky
}

test "the moon slides round the stars in its way" {
  expect dragged(:moon, Vector(-800.0, -30.0)).place(:moon) == Vector(-800.0, -30.0)
}

test "a star that's dropped on the moon stops beside it" {
  sky = dragged(:green_star, Sky {}.place(:moon))
  expect sky.place(:green_star).distance_to(sky.place(:moon)).is_near(65.0, 0.01)
}

test "no piece can be dragged off the paper or left underground" (piece: Piece, x: i16, y: i16) {
  place = dragged(piece, Vector(F64(x), F64(y))).place(piece)
  expect place.x.abs() < 920.0 and -130.0 < place.y < valley.ground_y(place.x)
}

test "a piece that can't reach its target comes to rest" (
  piece: Piece,
  other: Piece,
  x: i8,
  y: i8,
) {
  target = Sky {}.place(other) + Vector(F64(x), F64(y)) / 3.0
  expect dragged(piece, target).step(piece, target, 8.0) is none
}

test "a star that's dropped on the moon gets round another that's in its way" {
  var sky = Sky {
    places: [Vector(0.0, 400.0), Vector(200.0, 400.0), Vector(259.0, 390.0), Vector(0.0, 700.0)],
  }

  // The target is one way round the pink star, and the free place beside it is the other way.
  target = Vector(0.0, 410.0)
  for _ in 0..600 {
    sky = sky.moved(:orange_star, sky.step(:orange_star, target, 10.0) else break)
  }

  expect sky.place(:orange_star).distance_to(sky.place(:moon)).is_near(65.0, 0.01)
}

// The arrow keys and the paper's edges line things up exactly, which drawn places never would.
test "a piece gets past any one thing in its way, however squarely it meets it" {
  piece = each(Piece.moon, Piece.green_star)
  obstacle = each(valley.anchor, Vector(0.0, 400.0), in_bounds(Vector(600.0, -999.0)))
  stride = each(10.0, 1.0)
  for x in -1..=1 {
    for y in -1..=1 {
      run = Vector(F64(x), F64(y))
      for miss in [0.0, 1e-9, -0.01, 1.0, -30.0] {
        middle = obstacle + run.turned() * miss
        (start, target) = (middle - run * 100.0, middle + run * 100.0)
        if start == target or in_bounds(target) != target or start.y < valley.top { continue }
        var sky = Sky {}.moved(piece, start)
        if obstacle != valley.anchor { sky = sky.moved(:pink_star, obstacle) }
        for _ in 0..2000 {
          sky = sky.moved(piece, sky.step(piece, target, stride) else break)
        }

        expect sky.place(piece).distance_to(target) <= 0.01
      }
    }
  }
}

test "a star that's dropped just above the moon, at the top edge, stays on the paper" {
  edge = in_bounds(Vector(400.0, -999.0))
  var sky = Sky {}.moved(:moon, edge + Vector(0.0, 10.0))
  for _ in 0..600 {
    sky = sky.moved(:green_star, sky.step(:green_star, edge, 10.0) else break)
  }

  expect sky.place(:green_star).y > -130.0
}
