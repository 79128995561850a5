// Lets a tick pass as the pieces head for any places that are wanted, and counts her turns in it.
// Returns what she bumped into.
pub fn tick(edit swing: Swing, edit count: Turns, wanted: Sky? = none) -> Piece? {
  (seat, sky_before) = (swing.seat(), copy swing.sky)
  _ = swing.arrange(wanted else sky_before)
  bumped = swing.fly()?.piece
  count.follow(seat, sky_before, swing)
  bumped
}

test "a turn counts only once her seat is past the top, and each lap is one more" {
  var whirl = swing.launched_at(:moon, 330.0, 780), count = Turns()
  moon = whirl.sky.place(:moon)
  for lap in 1..=2 {
    while whirl.seat().y > moon.y or whirl.seat().x < moon.x { _ = tick(edit whirl, edit count) }

    while whirl.seat().x >= moon.x {
      expect count.over(:moon) == lap - 1
      _ = tick(edit whirl, edit count)
    }

    expect count.over(:moon) == lap
  }
}

test "jiggling the moon as she whirls round it neither loses a turn nor adds one" {
  var whirl = swing.launched_at(:moon, 330.0, 780), count = Turns(), ticks = 0
  (still, beat) = (copy whirl.sky, each(1..=12))
  jiggled = still.moved(:moon, still.place(:moon) + Vector(-4.0, 0.0))
  while tick(edit whirl, edit count, wanted: if ticks / beat % 2 == 0 { still } else { jiggled })
      is none {
    ticks += 1
  }

  expect count.over(:moon) == 2
}

test "she doesn't go over a piece that's slid under her as she dangles from a star" {
  var dangle = Swing(560), count = Turns(), wanted = Sky {}
  (piece, side) = each((Piece.moon, 500.0), (Piece.pink_star, -500.0))
  moves = [(Piece.green_star, Vector(-100.0, 200.0)), (Piece.green_star, Vector(20.0, 200.0))]
    + [side, -side, side, -side].map(x => (piece, Vector(x, 640.0)))
  for (moved, place) in moves {
    wanted = wanted.moved(moved, place)
    while dangle.sky != wanted {
      _ = tick(edit dangle, edit count, wanted: wanted)
      expect count.over(piece) == 0 and (moved != piece or dangle.route.bends.size == 1)
    }
  }
}
