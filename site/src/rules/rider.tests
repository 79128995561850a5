const bottom = Vector(0.0, 860.0)

test "speed counts as the height that it could climb" {
  // 220 squared is 48,400, and twice the gravity is 2,200.
  motion = Motion { position: Vector(5.0, 760.0), velocity: Vector(132.0, -176.0) }
  expect motion.energy() == 122 * unit
}

test "she can't coast any higher than a push has paid for" {
  var rider = Rider(bottom)
  expect rider.push(Vector(220.0, 0.0))
  expect rider.coast(rider.motion.carried_to(Vector(0.0, 839.0), Vector(1.0, 0.0)))
  expect rider.motion.lift().is_near(1.0, 1e-4)
  expect not rider.coast(rider.motion.carried_to(Vector(0.0, 837.0), Vector(1.0, 0.0)))
  expect rider.motion == Motion { position: Vector(0.0, 839.0) }
}

test "a big shove is refused" {
  var rider = Rider(bottom)
  expect not rider.push(Vector(310.0, 0.0))
}

test "a tug that gives her more or less than its work is refused" {
  var rider = Rider(bottom)
  lifted = Motion { position: Vector(0.0, 859.0) }
  expect not rider.tug(lifted, unit - 10) and not rider.tug(lifted, unit + 10)
  expect rider.tug(lifted, unit) and rider.adjusted == unit
}
