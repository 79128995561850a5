import ./ride { Trial }
import ./rope

// Keeps Grandpa at the suggested spot until the box is this tall and she's turning on the left.
pub fn coached(length: rope.Length, box_height: F64) -> (Trial, Zone) {
  var trial = Trial(length: length)
  loop {
    expect trial.ride.phase == :swinging and advice(trial.ride) is :follow_her | :bring_the_moon
    trial.plan.spot = best_spot(trial.ride)
    trial.tick()
    zone = moon_zone(trial.ride.swing) else continue
    motion = trial.ride.swing.rider.motion
    if zone.bottom - zone.top > box_height and motion.position.x < 0.0 and motion.lift() < 40.0 {
      return (trial, zone)
    }
  }
}

test "a moon in any corner of the box carries her over, on any rope" {
  var (trial, zone) = coached(each(560, 700, 860), each(0.0, 117.0))
  trial.put(:moon, each(-55.0, 55.0), each(zone.top, zone.bottom))
  trial.run(1)
  expect advice(trial.ride) == :hold_tight
  trial.run(5)
  is_above_the_line = trial.plan.sky.place(:moon).y < zone.twice_above
  expect trial.sat_after(if is_above_the_line { 2 } else { 1 })
  expect trial.ride.swing.rider.adjusted == 0
  expect trial.ride.swing.seat().distance_to(trial.plan.sky.place(:moon) - Vector(0.0, 32.0))
    < 0.001
}

test "a moon above the box's line carries her over twice" {
  var (trial, zone) = coached(860, 120.0)
  trial.put(:moon, each(-55.0, 0.0, 55.0), each(zone.top, zone.twice_above))
  trial.run(6)
  expect trial.sat_after(2)
}

test "the hint says when the moon comes too soon, and when he can't reach her" {
  var trial = Trial()
  trial.put(:moon, 90.0, 500.0)
  trial.run(1)
  expect advice(trial.ride) == :too_soon
  trial.plan.spot = -680
  trial.run(8)
  expect advice(trial.ride) == :out_of_reach
}

test "at 92 hands he lets her go by, and doesn't say that he can't reach her" {
  var trial = Trial()
  while trial.ride.grandpa.ticks_since_push < 10 * 240 {
    expect trial.ride.phase == :swinging
    trial.plan.length = if trial.ride.swing.seat().x.abs() < 450.0 { 800 } else { 860 }
    trial.tick()
  }

  expect trial.reach() > 800.0 and advice(trial.ride) == :bring_the_moon
}

test "he's said to be out of reach just when she has swung for seven seconds beyond his arms" {
  set_time_limit(120s)
  var trial = Trial { ride: Ride(860), plan: ride.Plan { length: 860 } }, ticks_away = 0
  trial.run(each(0, 10))
  trial.ride.start()
  trial.plan.spot = each(-56, -400, 680)
  wound_in = each(860, 800, 560)
  while trial.ride.phase == :swinging {
    expect (advice(trial.ride) == :out_of_reach) == (ticks_away > 7 * 240)
    trial.plan.length = if trial.ride.swing.seat().x.abs() < 450.0 { wound_in } else { 860 }
    trial.tick()
    chest = trial.ride.grandpas_chest()
    ticks_away = if chest.distance_to(trial.ride.swing.seat()) > 80.0 { ticks_away + 1 } else { 0 }
  }
}
