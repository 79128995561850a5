// What every tick of a go promises, whatever the plan is. `Ride.tick` claims each of these of the
// go before and after it. They give README.md's figures plainly, so that a change to a constant
// can't move them unnoticed.
part of ride

// She always comes down safely to him. With the claims on `Ride`, this limits how long a go can
// last.
spec fn brings_her_home(before: Ride, after: Ride) -> Bool {
  // Every tick of a go counts toward its age, on the moon or off it.
  after.age == before.age + (if before.phase is :waiting | :home { 0 } else { 1 })
    and after.ticks_sat == before.ticks_sat + (if before.phase == :sitting { 1 } else { 0 })
    // Once a go has begun, every tick off the moon brings her nearer to home.
    and if before.phase is not :waiting | :sitting | :home {
      after.phase != :waiting and 0 <= after.ticks_to_home() < before.ticks_to_home()
    }
    and (after.ticks_to_home() == 0) == (after.phase == :home)
    // Once she has let go, there's no way back up.
    and if before.phase == :floating { after.phase is :floating | :home }
    and if before.phase == :home { after.phase == :home }
}

// The longest that it can be until she's back with him, not counting any time on the moon.
pub spec fn Ride.ticks_to_home(self) -> Int {
  match @phase {
    :waiting => longest_swinging + climbing_ticks + floating_ticks
    :swinging => longest_swinging - @age + climbing_ticks + floating_ticks
    :climbing => @ticks_left + floating_ticks
    :sitting => floating_ticks
    :floating => @ticks_left
    :home => 0
  }
}

// However a go ends, she's left within six hands of his chest. His arms reach eight.
pub proof fn ends_in_his_arms(ride: Ride) {
  require ride.phase == :home

  claim ride.grandpas_chest().distance_to(ride.swing.seat()) <= 60.0

  // His chest is almost level with the seat, so the distance is nearly all sideways.
  spec gap = ride.swing.seat() - ride.grandpas_chest()
  prove gap.x.abs() <= 58.0
  prove gap.y.abs() <= 10.0
}

// On the moon, nothing changes but the time. So unless she's called, she stays until the go is 186
// seconds old, and then has the whole of her way down before her.
spec fn sits_until_bedtime(before: Ride, after: Ride) -> Bool {
  (phase, ticks_left) = if after.age < 186 * ticks_per_second {
    (Phase.sitting, before.ticks_left)
  } else {
    (Phase.floating, floating_ticks)
  }

  identical(after, Ride {
    ..before,
    phase,
    ticks_left,
    age: after.age,
    ticks_sat: after.ticks_sat,
    grandpa: after.grandpa,
  })
    and after.grandpa.spot == before.grandpa.spot
    and after.grandpa.pushes == before.grandpa.pushes
    and after.grandpa.ticks_out_of_reach == before.grandpa.ticks_out_of_reach
}

// Grandpa goes a step at a time, and only toward where he's sent, until he goes back to catch her.
spec fn walks_where_sent(before: Ride, after: Ride, plan: Plan) -> Bool {
  (from, to) = (before.grandpa.spot, after.grandpa.spot)
  destination = if before.phase == :floating { grandpa.home } else { plan.spot }
  (to - from).abs() <= 1 and (to - destination).abs() <= (from - destination).abs()
}

// He pushes at most once in 0.6 seconds, and his rest is counted in real ticks.
spec fn rests_between_pushes(before: Grandpa, after: Grandpa) -> Bool {
  0 <= after.pushes - before.pushes <= 1
    and if after.pushes > before.pushes {
      after.ticks_since_push == 0 and (before.ticks_since_push + 1) * 10 >= 6 * ticks_per_second
    } else {
      after.ticks_since_push == before.ticks_since_push + 1
    }
}

// All her height is earned. Energy is put down to Grandpa only when he pushes, and to the player
// only when something is asked for and really moves.
spec fn earns_her_height(before: Ride, after: Ride, plan: Plan) -> Bool {
  (was, now) = (before.swing.rider, after.swing.rider)
  most_pushed = (after.grandpa.pushes - before.grandpa.pushes) * rider.biggest_push
  now.start == was.start
    and now.pushed - was.pushed <= most_pushed
    and if plan.sky == before.swing.sky and plan.length == before.swing.length {
      now.adjusted == was.adjusted
    }
    // Asking isn't enough, since a piece may never get to where it was put.
    and if after.swing.sky == before.swing.sky and after.swing.length == before.swing.length {
      now.adjusted == was.adjusted and now.motion.energy() - was.motion.energy() <= most_pushed
    }
}

// Only the player changes how much rope is out, or where the pieces are.
spec fn changes_only_as_planned(before: Swing, after: Swing, plan: Plan) -> Bool {
  (after.length - plan.length).abs() <= (before.length - plan.length).abs()
    and if plan.length == before.length { after.length == plan.length }
    and sky.is_approaching(before.sky, after.sky, plan.sky)
}
