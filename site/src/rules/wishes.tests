// Every wish can come true, by nothing more than a player can do.
import ./history
import ./meddling
import ./ride { Trial }
import ./vector { Vector }

fn granted(trial: Trial) -> List<Wish> {
  Wish.all.filter(wish => trial.events.any(event => grants(event, wish)))
}

test "a star that's low enough is looped, and one that's too high only makes the rope floppy" {
  (y, wish) = each((720.0, Wish.star_loop), (580.0, Wish.floppy))
  var trial = Trial()
  trial.put(:green_star, 200.0, -80.0)
  trial.work_up_to(400.0)
  trial.put(:green_star, 0.0, y)
  while granted(trial).is_empty() and trial.ride.phase == :swinging { trial.tick() }
  expect granted(trial) == [wish]
}

test "a star above the moon bends the rope on her way over" {
  var trial = Trial()
  trial.put(:green_star, 200.0, -80.0)
  trial.work_up_to(450.0)
  trial.put(:green_star, 0.0, 400.0)
  trial.put(:moon, 120.0, 680.0)
  trial.run(6)
  expect granted(trial) == [:sit, :by_a_star]
}

test "twice over the moon is twice, even if she takes in a star on the way round" {
  var trial = Trial()
  trial.put(:green_star, 200.0, -60.0)
  trial.work_up_to(780.0)
  trial.put(:moon, 0.0, 440.0)
  trial.put(:green_star, -70.0, 440.0)
  trial.run(10)
  expect granted(trial).has(:twice) and trial.sat_after(2)
}

test "winding in at the bottom and letting out at the top earns a third turn" {
  var trial = Trial()
  trial.work_up_to(500.0)
  while trial.reach() < 790.0 or trial.ride.swing.length < 860 {
    expect trial.ride.phase == :swinging
    trial.plan.length = if trial.ride.swing.seat().x.abs() < 450.0 and trial.reach() < 830.0 {
      820
    } else {
      860
    }

    trial.tick()
  }

  trial.work_up_to(790.0)
  trial.put(:moon, 0.0, 512.0)
  trial.run(8)
  expect granted(trial) == [:sit, :twice, :three_times]
}

// She's left to herself until this tenth of a second, and for eight seconds under this plan.
fn planned(tenth: Int, moon: Vector, star: Vector) -> Trial {
  var trial = Trial {
    ride: history.left_alone(tenth).now.go,
    plan: meddling.moon_at(moon, star: star),
  }

  trial.run(8)
  trial
}

test "once over the moon is once, however far the rope is wound" {
  expect planned(490, Vector(-3.0, 38.0), Vector(11.0, 53.5)).sat_after(1)
}

test "swinging up beside a star and back under it isn't looping over it" {
  expect not granted(planned(500, Vector(-2.0, 48.0), Vector(14.0, 36.5))).has(:star_loop)
}

test "a spiral round both the moon and a star loops over the star" {
  expect granted(planned(760, Vector(13.0, 36.0), Vector(12.0, 43.5))).has(:star_loop)
}

// She meets the moon with a reach of 66.8 hands, a bounce would leave 52.9, and its top is at 53.2.
test "it's the energy that she meets the moon with that has to reach its top" {
  expect planned(760, Vector(13.0, 36.0), Vector(12.0, 43.5)).sat_after(2)
}
