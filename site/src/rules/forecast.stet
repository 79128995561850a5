// What she'd do next under a plan. It's found by playing a copy of the go.
import ./ride { Plan, Ride }
import ./swing
import ./vector { Vector }

const ticks_ahead = 5 * swing.ticks_per_second

// `seats` has where she'd be after each tick. `takes_hold` says that they end on the moon.
pub data Forecast { seats: List<Vector>, takes_hold: Bool }

// The go after this many ticks in which nothing is touched.
pub spec fn later(go: Ride, plan: Plan, ticks: Int) -> Ride {
  if ticks <= 0 { go } else { later(go, plan, ticks - 1).ticked(plan).0 }
}

pub fn Forecast.new(go: Ride, plan: Plan) -> Forecast {
  claim every i in 0..result.seats.size {
    identical(result.seats[i], later(go, plan, i + 1).swing.seat())
  }

  // It lasts five seconds, or until she stops swinging if that's sooner.
  claim result.seats.size <= 5 * swing.ticks_per_second
  claim every i in 0..result.seats.size { later(go, plan, i).phase == :swinging }
  claim result.seats.size == 5 * swing.ticks_per_second
    or later(go, plan, result.seats.size).phase != :swinging
  claim result.takes_hold == (later(go, plan, result.seats.size).phase == :climbing)

  var trial = copy go, seats = List<Vector>()
  while seats.size < ticks_ahead and trial.phase == :swinging {
    invariant identical(trial, later(go, plan, seats.size))
    invariant every i in 0..seats.size { identical(seats[i], later(go, plan, i + 1).swing.seat()) }
    invariant every i in 0..seats.size { later(go, plan, i).phase == :swinging }

    trial = trial.ticked(plan).0
    seats.push(trial.swing.seat())
  }

  Forecast { seats, takes_hold: trial.phase == :climbing }
}
