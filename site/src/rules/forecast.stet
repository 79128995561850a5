// What she'd do next under a plan. It's found by playing a copy of the go.
import ./ride { Event, Plan, Ride }
import ./swing
import ./vector { Vector }

const ticks_ahead = 5 * swing.ticks_per_second

// `seats` has where she'd be after each tick. `takes_hold` says that they end on the moon.
pub data Forecast { seats: List<Vector>, takes_hold: Bool }

pub fn Forecast.new(go: Ride, plan: Plan) -> Forecast {
  var trial = copy go, seats = List<Vector>()
  while seats.size < ticks_ahead and trial.phase == :swinging {
    var unheard = List<Event>()
    trial.tick(plan, edit unheard)
    seats.push(trial.swing.seat())
  }

  Forecast { seats, takes_hold: trial.phase == :climbing }
}
