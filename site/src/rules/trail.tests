import ./ride { Trial }
import ./vector { distance_to_line }

test "the line goes everywhere that she went and nowhere else, with a new pen for each swing" {
  var trial = Trial(), trail = Trail {}, path = List<Vector>()
  for tick in 0..20 * 240 {
    if tick == 12 * 240 { trial.put(:moon, 150.0, 500.0) }
    trial.events.clear()
    trial.tick()
    trail.follow(trial.ride, trial.events)
    if tick % 8 == 0 { path.push(trial.ride.swing.seat()) }
  }

  // She's 60 tall, so this much of a gap is within her own outline.
  drawn = trail.strokes().flat_map(stroke => stroke.points)
  expect path.all(place => distance_to_line(place, drawn) < 50.0)
  expect drawn.all(place => distance_to_line(place, path) < 50.0)
  expect drawn.size < 400

  // She first turns back after 1.4 seconds, and then about every 2.8.
  expect trail.strokes().size == 8
  expect trail.strokes()[..3].map(stroke => stroke.pen) == [:pink, :purple, :turquoise]
}
