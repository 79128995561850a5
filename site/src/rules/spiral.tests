import ./history
import ./meddling

test "a spiral includes a turn over the moon that was made with the rope only on a star" {
  var story = history.left_alone(590), path = List<Vector>()
  plan = meddling.moon_at(Vector(0.0, 58.0), star: Vector(4.0, 51.5))
  while story.now.go.phase == :swinging {
    if story.now.go.turns.over(:moon) > 0 { path.push(story.now.go.swing.seat()) }
    _ = story.tick(plan)
  }

  area = story.now.spiral.area else panic("there should be a spiral")
  expect path.size > 240 and path.all(seat => area.distance_to(seat) == 0.0)
}
