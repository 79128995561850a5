import ./history { left_alone }
import ./meddling { meddle_by_seed, moon_at }

test "under any plan, she then does exactly what was forecast" {
  set_time_limit(120s)
  var early_ends = 0, story = left_alone(600)
  for seed in 0..300 {
    tenth = max(story.size() - 1 - seed % 90, 0)
    var plan = story.plan_at(tenth)
    meddle_by_seed(edit plan, seed)
    foreseen = Forecast(story.sheet_at(tenth).go, plan)
    story.rub_out_after(tenth)
    for seat in foreseen.seats {
      expect story.now.go.phase == :swinging
      _ = story.tick(plan)
      expect story.now.go.swing.seat() == seat
    }

    expect foreseen.seats.size == 1200 or story.now.go.phase != :swinging
    expect foreseen.takes_hold == (story.now.go.phase == :climbing)
    if foreseen.seats.size < 1200 { early_ends += 1 }
  }

  expect early_ends > 0
}

test "a forecast ends early where she takes hold of the moon" {
  foreseen = Forecast(left_alone(590).now.go, moon_at(Vector(0.0, 62.0)))
  expect foreseen.takes_hold and foreseen.seats.size < 3 * 240
  expect foreseen.seats[foreseen.seats.size - 1].distance_to(Vector(0.0, 620.0)) < 36.0
}

test "a forecast ends early, with no mark, where the pens run dry" {
  foreseen = Forecast(left_alone(1780).now.go, Plan {})
  expect foreseen.seats.size == 2 * 240 and not foreseen.takes_hold
}
