import random
import ./meddling { meddle_by_seed, moon_at }
import ./vector { Vector }

// A go on 78 hands of rope that has been left to itself for this many tenths of a second.
pub fn left_alone(tenths: Int) -> History {
  var story = History(780)
  story.start(Plan {})
  story.run(Plan {}, tenths)
  story
}

fn History.run(edit self, plan: Plan, tenths: Int) {
  for _ in 0..tenths * 24 { _ = @tick(plan) }
}

test "there's a moment for each tenth of a second of swinging, and none before or after" {
  var waiting = History(780)
  waiting.run(Plan {}, 10)
  expect waiting.size() == 0 and left_alone(0).size() == 1

  var story = left_alone(200)
  expect story.size() == 201 and story.sheet_at(200) == story.now
  story.let_go()
  story.run(Plan {}, 50)
  expect story.size() == 201 and story.sheet_at(100) == left_alone(100).now
}

test "a go that's begun by hooking the rope has that as its first moment, and marks it" {
  var story = History(780)
  plan = moon_at(Vector(-40.0, 50.0))
  while story.now.go.phase == :waiting { _ = story.tick(plan) }
  expect story.size() == 1 and story.sheet_at(0) == story.now and story.plan_at(0) == plan
  expect story.marks == [Mark { tenth: 0, happening: :caught }]
}

test "marks show where the rope caught and went slack, until they're rubbed out" {
  var story = left_alone(600)
  story.run(moon_at(Vector(0.0, 48.0)), 90)
  [catching, slackening, ..] = copy story.marks else panic("there should be two marks")
  expect (catching.happening, slackening.happening) == (:caught, :slack)
  expect story.sheet_at(catching.tenth - 1).go.swing.route.bends.size == 0
  expect story.sheet_at(catching.tenth).go.swing.route.bends.size == 1
  expect not story.sheet_at(slackening.tenth - 1).go.swing.is_loose()
  expect story.sheet_at(slackening.tenth).go.swing.is_loose()

  story.rub_out_after(catching.tenth)
  expect story.marks == [catching]
  story.rub_out_after(catching.tenth - 1)
  expect story.marks.is_empty()
}

test "however often you go back, the go is the one that the kept moves play straight through" {
  set_time_limit(120s)
  var rng = random.new(each(0..40))
  var story = left_alone(0), plan = Plan {}, kept = List<Plan>()
  for _ in 0..12 {
    if rng.below(3) > 0 { meddle_by_seed(edit plan, rng.below(1_000_000)) }
    for _ in 0..rng.below(2000) {
      _ = story.tick(plan)
      kept.push(plan)
    }

    if rng.below(2) == 0 { continue }
    if rng.below(3) == 0 {
      story.let_go()
      story.run(plan, rng.below(50))
    }

    tenth = max(story.size() - 1 - rng.below(80), 0)
    story.rub_out_after(tenth)
    kept.truncate(tenth * 24)
    plan = story.plan_at(tenth)
    expect plan == (kept.last() else Plan {})
  }

  // One replay knows nothing of histories. The other shows that no old moment or mark is left.
  var go = Ride(780), line = Trail(), highlights = Highlights(go), spiral = Spiral()
  var straight = left_alone(0)
  go.start()
  for move in kept {
    var events = List<Event>()
    go.tick(move, edit events)
    line.follow(go, events)
    highlights.follow(go)
    spiral.follow(go, events)
    expect straight.tick(move) == events
  }

  expect story.now == Sheet { go, line, highlights, spiral }
  expect story == straight
}

// How many ticks pass until she sits or lets go, and how far she travels in them.
fn journey(take story: History, seed: Int?) -> (Int, Text) {
  var plan = moon_at(Vector(0.0, 62.0)), ticks = 0, distance = 0.0
  while story.now.go.phase is :swinging | :climbing {
    if seed is some(first) and ticks % 600 == 0 { meddle_by_seed(edit plan, first + ticks) }
    before = story.now.go.swing.seat()
    _ = story.tick(plan)
    ticks += 1
    distance += story.now.go.swing.seat().distance_to(before)
  }

  (ticks, distance.to_fixed(6))
}

// These figures were recorded from the toy itself, so any change to the way she moves will show.
test "six goes take their recorded time and distance until she sits or lets go" {
  set_time_limit(120s)
  expect journey(left_alone(590), none) == (858, "1707.998314")
  expect journey(left_alone(0), none) == (43200, "65797.960096")
  expect [0, 1, 2, 3].map(seed => journey(left_alone(300), seed))
    == [(2726, "4615.206529"), (36000, "60377.082751"), (918, "1608.025409"), (1877, "4591.389275")]
}

// The moon was put 62 hands below the star at 59 seconds, and she has just sat down on it.
pub fn the_win() -> History {
  var story = left_alone(590)
  while story.now.go.phase != :sitting {
    expect story.now.go.phase is :swinging | :climbing
    _ = story.tick(moon_at(Vector(0.0, 62.0)))
  }

  story
}

test "however long she sits, and whatever is asked for, she comes down to the same drawing" {
  set_time_limit(120s)
  made = Clock.now()
  var brief = the_win(), long = copy brief, plan = Plan {}
  meddle_by_seed(edit plan, each(0..3))
  long.run(plan, each(1, 40, 150, 1230))
  expect long.now.go.phase == :sitting and long.size() == brief.size()
  brief.let_go()
  if each(true, false) {
    long.let_go()
  } else {
    while long.now.go.phase == :sitting { _ = long.tick(plan) }
    expect long.now.go.age == 186 * 240
  }

  while brief.now.go.phase != :home {
    expect long.tick(plan) == brief.tick(moon_at(Vector(0.0, 62.0)))
    expect long.now.go.swing == brief.now.go.swing
  }

  expect long.now.drawing(made) == brief.now.drawing(made)
}
