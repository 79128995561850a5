import math { tau }
import random
import ./meddling { Meddle }
import ./valley

// A go, with the player's plan and everything that has happened so far.
pub data Trial { ride: Ride, plan: Plan, events: List<Event> = [] }

pub fn Trial.new(length: rope.Length = 860) -> Trial {
  var ride = Ride(length)
  ride.start()
  Trial { ride, plan: Plan { length } }
}

pub fn Trial.tick(edit self) { @ride.tick(@plan, edit @events) }
pub fn Trial.reach(self) -> F64 { F64(@ride.swing.rider.motion.energy()) / 1e6 }
pub fn Trial.seconds(self) -> Int { @ride.age / 240 }

pub fn Trial.sat_after(self, turns: Int) -> Bool {
  @ride.has_sat and @ride.turns.over(:moon) == turns
}

// The place is in the picture's units, which are ten to a hand.
pub fn Trial.put(edit self, piece: Piece, x: F64, y: F64) {
  @plan.sky = @plan.sky.moved(piece, Vector(x, y))
}

pub fn Trial.run(edit self, seconds: Int) {
  for _ in 0..seconds * 240 { @tick() }
}

// Walks Grandpa up the left hill after her until she has this reach and is turning on the left.
pub fn Trial.work_up_to(edit self, reach: F64) {
  while @reach() < reach or @ride.swing.seat().x > 0.0 or @ride.swing.rider.motion.lift() > 60.0 {
    expect @ride.phase == :swinging
    turning_x = valley.arc_y(@ride.swing.length, 860.0 - @reach())
    @plan.spot = (20.0 - turning_x).to_int_clamped(-680, -56)
    @tick()
  }
}

test "she hangs still until the go begins" {
  var trial = Trial { ride: Ride(780), plan: Plan {} }
  trial.run(20)
  expect trial.ride.phase == :waiting and trial.events.is_empty()
  expect trial.ride.swing.seat().distance_to(Vector(0.0, 780.0)) < 1e-6
}

test "following her up the hill gets her much higher than staying at the bottom" {
  var keen = Trial(), lazy = Trial()
  keen.work_up_to(500.0)
  lazy.run(keen.seconds())
  expect keen.seconds() < 50 and lazy.reach() < 340.0
}

test "small pushes carry her over the moon, where she sits until she's called or it's bedtime" {
  var trial = Trial()
  trial.work_up_to(450.0)
  trial.put(:moon, 27.0, 680.0)
  while trial.ride.phase is :swinging | :climbing { trial.tick() }
  expect trial.ride.swing.seat().distance_to(Vector(27.0, 648.0)) < 0.001
  expect trial.ride.swing.rider.adjusted == 0

  // This outlasts her patience and the pens.
  sat_at = trial.ride.age
  while trial.ride.age < 186 * 240 - 1 { trial.tick() }
  expect trial.ride.phase == :sitting
  is_called = each(true, false)
  if is_called { trial.ride.let_go() } else { trial.tick() }
  trial.run(4)

  // They speak after four seconds, and then every five.
  lines = (186 * 240 - sat_at - 4 * 240).ceil_div(5 * 240)
  chat = List.filled_by(lines, line => Event.chatted(line))
  ending: List<Event> = if is_called { [:came_home] } else { [:let_go(:bedtime), :came_home] }
  expect trial.events.filter(event => event != :pushed)
    == [Event.caught(:moon), Event.went_over(:moon, 1), Event.sat_down(1, false)] + chat + ending
}

test "a moon that's too high leaves the rope slack, and she gets no help" {
  var trial = Trial()
  trial.work_up_to(450.0)
  trial.put(:moon, 27.0, 530.0)
  trial.run(6)
  expect trial.events.has(:went_slack) and not trial.events.any(event => event is :went_over(_, _))
  expect not trial.ride.has_sat
}

test "a moon that's too low is only bumped into" {
  var trial = Trial()
  trial.work_up_to(300.0)
  trial.put(:moon, 27.0, 790.0)
  trial.run(3)
  expect trial.events.has(:bumped(:moon)) and trial.ride.phase == :swinging
}

test "he can't push from out of reach, and she soon comes down" {
  var trial = Trial()
  trial.plan.spot = -680
  trial.run(25)
  expect trial.events == [:pushed, :let_go(:stranded), :came_home]
}

test "a go that's left to itself ends when the marker runs dry" {
  var trial = Trial()
  trial.run(184)
  expect trial.events.filter(event => event != :pushed) == [:let_go(:out_of_ink), :came_home]
}

fn Trial.expect_a_soft_landing(edit self) {
  @ride.let_go()
  for _ in 0..4 * 240 {
    before = @ride.swing.seat()
    @tick()
    seat = @ride.swing.seat()
    expect seat.y > before.y - 0.001 and seat.distance_to(before) < 2.1
    expect seat.y < valley.ground_y(seat.x) - 60.0
  }

  chest = @ride.grandpas_chest()
  expect @ride.phase == :home and @ride.swing.seat().distance_to(chest) < 57.0
}

test "from any tangle, she sinks gently all the way to him" (meddles: [Meddle; 6]) {
  set_time_limit(120s)
  var trial = Trial()
  for meddle in meddles {
    place = meddle.place(Vector(4.0, 3.5), 800.0)
    trial.put(meddle.piece, place.x, place.y)
    trial.plan.length = meddle.length
    trial.plan.spot = meddle.spot
    trial.run(2)
  }

  trial.expect_a_soft_landing()
}

test "she can be called down as she whirls round the moon, climbs it or sits on it" {
  var trial = Trial()
  trial.work_up_to(450.0)
  trial.put(:moon, 27.0, 680.0)
  phase = each(Phase.swinging, Phase.climbing, Phase.sitting)
  while trial.ride.phase != phase or not trial.events.has(:went_over(:moon, 1)) { trial.tick() }
  trial.expect_a_soft_landing()
}

test "she gets to him from a rope that rounding has stretched, though she can't afford its end" {
  var trial = Trial()
  trial.ride.swing.coast(Motion { position: Vector(0.9, 860.0004) })
  expect trial.ride.swing.seat().y > 860.0
  trial.expect_a_soft_landing()
}

// A move that the rope or the account refuses would stop her dead, so this looks for that.
test "in wild play she never freezes in mid-air, and sits only on the moon's very top" {
  set_time_limit(120s)
  var sittings = 0
  for seed in 0..200 {
    var rng = random.new(seed), trial = Trial()
    trial.work_up_to(F64(rng.between(200, 600)))
    for tick in 0..25 * 240 {
      if tick % 150 == 0 {
        trial.put(Piece.all[rng.below(4)], F64(rng.between(-400, 400)), F64(rng.between(-50, 800)))
        trial.plan.length = rng.between(560, 860)
      }

      before = trial.ride.swing
      trial.tick()
      now = trial.ride.swing
      is_in_the_open = Piece.all.all(piece => now.sky.place(piece).distance_to(now.seat()) > 40.0)
      if trial.ride.phase == :swinging and is_in_the_open and before.rider.motion.lift() > 2.0 {
        expect now.seat() != before.seat()
      }

      if trial.ride.phase == :sitting {
        expect now.seat().distance_to(now.sky.place(:moon) - Vector(0.0, 32.0)) < 0.001
        sittings += 1
        break
      }
    }
  }

  expect sittings > 0
}

// Her turns over each piece, counted from her path. One way is positive, and the other negative.
fn count_passes(edit passes: [Int; 4], before: Swing, after: Swing) {
  for i, piece in Piece.all {
    (was, now) = (before.seat() - before.sky.places[i], after.seat() - after.sky.places[i])
    if now.y > 0.0 or (was.x < 0.0) == (now.x < 0.0) { continue }
    counted = passes[i] + if was.x < 0.0 { 1 } else { -1 }

    // Her line shows nothing of a piece that's slid under her, unless she's swinging round it.
    her_part = (after.seat().x - before.seat().x).abs()
    slide = (after.sky.places[i].x - before.sky.places[i].x).abs()
    is_on_her_line = her_part >= slide or after.route.bends.last()?.piece == some(piece)
    if is_on_her_line or counted.abs() < passes[i].abs() { passes[i] = counted }
  }

  if after.route.bends.is_empty() { passes = [0; 4] }
}

// Whether the rope reaches all the way to the moon's top, by one side of its rim or the other.
fn rope_reaches_the_top(swing: Swing) -> Bool {
  moon = swing.sky.place(:moon)
  from_top = Vector(0.0, -1.0).angle_to(swing.seat() - moon)
  [from_top, from_top - tau.copysign(from_top)].any(whole_way => {
    var route = copy swing.route
    for step in reverse 0..90 {
      place = moon + Vector.at_angle(whole_way * F64(step) / 90.0 - tau / 4.0) * 32.0
      route = route.follow(swing.sky, place) else return false
      if route.length() > F64(swing.length) - 0.1 { return false }
    }

    true
  })
}

// How often the hard cases came up, so that a test can tell that its skies have some.
data Tally {
  // She sat with the rope bent more than once.
  tangled_wins: Int = 0,
  // She sat with the rope on the moon, off it round a star, and on it again.
  rewound_wins: Int = 0,
  bounces: Int = 0,
  // She had a turn and the energy, and bounced because the rope wouldn't reach.
  held_back: Int = 0,
}

// Lets a tick of swinging pass. Her turns must be just those that `count_passes` finds, and she
// must take hold of the moon just when the rules say.
fn Trial.judge_tick(edit self, edit passes: [Int; 4], edit seen: Tally) {
  (before, passes_before) = (copy @ride.swing, copy passes)
  @events.clear()
  @tick()
  now = @ride.swing
  count_passes(edit passes, before, now)
  gone_over = Piece.all.filter(it => passes[Int(it)].abs() > passes_before[Int(it)].abs())
  expect @events.filter(event => event is :went_over(_, _))
    == gone_over.map(piece => Event.went_over(piece, passes[Int(piece)].abs()))

  is_wound = passes[0] != 0 and now.route.bends.any(bend => bend.piece == :moon)
  if @ride.phase == :climbing {
    expect is_wound and now.seat().distance_to(now.sky.place(:moon)) < 39.0
  } else if @events.has(:bumped(:moon)) {
    // The air, a tug or a slack rope's jerk may take a little from her as she arrives.
    has_energy = before.reach_y() < now.sky.place(:moon).y - 32.0 - 10.0
    expect not (is_wound and has_energy and rope_reaches_the_top(now))
    seen.bounces += 1
    if is_wound and has_energy { seen.held_back += 1 }
  }
}

// Judges her next eight seconds. If she takes hold, she must get to the very top without a jump,
// and sit with the turns that were counted. With `restless`, a piece is sent off every half second.
fn judge(take trial: Trial, edit seen: Tally, take restless: random.Rng? = none) {
  var passes = [0; 4]
  for tick in 0..8 * 240 {
    if trial.ride.phase != :swinging { break }
    if tick % 120 == 119 and edit restless is some(rng) {
      trial.put(Piece.all[rng.below(4)], F64(rng.between(-400, 400)), F64(rng.between(300, 800)))
    }

    trial.judge_tick(edit passes, edit seen)
  }

  if trial.ride.phase != :climbing { return }
  if trial.ride.swing.route.bends.size > 1 { seen.tangled_wins += 1 }
  while trial.ride.phase == :climbing {
    seat = trial.ride.swing.seat()
    trial.tick()
    expect trial.ride.swing.seat().distance_to(seat) < 9.0
  }

  expect trial.sat_after(passes[0].abs())
  expect trial.ride.swing.seat().distance_to(perch(trial.ride.swing.sky)) < 0.001
  if trial.ride.swing.route.bends.count(bend => bend.piece == :moon) > 1 { seen.rewound_wins += 1 }
}

// Sends the moon, the green star and any one piece to within `spread` of a place.
fn Trial.crowd(edit self, middle: Vector, spread: Int, edit rng: random.Rng) {
  for piece in [Piece.moon, Piece.green_star, Piece.all[rng.below(4)]] {
    @put(
      piece,
      middle.x + F64(rng.between(-spread, spread)),
      middle.y + F64(rng.between(-spread, spread)),
    )
  }
}

test "among any stars, her turns are those that her line shows, and they decide if she sits" {
  set_time_limit(180s)
  var start = Trial(length: 780), seen = Tally {}
  start.run(each(49, 59, 79, 120))
  for seed in 0..250 {
    var rng = random.new(seed), trial = copy start
    middle = Vector(F64(rng.between(-150, 150)), F64(rng.between(350, 620)))
    trial.crowd(middle, 90, edit rng)
    judge(trial, edit seen, restless: if seed % 4 == 0 { rng } else { none })
  }

  expect seen.tangled_wins > 10 and seen.bounces > 10 and seen.held_back > 0
}

test "at full speed in a tight knot of stars, her turns are exactly those that her line shows" {
  set_time_limit(120s)
  var start = Trial(), seen = Tally {}
  start.put(:green_star, 200.0, -60.0)
  start.work_up_to(780.0)
  for seed in 0..300 {
    var rng = random.new(seed), trial = copy start
    middle = Vector(0.0, F64(rng.between(400, 560)))
    trial.crowd(middle, 70, edit rng)
    judge(trial, edit seen)
  }

  expect seen.rewound_wins > 10
}

test "hanging from a star that's lifted high isn't going over it" {
  var trial = Trial()
  for (x, y) in [(-100.0, 100.0), (150.0, 100.0), (150.0, -80.0)] {
    trial.put(:green_star, x, y)
    trial.run(1)
  }

  expect trial.ride.swing.route.bends.any(bend => bend.piece == :green_star)
  expect not trial.events.any(event => event is :went_over(_, _))
}

// Drops each piece in turn at its place, and expects that after a while nothing moves or is paid
// for.
fn expect_to_settle(places: [Vector]) {
  var trial = Trial()
  for piece in Piece.all {
    trial.put(piece, places[Int(piece)].x, places[Int(piece)].y)
    trial.run(1)
  }

  // A piece that has hooked the rope on its way is heavy, and can take a few seconds to arrive.
  trial.run(5)
  settled = trial.ride.swing
  for _ in 0..60 {
    trial.tick()
    expect trial.ride.swing.sky == settled.sky
    expect trial.ride.swing.rider.adjusted == settled.rider.adjusted
  }

  expect trial.ride.phase == :swinging
}

test "pieces that are dropped in a heap, or on the swing's own star, come to rest" {
  set_time_limit(120s)
  heap = each(valley.anchor, Vector(0.0, 400.0), Vector(-300.0, 200.0))
  expect_to_settle([heap; 4])
  var rng = random.new(1)
  for _ in 0..25 {
    expect_to_settle(
      Piece.all.map(_ => heap + Vector(F64(rng.between(-60, 60)), F64(rng.between(-60, 60))))
    )
  }
}
