// One go on the swing, from the first push until she's back with Grandpa.
import ./chat
import ./grandpa { Grandpa }
import ./news { Event, Reason }
import ./rider { Motion }
import ./rope
import ./scoot { climbing_ticks, has_energy_to_perch, perch }
import ./sky { Piece, Sky }
import ./swing { Bump, Swing, ticks_per_second }
import ./turns { Turns }
import ./vector { Vector }

part promises

// The marker runs dry if she's still swinging when the go is this old.
const longest_swinging = 180 * ticks_per_second

// If she's still on the moon when the go is this old, she lets go by herself.
const bedtime = 186 * ticks_per_second

// She gives up when nobody has pushed her or changed anything for this long.
const patience = 15 * ticks_per_second

// Her way down takes this long from anywhere.
pub const floating_ticks = 4 * ticks_per_second

pub type Phase = waiting | swinging | climbing | sitting | floating | home

// How the player wants things. Each thing gets there at its own pace.
pub data Plan { sky: Sky = Sky {}, length: rope.Length = 780, spot: grandpa.Spot = grandpa.home }

pub type Ride {
  pub readonly swing: Swing,
  pub readonly grandpa: Grandpa = Grandpa(),
  pub readonly phase: Phase = :waiting,
  // How many whole ticks the go has lasted, from its beginning until she's home.
  pub readonly age: Int = 0,
  // How long her climb or her way down has left. It means nothing in any other phase.
  pub readonly ticks_left: Int = 1,
  // These stand still once she stops swinging.
  pub readonly turns: Turns = Turns(),
  // Whether she has sat on the moon in this go. It stays true once she has left it.
  pub readonly has_sat: Bool = false,
  ticks_sat: Int = 0,
  idle_ticks: Int = 0,
  // How far clockwise from the moon's top she caught hold of it.
  climb_angle: F64 = 0.0,
}
  // She's home within 190 seconds, however the go was begun and wherever she has spent them.
  claim @age + @ticks_to_home() <= 190 * ticks_per_second
  // At most 185 of them are spent off the moon.
  claim @age - @ticks_sat + @ticks_to_home() <= 185 * ticks_per_second
  // Those two rest on these.
  claim @ticks_left >= 1
  claim if @phase == :waiting { @age == 0 }
  claim if @phase is :waiting | :swinging | :climbing { @ticks_sat == 0 }
  claim if @phase == :swinging { @age < longest_swinging }
  claim if @phase == :sitting { @age < bedtime }
  // She's never on the moon, nor credited with having sat there, without having gone over it.
  claim if @phase is :climbing | :sitting or @has_sat { @turns.over(:moon) >= 1 }
  claim if @phase is :waiting | :swinging | :climbing { not @has_sat }
  claim if @phase == :sitting { @has_sat }
  // The rope passes through no piece until it slips off for her to come down.
  claim if @phase is not :floating | :home { @swing.is_threaded() }
  // He always has time to get back to where she'll land.
  claim if @phase == :floating {
    (@grandpa.spot - grandpa.home).abs() <= @ticks_left <= floating_ticks
  }
  claim if @phase == :home { @grandpa.spot == grandpa.home and @swing.has_landed() }

pub fn Ride.new(length: rope.Length) -> Ride { Ride { swing: Swing(length) } }

// Whether the player may change the rope, the sky and Grandpa's spot.
pub fn Ride.is_adjustable(self) -> Bool { @phase is :waiting | :swinging }

// Whether she's on the moon, and has finished saying hello.
pub fn Ride.has_settled(self) -> Bool { @phase == :sitting and chat.has_begun(@ticks_sat) }

pub fn Ride.grandpas_chest(self) -> Vector { grandpa.chest(@grandpa.spot, @swing.length) }

// Her head points up the rope, or away from the moon once she has hold of that.
pub fn Ride.tilt(self) -> F64 {
  down = Vector(0.0, 1.0)
  match @phase {
    :climbing | :sitting => down.angle_to(@swing.sky.place(:moon) - @swing.seat())
    :floating => (F64(@ticks_left) / 70.0).sin() * 0.16
    else => down.angle_to(@swing.route.free_span().direction())
  }
}

pub fn Ride.start(edit self) {
  claim identical(@swing, old @swing)
  claim if old @phase == :waiting { @phase == :swinging } else { identical(self, old self) }

  if @phase == :waiting { @phase = :swinging }
}

// The rope slips off whatever it's on, and she opens her umbrella.
pub fn Ride.let_go(edit self) {
  claim identical(@swing, old @swing) and @ticks_to_home() <= old @ticks_to_home()
  claim (@phase == :waiting) == (old @phase == :waiting)
  claim if @phase != :waiting {
    @phase is :floating | :home and @ticks_to_home() <= 4 * ticks_per_second
  }

  if @phase is :swinging | :climbing | :sitting {
    @ticks_left = floating_ticks
    @phase = :floating
  }
}

// Lets one tick pass, and adds what happened in it to `events`.
pub fn Ride.tick(edit self, plan: Plan, edit events: List<Event>) {
  // The promises that are named here are spelled out in promises.stet. First, she always comes
  // home, though not from the moon until bedtime.
  claim terminates
  claim brings_her_home(old self, self)
  claim if old @phase == :sitting { sits_until_bedtime(old self, self) }

  // Turns are only made or lost while she swings.
  claim if old @phase != :swinging { identical(@turns, old @turns) }

  // Grandpa, the rope and the sky do only what they're asked to, at their own pace.
  claim walks_where_sent(old self, self, plan)
  claim rests_between_pushes(old @grandpa, @grandpa)
  claim changes_only_as_planned(old @swing, @swing, plan)

  // Her height is earned, and nothing is booked by a way that goes round these functions' claims.
  claim earns_her_height(old self, self, plan)
  claim never uses rider.Rider.push except [Grandpa.try_push]
  claim never uses rider.Rider.tug except [Swing.arrange, Swing.reel]

  is_under_way = @phase is not :waiting | :home
  @grandpa.rest()
  match @phase {
    :waiting => {
      _ = @follow(plan)
      _ = @swing.fly()

      // Hooking the rope sets her going, with or without him.
      if not @swing.route.bends.is_empty() { @start() }
    }
    :swinging => @swing_on(plan, edit events)
    :climbing => @climb(edit events)
    :sitting => @sit(edit events)
    :floating => @float_down(edit events)
    :home => {}
  }

  prove if old @phase is :swinging | :climbing | :floating and @phase != :swinging {
    @ticks_to_home() < old @ticks_to_home()
  }

  if is_under_way { @age += 1 }
}

// The go one tick later, and what happened in that tick.
pub fn Ride.ticked(take self, plan: Plan) -> (Ride, List<Event>) {
  var events = List<Event>()
  @tick(plan, edit events)
  (self, events)
}

// Whether the tick that's under way will make the go this old. A tick is only added to `age` once
// it's over, so that she has let go by the time that the go reaches a deadline.
fn Ride.is_about_to_be(self, age: Int) -> Bool { @age + 1 == age }

// Moves everything one step toward the plan, and says whether anything moved.
fn Ride.follow(edit self, plan: Plan) -> Bool {
  require @is_adjustable()

  has_shuffled = @grandpa.shuffle(plan.spot)
  has_arranged = @swing.arrange(plan.sky)

  // The rope is wound slowly, on one tick in three. It can be wound before the go begins, when
  // `age` stands still, so this goes by Grandpa's rest, which is always counted. A push restarts
  // the beat.
  has_reeled = @grandpa.ticks_since_push % 3 == 0 and @swing.reel(plan.length)
  has_shuffled or has_arranged or has_reeled
}

fn Ride.swing_on(edit self, plan: Plan, edit events: List<Event>) {
  require @phase == :swinging

  before = copy self
  bumped = @move(plan)
  @turns.follow(before.swing.seat(), before.swing.sky, @swing)
  news.report_swinging(before, self, edit events)
  if bumped is some(bump) {
    if bump.piece == :moon and @take_hold(bump.unbumped) { return }
    if bump.is_hard() and not @is_stranded() { events.push(:bumped(bump.piece)) }
  }

  if @is_stranded() {
    @let_go_because(:stranded, edit events)
  } else if @is_about_to_be(longest_swinging) {
    @let_go_because(:out_of_ink, edit events)
  }
}

// Moves her through one tick: first by the player's changes, then by any push, and then by herself.
fn Ride.move(edit self, plan: Plan) -> Bump? {
  require @phase == :swinging

  has_changed = @follow(plan)
  has_pushed = @grandpa.try_push(edit @swing)
  @idle_ticks = if has_changed or has_pushed { 0 } else { @idle_ticks + 1 }
  bumped = @swing.fly()
  @grandpa.watch(@swing)
  bumped
}

fn Ride.is_stranded(self) -> Bool { @idle_ticks >= patience }

fn Ride.let_go_because(edit self, reason: Reason, edit events: List<Event>) {
  @let_go()
  events.push(:let_go(reason))
}

// She has just bumped into the moon, and holds on to it if she has earned that and can get to its
// top. `unbumped` is how she was as she met it.
fn Ride.take_hold(edit self, unbumped: Swing) -> Bool {
  require @phase == :swinging
  proved require unbumped.is_threaded()

  claim if result {
    (old @swing).route.bends.any(bend => bend.piece == :moon)
      and @swing.rider.motion.energy() > rider.height(perch(@swing.sky))
  } else {
    identical(self, old self)
  }

  if @turns.over(:moon) == 0 { return false }
  bend = @swing.route.bends.last_where(it => it.piece == :moon) else return false

  // The bump takes some of her speed, unless she needs that for the climb.
  climber = if has_energy_to_perch(@swing) { copy @swing } else { unbumped }
  if not has_energy_to_perch(climber) { return false }
  @climb_angle = scoot.find_angle(climber, bend.way) else return false
  @swing = climber
  @phase = :climbing
  @ticks_left = climbing_ticks
  true
}

// She scoots round the moon's rim to its top, on the speed that she has left.
fn Ride.climb(edit self, edit events: List<Event>) {
  require @phase == :climbing

  _ = scoot.step(edit @swing, @climb_angle, @ticks_left - 1)
  if @ticks_left > 1 {
    @ticks_left -= 1
    return
  }

  @swing.coast(Motion { position: @swing.seat() })
  @has_sat = true
  @phase = :sitting
  events.push(:sat_down(@turns.over(:moon), @swing.route.bends.any(bend => bend.piece != :moon)))
}

fn Ride.sit(edit self, edit events: List<Event>) {
  require @phase == :sitting

  @ticks_sat += 1
  if @is_about_to_be(bedtime) {
    @let_go_because(:bedtime, edit events)
  } else if chat.line_due(@ticks_sat) is some(lines_before) {
    events.push(:chatted(lines_before))
  }
}

// She drifts straight to where the swing hangs still. That's the lowest place that the rope can
// reach, so it's downhill all the way, and the rope is always long enough.
fn Ride.float_down(edit self, edit events: List<Event>) {
  require @phase == :floating

  _ = @grandpa.shuffle(grandpa.home)
  if @ticks_left > 1 {
    rest = Vector(0.0, F64(@swing.length))
    @swing.drift(rest.blend(@swing.seat(), way_left(@ticks_left - 1) / way_left(@ticks_left)))
    @ticks_left -= 1
  } else {
    @swing.land()
    @phase = :home
    events.push(:came_home)
  }
}

// The share of the way down that's left, which eases out and eases in.
fn way_left(ticks_left: Int) -> F64 {
  time = F64(ticks_left) / F64(floating_ticks)
  time * time * (3.0 - 2.0 * time)
}
