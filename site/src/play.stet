// The go that's on the paper now, and the clock that runs it.
import ./fridge
import ./rules/camera { Camera }
import ./rules/drape
import ./rules/drawing { Drawing }
import ./rules/grandpa
import ./rules/history { History }
import ./rules/news { Event }
import ./rules/ride { Plan }
import ./rules/sky { Piece }
import ./rules/sum
import ./rules/swing
import ./rules/valley
import ./rules/vector { Vector }
import ./sound
import ./speech
import ./wish_list

const first_go = History(Plan {}.length)

// The moment that's on show while time is stopped, and the plan to return to the present with.
data Stop { tenth: Int, present_plan: Plan }

pub var plan = Plan {}
pub var story = first_go
var stop: Stop? = none
var moving_lens = Camera {}

pub live stopped_at = @stop?.tenth
pub live is_stopped = @stop is not none
pub live last_tenth = max(@story.size() - 1, 0)
pub live shown_tenth = @stopped_at else @last_tenth

live shown = if @stopped_at is some(tenth) { @story.sheet_at(tenth) } else { @story.now }
pub live go = @shown.go
pub live line = @shown.line
pub live spiral = @shown.spiral.area

// Planning needs the whole sky in view.
pub live lens = if @is_stopped { Camera {} } else { @moving_lens }

// The rope as it's drawn, and the shape that it had when she let go.
pub var rope_line = drape.rope_line(first_go.now.go.swing)
var wound_line = List<Vector>()

var is_sky_held = false

// Time slows while a piece is held, to give a chance to place it, and for her turns round the moon.
live pace = if @is_sky_held or camera.is_whirling(@go) { 0.5 } else { 1.0 }

pub fn hold_sky(is_held: Bool) { @is_sky_held = is_held }

pub fn put(piece: Piece, place: Vector) { @plan.sky = @plan.sky.moved(piece, sky.in_bounds(place)) }

pub fn reel_to(length: Int) {
  if @go.is_adjustable() {
    @plan.length = length.clamp(valley.shortest_rope, valley.longest_rope)
  }
}

pub fn shuffle_to(spot: Int) {
  if @go.is_adjustable() { @plan.spot = spot.clamp(-valley.path_end, valley.path_end) }
}

// If he has been sent too far off to give the first push, he comes back for it.
pub fn start() {
  @plan.spot = @plan.spot.clamp(grandpa.home, -grandpa.home)
  @story.start(@plan)
}

pub fn bring_her_down() {
  if @go.phase == :floating { return }
  @story.let_go()
  announce(:let_go(:called))
}

pub fn again() {
  @plan = Plan { length: @go.swing.length }
  @story = History(@plan.length)
  @moving_lens = Camera {}
  start()
}

// Stops time at this moment, or the nearest that there is.
pub fn go_back_to(wanted: Int) {
  tenth = wanted.clamp(0, @last_tenth)
  if @story.size() == 0 or @stopped_at == tenth { return }
  if not @is_stopped and @go.phase != :home { fridge.keep(drawing_so_far()) }
  @stop = Stop { tenth, present_plan: @stop?.present_plan else @plan }
  @plan = @story.plan_at(tenth)
  @rope_line = drape.rope_line(@go.swing)
}

pub fn never_mind() {
  @plan = @stop?.present_plan else return
  @stop = none
  drape_rope()
}

pub fn carry_on() {
  tenth = @stopped_at else return
  if @story.now.go.has_sat and @story.now.go.phase != :home { fridge.pin(drawing_so_far()) }
  @story.rub_out_after(tenth)
  @stop = none
  @moving_lens = Camera {}
  drape_rope()
  speech.hush()

  // What was saved when time stopped mustn't outlast the rubbing out.
  fridge.keep(drawing_so_far())
}

task keep_time {
  var last_frame = await Window.next_frame(), ticks_due = 0.0, last_kept = 0.0
  loop {
    now = await Window.next_frame()

    // A hidden tab gets no frames, so a long gap counts as a short one.
    seconds = min(now - last_frame, 100.0) / 1000.0
    last_frame = now
    if @is_stopped { continue }
    speech.fade(seconds)
    ticks_due += seconds * @pace * F64(swing.ticks_per_second)
    ticks = ticks_due.floor()
    ticks_due -= ticks
    if @go.phase != :home { advance(ticks.to_int_clamped()) }
    if @go.phase is not :waiting | :home and now - last_kept >= 1000.0 {
      fridge.keep(drawing_so_far())
      last_kept = now
    }

    if Window.matches_media("(prefers-reduced-motion: reduce)") {
      @moving_lens = Camera {}
    } else if not @is_sky_held {
      // The camera keeps still while a piece is held, or it would slide the sky under the pointer.
      @moving_lens.follow(@go, seconds)
    }
  }
}

fn advance(ticks: Int) {
  for _ in 0..ticks {
    events = @story.tick(@plan)
    for event in events { announce(event) }
  }

  drape_rope()
}

fn announce(event: Event) {
  speech.hear(event, @go)
  wish_list.hear(event)
  sound.hear(event, sum.sum_for(@go.swing.rider).reach)
  if event == :came_home { fridge.pin(drawing_so_far()) }
}

fn drawing_so_far() -> Drawing { @story.now.drawing(Clock.now()) }

fn drape_rope() {
  if @go.phase == :floating {
    seconds = F64(ride.floating_ticks - @go.ticks_left) / F64(swing.ticks_per_second)
    @rope_line = drape.slipping_line(@wound_line, @go.swing, min(seconds, 1.0))
  } else {
    @rope_line = drape.rope_line(@go.swing)
    @wound_line = @rope_line
  }
}
