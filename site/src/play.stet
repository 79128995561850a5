// The go that's on the paper now, and the clock that runs it.
import ./rules/drape
import ./rules/ride { Event, Plan, Ride }
import ./rules/swing
import ./rules/vector { Vector }

pub var plan = Plan {}
pub var go = Ride(Plan {}.length)

// The rope as it's drawn, and the shape that it had when she let go.
pub var rope_line = drape.rope_line(Ride(Plan {}.length).swing)
var wound_line = List<Vector>()

pub fn start() { @go.start() }
pub fn bring_her_down() { @go.let_go() }

pub fn again() {
  @plan = Plan { length: @go.swing.length }
  @go = Ride(@plan.length)
  start()
}

task keep_time {
  var last_frame = await Window.next_frame(), ticks_due = 0.0
  loop {
    now = await Window.next_frame()

    // A hidden tab gets no frames, so a long gap counts as a short one.
    seconds = min(now - last_frame, 100.0) / 1000.0
    last_frame = now
    ticks_due += seconds * F64(swing.ticks_per_second)
    ticks = ticks_due.floor()
    ticks_due -= ticks
    if @go.phase != :home { advance(ticks.to_int_clamped()) }
  }
}

fn advance(ticks: Int) {
  var events = List<Event>()
  for _ in 0..ticks { @go.tick(@plan, edit events) }

  drape_rope()
}

fn drape_rope() {
  if @go.phase == :floating {
    seconds = F64(ride.floating_ticks - @go.ticks_left) / F64(swing.ticks_per_second)
    @rope_line = drape.slipping_line(@wound_line, @go.swing, min(seconds, 1.0))
  } else {
    @rope_line = drape.rope_line(@go.swing)
    @wound_line = @rope_line
  }
}
