// Taking hold of things in the picture, by pointer or by keyboard.
import ./play
import ./rules/grandpa
import ./rules/ride { Ride }
import ./rules/sky { Piece }
import ./rules/vector { Vector }

type Handle = piece(Piece) | grandpa

const handles: List<Handle> = Piece.all.map(piece => Handle.piece(piece)) + [Handle.grandpa]

// The offset keeps a thing from jumping when it's picked up by its edge.
data Grip { handle: Handle, offset: Vector }

// What each pointer holds, so that two fingers can move two things.
var grips = Map<Int, Grip>()
var is_held_by_key = false

fn place_of(handle: Handle, go: Ride) -> Vector {
  match handle {
    :piece(piece) => go.swing.sky.place(piece)
    :grandpa => go.grandpas_chest()
  }
}

// While time is stopped, a thing's handle is on its outline.
fn handle_place(handle: Handle) -> Vector {
  match handle {
    _ if not play.is_stopped => place_of(handle, play.go)
    :piece(piece) => play.plan.sky.place(piece)
    :grandpa => grandpa.chest(play.plan.spot, play.plan.length)
  }
}

fn pixel_size(event: PointerEvent) -> F64 { play.lens.size().x / event.width }

fn pointed_at(event: PointerEvent) -> Vector {
  play.lens.corner() + Vector(event.x, event.y) * pixel_size(event)
}

pub fn grab(event: PointerEvent) {
  if event.button != 0 or not play.go.is_adjustable() { return }
  pointer = pointed_at(event)

  // An outline can be picked up where it is, or pulled afresh from the thing itself.
  holds = handles.map(it => (it, handle_place(it))) + handles.map(it => (it, place_of(it, play.go)))
  (handle, place) = holds.min_by(hold => hold.1.distance_to(pointer)) else return
  offset = place - pointer

  // However small the picture is, anything within a fingertip of 30 pixels can be picked up.
  if offset.length() > max(64.0, 30.0 * pixel_size(event)) { return }
  @grips[event.id] = Grip { handle, offset }
  report_grips()
}

pub fn drag(event: PointerEvent) {
  grip = @grips.get(event.id) else return
  send(grip.handle, pointed_at(event) + grip.offset)
}

pub fn release(event: PointerEvent) {
  _ = @grips.swap_remove(event.id)
  report_grips()
}

fn release_all() {
  @grips = Map()
  report_grips()
}

fn report_grips() {
  play.hold_sky(@is_held_by_key or @grips.any((_, grip) => grip.handle != :grandpa))
}

// A piece counts as held from one press of an arrow to the next.
action hold_by_key() {
  restart if running

  @is_held_by_key = true
  report_grips()
  await sleep(600ms)
  @is_held_by_key = false
  report_grips()
}

// A button that's let go in another window may never be reported.
task release_on_blur {
  loop {
    await Window.wait_for(["blur"])
    release_all()
  }
}

// A grip mustn't last into the next go.
task release_when_swinging_ends {
  run while not play.go.is_adjustable()

  release_all()
}

// A grip mustn't last into another moment, where it would bring back a plan that was dropped.
task release_when_time_jumps {
  restart on play.stopped_at

  @is_held_by_key = false
  release_all()
}

fn send(handle: Handle, place: Vector) {
  match handle {
    :piece(piece) => play.put(piece, place)
    :grandpa => play.shuffle_to(place.x.round().to_int_clamped())
  }
}

fn nudge(handle: Handle, event: KeyEvent) {
  direction = match event.key {
    "ArrowLeft" => Vector(-1.0, 0.0)
    "ArrowRight" => Vector(1.0, 0.0)
    "ArrowUp" => Vector(0.0, -1.0)
    "ArrowDown" => Vector(0.0, 1.0)
    else => return
  }

  planned = match handle {
    :piece(piece) => play.plan.sky.place(piece)
    :grandpa => Vector(F64(play.plan.spot), 0.0)
  }

  event.prevent_default()
  if handle != :grandpa { hold_by_key() }
  send(handle, planned + direction * if event.shift { 10.0 } else { 50.0 })
}

// These are unseen until they're pointed at or have the focus.
pub view Handles() {
  for i, handle in handles key i {
    place = handle_place(handle)
    <circle
      class="handle"
      class.held={@grips.any((_, grip) => grip.handle == handle)}
      cx={place.x}
      cy={place.y}
      r="62"
      tabindex="0"
      role="application"
      aria-roledescription="move with the arrow keys"
      aria-label={if handle is :piece(piece) { piece.label } else { "Grandpa" }}
      on.keydown={nudge(handle, event)}
    />
  }
}
