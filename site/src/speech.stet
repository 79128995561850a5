// The speech bubble, and how long each remark stays in it.
import ./art/felt
import ./art/lettering
import ./rules/area { Area }
import ./rules/bubble
import ./rules/camera { Camera }
import ./rules/news { Event }
import ./rules/ride { Ride }
import ./rules/talk { Remark }
import ./rules/vector { Vector }

pub var remark: Remark? = talk.opening

// How long the remark has left, if it's one that fades. This doesn't run while time is stopped.
var seconds_left: F64? = none

pub fn hear(event: Event, go: Ride) {
  next = talk.remark_on(event, go) else return
  if @seconds_left is not none and not next.is_urgent { return }
  @remark = next

  // She goes on asking until she's given another go, and what's said on the moon stays until the
  // next line.
  @seconds_left = if event is :came_home | :sat_down(_, _) | :chatted(_) { none } else { 2.8 }
}

pub fn fade(seconds: F64) {
  left = @seconds_left else return
  if left > seconds { @seconds_left = left - seconds } else { hush() }
}

pub fn hush() {
  @remark = none
  @seconds_left = none
}

const tail_length = 17.0

// The outline has half a width of x and half a height of y.
fn bubble_outline(x: F64, y: F64) -> Text {
  "M{20.0 - x} {y}Q{-x - 2.0} {y + 1.0} {-x} 0Q{-x} {-y - 1.0} {20.0 - x} {-y}Q0 {-y - 4.0} {x - 18.0} {-y}"
    + "Q{x + 1.0} {-y} {x} 0Q{x + 1.0} {y + 1.0} {x - 16.0} {y}Z"
}

// The tail begins on the bubble's middle line, and comes out of whichever side faces the speaker.
fn tail_outline(half: Vector, speaker: Vector) -> Text {
  straight = max(half.x - half.y - 4.0, 0.0)
  root = Vector(speaker.x.clamp(-straight, straight), 0.0)
  aim = (speaker - root).with_length(half.y + tail_length)
  side = aim.turned() * 0.36
  felt.line([root + side, root + aim, root - side])
}

pub view Bubble(words: Str, speaker: Vector, lens: Camera, go: Ride, spiral: Area?) {
  live writing = lettering.write(words)
  live half = Vector(@writing.width / 2.0 + 14.0, @writing.height / 2.0 + 11.0)
  live scale = 1.6 / lens.zoom.sqrt()
  live shape = bubble.Shape { half: @half * @scale, tail: tail_length * @scale }
  live center = bubble.center(speaker, @shape, lens, go, spiral)
  live tail = tail_outline(@half, (speaker - @center) / @scale)

  <g
    class="bubble"
    transform="{felt.at(@center)} scale({@scale})"
    stroke={felt.ink}
    stroke-width="2.1"
  >
    <path d={@tail} stroke-width="4.2"/>
    <path d={bubble_outline(@half.x, @half.y)} fill={felt.paper}/>
    <path d={@tail} fill={felt.paper} stroke="none"/>
    <path d={@writing.path}/>
  </g>
}

// The same words as text, for a screen reader.
pub view Subtitle(is_silent: Bool) {
  <p id="subtitle" class="sr-only" aria-live="polite">
    if not is_silent and @remark is some(remark) {
      "{remark.speaker.label}: {remark.words.replace("\n", " ")}"
    }
  </p>
}
