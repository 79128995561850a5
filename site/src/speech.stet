// The speech bubble, and how long each remark stays in it.
import ./art/felt
import ./art/lettering
import ./rules/camera { Camera }
import ./rules/ride { Event, Ride }
import ./rules/talk { Remark }
import ./rules/vector { Vector }

pub var remark: Remark? = talk.opening

// How long the remark has left, if it's one that fades. This doesn't run while time is stopped.
var seconds_left: F64? = none

pub fn hear(event: Event, go: Ride) {
  next = talk.remark_on(event, go) else return
  if @seconds_left is not none and not next.is_urgent { return }
  @remark = next

  // She goes on asking until she's given another go.
  @seconds_left = if event is :came_home | :sat_down(_, _) { none } else { 2.8 }
}

pub fn fade(seconds: F64) {
  left = @seconds_left else return
  if left > seconds { @seconds_left = left - seconds } else { hush() }
}

pub fn hush() {
  @remark = none
  @seconds_left = none
}

// A bubble goes above and to the right of its speaker, unless that's out of view.
fn bubble_center(speaker: Vector, half: Vector, lens: Camera) -> Vector {
  margin = half + Vector(24.0, 10.0)
  (least, most) = (lens.corner() + margin, lens.corner() + lens.size() - margin)
  above = speaker.y - 90.0 - half.y
  Vector(
    (speaker.x + half.x + 20.0).clamp(least.x, most.x),
    if above < least.y { speaker.y + 60.0 + half.y } else { above },
  )
}

// The outline has half a width of x and half a height of y, and a tail on its lower edge.
fn bubble_outline(x: F64, y: F64, speaker_x: F64) -> Text {
  tail = speaker_x.clamp(24.0 - x, x - 24.0)
  "M{tail + 7.0} {y}L{tail + if speaker_x < tail { -18.0 } else { 4.0 }} {y + 16.0}L{tail - 5.0} {y}"
    + "Q{-x - 2.0} {y + 1.0} {-x} 0Q{-x} {-y - 1.0} {20.0 - x} {-y}Q0 {-y - 4.0} {x - 18.0} {-y}"
    + "Q{x + 1.0} {-y} {x} 0Q{x + 1.0} {y + 1.0} {x - 16.0} {y}Z"
}

pub view Bubble(words: Str, speaker: Vector, lens: Camera) {
  live writing = lettering.write(words)
  live half = Vector(@writing.width / 2.0 + 14.0, @writing.height / 2.0 + 11.0)
  live scale = 1.6 / lens.zoom.sqrt()
  live center = bubble_center(speaker, @half * @scale, lens)

  <g
    class="bubble"
    transform="{felt.at(@center)} scale({@scale})"
    stroke={felt.ink}
    stroke-width="2.1"
  >
    <path
      d={bubble_outline(@half.x, @half.y, (speaker.x - @center.x) / @scale)}
      transform="scale(1 {if @center.y > speaker.y { -1 } else { 1 }})"
      fill={felt.paper}
    />
    <path d={@writing.path}/>
  </g>
}

// The same words as text, for a screen reader.
pub view Subtitle(is_silent: Bool) {
  <p id="subtitle" class="sr-only" aria-live="polite">
    if not is_silent and @remark is some(remark) { "{remark.speaker.label}: {remark.words.replace("\n", " ")}" }
  </p>
}
