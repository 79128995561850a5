// The speech bubble, and how long each remark stays in it.
import ./art/felt
import ./art/lettering
import ./rules/ride { Event, Ride }
import ./rules/talk { Remark }
import ./rules/valley
import ./rules/vector { Vector }

pub var remark: Remark? = talk.opening

pub fn hear(event: Event, go: Ride) {
  next = talk.remark_on(event, go) else return
  if fade.running and not next.is_urgent { return }
  @remark = next

  // She goes on asking until she's given another go.
  if event is :came_home | :sat_down(_, _) { fade.stop() } else { fade() }
}

action fade() {
  restart if running

  await sleep(2800ms)
  @remark = none
}

// A bubble above and to one side of the speaker, which is kept on the paper.
pub view Bubble(words: Str, speaker: Vector, scale: F64) {
  live writing = lettering.write(words)
  live half = Vector(@writing.width / 2.0 + 14.0, @writing.height / 2.0 + 11.0)
  live furthest = -valley.left - 30.0 - @half.x * scale
  live lift = 62.0 + (@half.y + 18.0) * scale
  live is_below = speaker.y - @lift - @half.y * scale < valley.top + 10.0
  live center = Vector(
    (speaker.x + @half.x * scale * 0.8).clamp(-@furthest, @furthest),
    speaker.y + if @is_below { @lift - 30.0 } else { -@lift },
  )

  (x, y) = (@half.x, @half.y)
  tail = ((speaker.x - @center.x) / scale + 16.0).clamp(14.0 - x, x - 14.0)
  outline = "M{tail + 7.0} {y}L{tail - 8.0} {y + 16.0}L{tail - 4.0} {y}"
    + "Q{-x - 2.0} {y + 1.0} {-x} 0Q{-x} {-y - 1.0} {20.0 - x} {-y}Q0 {-y - 4.0} {x - 18.0} {-y}"
    + "Q{x + 1.0} {-y} {x} 0Q{x + 1.0} {y + 1.0} {x - 14.0} {y}Z"

  <g
    class="bubble"
    transform="{felt.at(@center)} scale({scale})"
    stroke={felt.ink}
    stroke-width="2.1"
  >
    <path d={outline} fill={felt.paper} transform="scale(1 {if @is_below { -1 } else { 1 }})"/>
    <path d={@writing.path}/>
  </g>
}

// The same words as text, for a screen reader.
pub view Subtitle() {
  <p id="subtitle" class="sr-only" aria-live="polite">
    if @remark is some(remark) { "{remark.speaker.label}: {remark.words.replace("\n", " ")}" }
  </p>
}
