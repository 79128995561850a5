// The moving picture.
import ./art/chalk
import ./art/felt
import ./art/marker { Marker, Strokes }
import ./art/people { Child, Grandpa, Pose }
import ./art/pieces { Pieces }
import ./art/scenery { Scenery }
import ./hands
import ./play
import ./rules/grandpa
import ./rules/ride { Ride }
import ./rules/vector { Vector }
import ./speech

fn pose(go: Ride) -> Pose {
  forward = -go.swing.route.free_span().direction().turned()
  match go.phase {
    :swinging if go.swing.rider.motion.velocity.dot(forward) > 20.0 => :legs_out
    :sitting => :waving
    :floating => :umbrella
    else => :legs_in
  }
}

// Her head points up the rope, or away from the moon once she has hold of that.
fn tilt(go: Ride) -> F64 {
  down = Vector(0.0, 1.0)
  match go.phase {
    :climbing | :sitting => down.angle_to(go.swing.sky.place(:moon) - go.swing.seat())
    :floating => (F64(go.ticks_left) / 70.0).sin() * 0.16
    else => down.angle_to(go.swing.route.free_span().direction())
  }
}

pub view Scene(shows_hints: Bool) {
  live swing = play.go.swing
  live chest = grandpa.chest(play.go.spot, @swing.length)
  live stretch = (1.6 - @chest.distance_to(@swing.seat()) / 150.0).clamp(0.0, 1.0)
  live rope = felt.line(play.rope_line)

  <svg
    id="scene"
    viewBox="{felt.pair(play.lens.corner())} {felt.pair(play.lens.size())}"
    role="group"
    aria-label="A child on a long swing that hangs from a star"
    fill="none"
    stroke-linecap="round"
    stroke-linejoin="round"
    on.pointerdown={hands.grab(event)}
    on.pointermove={hands.drag(event)}
    on.pointerup={hands.release(event)}
    on.pointercancel={hands.release(event)}
  >
    <Scenery/>
    <Strokes strokes={play.line.finished}/>
    <Marker stroke={play.line.wet}/>
    if shows_hints { <chalk.Hints go={play.go}/> }
    <Grandpa chest={@chest} her={@swing.seat()} stretch={@stretch}/>
    <path d={@rope} stroke={felt.ink} stroke-width="8"/>
    <path class="rope" d={@rope} stroke={felt.paper} stroke-width="4"/>
    if speech.remark is some(remark) {
      speaker = if remark.speaker == :child { @swing.seat() } else { @chest }
      <speech.Bubble words={remark.words} speaker={speaker} lens={play.lens}/>
    }
    <Pieces sky={@swing.sky} awake={@swing.route.bends.map(bend => bend.piece)}/>
    <Child seat={@swing.seat()} pose={pose(play.go)} tilt={tilt(play.go)}/>
    if play.go.is_adjustable() { <hands.Handles/> }
  </svg>
}
