// The moving picture.
import ./art/chalk
import ./art/felt
import ./art/marker { Marker, Strokes }
import ./art/people { Child, Grandpa, Pose, Rope }
import ./art/pieces { Pieces }
import ./art/scenery { Scenery }
import ./hands
import ./play
import ./rules/grandpa
import ./rules/ride { Ride }
import ./speech

fn pose(go: Ride) -> Pose {
  forward = -go.swing.route.free_span().direction().turned()
  match go.phase {
    :swinging if go.swing.rider.motion.velocity.dot(forward) > 20.0 => :legs_out
    :sitting => :waving
    :floating => :umbrella
    else => :legs_in
  }
}

pub view Scene(shows_hints: Bool) {
  live swing = play.go.swing
  live chest = play.go.grandpas_chest()
  live stretch = (1.6 - @chest.distance_to(@swing.seat()) / 150.0).clamp(0.0, 1.0)

  <svg
    id="scene"
    viewBox="{felt.pair(play.lens.corner())} {felt.pair(play.lens.size())}"
    role="group"
    aria-label="A child on a long swing that hangs from a star"
    fill="none"
    stroke-linecap="round"
    stroke-linejoin="round"
    on.pointerdown={hands.grab(event)}
    on.pointermove={hands.drag(event)}
    on.pointerup={hands.release(event)}
    on.pointercancel={hands.release(event)}
  >
    <Scenery/>
    // The line up to the moment on show is drawn over this, which leaves the later part faint.
    if play.is_stopped {
      <g class="faint" opacity="0.25"><Strokes strokes={play.story.now.line.strokes()}/></g>
    }
    <Strokes strokes={play.line.finished}/>
    <Marker stroke={play.line.wet}/>
    if shows_hints {
      <chalk.Hints
        go={play.go}
        planned_moon={if play.is_stopped { play.plan.sky.place(:moon) } else { none }}
      />
    }
    <Grandpa chest={@chest} her={@swing.seat()} stretch={@stretch}/>
    <Rope points={play.rope_line}/>
    <Pieces sky={@swing.sky} awake={@swing.route.bends.map(bend => bend.piece)}/>
    if not play.is_stopped and speech.remark is some(remark) {
      speaker = if remark.speaker == :child { @swing.seat() } else { @chest }
      <speech.Bubble
        words={remark.words}
        speaker={speaker}
        lens={play.lens}
        go={play.go}
        spiral={play.spiral}
      />
    }
    <Child seat={@swing.seat()} pose={pose(play.go)} tilt={play.go.tilt()}/>
    if play.is_stopped { <chalk.Outlines go={play.go} plan={play.plan}/> }
    if play.is_stopped and shows_hints { <chalk.DottedLine go={play.go} plan={play.plan}/> }
    if play.go.is_adjustable() { <hands.Handles/> }
  </svg>
}
