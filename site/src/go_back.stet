// The slider under the picture, which goes back to any moment of this go.
import ./art/felt
import ./play
import ./rules/history { Mark }

fn in_seconds(tenths: Int) -> Text { "{tenths / 10}.{tenths % 10}" }

// How far along the slider a moment is. A mark can be a few ticks past its end.
fn share(tenth: Int, last: Int) -> Text {
  "{(100.0 * F64(min(tenth, last)) / F64(max(last, 1))).to_fixed(2)}%"
}

pub view GoBack() {
  live marks = play.story.marks

  <div class="go-back">
    <label for="moment">"Go back"</label>
    <div class="track">
      <svg aria-hidden="true">
        done = share(play.shown_tenth, play.last_tenth)
        <line x2="100%" y1="1" y2="-1" stroke={felt.night} stroke-width="11" stroke-opacity="0.22"/>
        <line x2={done} y1="1" stroke={felt.night} stroke-width="11" stroke-opacity="0.88"/>
        <line
          x2={done}
          y1="-1"
          y2="-2"
          stroke="#fff"
          stroke-width="2"
          stroke-opacity="0.5"
          stroke-dasharray="44 9 6 28 75 18"
        />
        for mark in @marks key (mark.tenth, mark.happening) { <Doodle mark={mark}/> }
      </svg>
      // Time stops as soon as it's pressed, or the thumb's moment would slip from under a finger.
      <input
        id="moment"
        type="range"
        min="0"
        max={play.last_tenth}
        aria-valuetext="{in_seconds(play.shown_tenth)} seconds"
        disabled={play.story.size() == 0}
        value={play.shown_tenth}
        on.pointerdown={if event.button == 0 { play.go_back_to(play.shown_tenth) }}
        on.input={play.go_back_to(value)}
      />
    </div>
    <span class="time">"{in_seconds(play.shown_tenth)} s"</span>
  </div>
}

view Doodle(mark: Mark) {
  <svg
    class="mark {mark.happening.name}"
    x={share(mark.tenth, play.last_tenth)}
    overflow="visible"
    stroke-width="2.5"
  >
    match mark.happening {
      :caught => <circle cy="-13" r="3.5" stroke={felt.red}/>
      :slack => <path d="M-6 14q3 -7 6 0t6 0" stroke={felt.ink}/>
    }
  </svg>
}
