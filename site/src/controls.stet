// The big button and the sliders beside the picture.
import ./play
import ./rules/ride { Phase }
import ./rules/valley
import ./sound

table button_label(phase: Phase) -> Str {
  :waiting  => "Push, Grandpa!"
  :floating => "Coming down…"
  :home     => "Again!"
  else      => "Bring her down"
}

// A double click would otherwise start a go and end it at once.
fn press(event: PointerEvent) {
  if event.click_count > 1 { return }
  match play.go.phase {
    _ if play.is_stopped => play.carry_on()
    :waiting => play.start()
    :home => play.again()
    else => play.bring_her_down()
  }
}

pub view Controls(edit shows_hints: Bool) {
  <section class="note controls" aria-label="Controls">
    <div class="buttons" tabindex="-1">
      // It's never disabled, so that it keeps the focus from one go to the next.
      <button
        class="go"
        class.quiet={play.go.phase is not :waiting | :sitting | :home and not play.is_stopped}
        on.click={press(event)}
      >
        if play.is_stopped { "Carry on from here" } else { {button_label(play.go.phase)} }
      </button>
      if play.is_stopped {
        <button class="never-mind" on.click={play.never_mind()}>"Never mind"</button>
      }
    </div>
    <div class="slider">
      <label for="rope">"Let out rope"</label>
      <span id="rope-out">
        (out, wanted) = (play.go.swing.length / valley.hand, play.plan.length / valley.hand)
        if play.is_stopped and wanted != out { "{out} → {wanted} hands" } else { "{out} hands" }
      </span>
      <input
        id="rope"
        type="range"
        min={valley.shortest_rope}
        max={valley.longest_rope}
        step="10"
        aria-valuetext="{play.plan.length / valley.hand} hands"
        disabled={not play.go.is_adjustable()}
        value={Int(play.plan.length)}
        on.input={play.reel_to(value)}
      />
    </div>
    <div class="slider">
      <label for="spot">"Shuffle Grandpa"</label>
      <input
        id="spot"
        type="range"
        min={-valley.path_end}
        max={valley.path_end}
        step="8"
        disabled={not play.go.is_adjustable()}
        value={Int(if play.go.is_adjustable() { play.plan.spot } else { play.go.grandpa.spot })}
        on.input={play.shuffle_to(value)}
      />
    </div>
    <div class="row">
      <label><input type="checkbox" checked={edit @shows_hints}/>"Hints"</label>
      <label>
        <input type="checkbox" checked={sound.is_on} on.change={sound.turn(checked)}/>"Music box"
      </label>
    </div>
  </section>
}
