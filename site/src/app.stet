// The page is a fridge door, with tonight's picture in the middle of it.
import widgets/shortcuts { Command }
import ./art/magnets { Magnets }
import ./controls { Controls }
import ./fridge { Fridge }
import ./go_back { GoBack }
import ./play
import ./rules/hints
import ./rules/sum
import ./scene { Scene }
import ./speech
import ./sum_note { SumNote }
import ./wish_list { WishList }

type Shortcut = let_out | wind_in | shuffle_left | shuffle_right | go_back | never_mind

// These leave the other hand free to hold the moon.
const commands = [
  Command { id: Shortcut.let_out, label: "More rope", keys: "s" },
  Command { id: Shortcut.wind_in, label: "Less rope", keys: "w" },
  Command { id: Shortcut.shuffle_left, label: "Grandpa left", keys: "a" },
  Command { id: Shortcut.shuffle_right, label: "Grandpa right", keys: "d" },
  Command { id: Shortcut.go_back, label: "Back five seconds", keys: "z" },
  Command { id: Shortcut.never_mind, label: "Back to the present", keys: "escape" },
]

fn run(shortcut: Shortcut) {
  match shortcut {
    :let_out => play.reel_to(play.plan.length + 20)
    :wind_in => play.reel_to(play.plan.length - 20)
    :shuffle_left => play.shuffle_to(play.plan.spot - 40)
    :shuffle_right => play.shuffle_to(play.plan.spot + 40)
    :go_back => play.go_back_to(play.shown_tenth - 50)
    :never_mind => play.never_mind()
  }
}

view Page() {
  var listener = shortcuts.Listener()
  var shows_hints = true
  live advice = if play.is_stopped { hints.Advice.stopped } else { hints.advice(play.go) }

  <main class="light" on.keydown={if @listener.press(event, commands) is some(id) { run(id) }}>
    <h1><Magnets words="Once More Over the Moon"/></h1>
    <div class="easel">
      <div class="picture"><Scene shows_hints={@shows_hints}/></div>
      <GoBack/>
      <p class="advice" role="status">
        if @shows_hints { {@advice.words} }
      </p>
      <p class="sideways">"Turn your phone sideways for a bigger sky."</p>
      <speech.Subtitle is_silent={play.is_stopped}/>
    </div>
    <aside>
      <Controls shows_hints={edit @shows_hints}/>
      <WishList/>
      <SumNote sum={sum.sum_for(play.go.swing.rider)} pushes={play.go.grandpa.pushes}/>
      <details class="note keys">
        <summary>"Tips and keys"</summary>
        <p>
          "Wind the rope in as she rushes through the bottom and let it out as she turns, and she’ll climb faster."
        </p>
        <shortcuts.Sheet commands={commands}/>
        <p>"Tab to the moon or a star and move it with the arrows. Shift takes smaller steps."</p>
      </details>
    </aside>
    <Fridge/>
  </main>
}
