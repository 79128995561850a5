// A music box, which is silent until it's asked for.
import browser
import ./rules/news { Event }

// A browser allows sound only after a click, so this is made when the box is ticked.
var audio: AudioContext? = none
pub var is_on = false

pub fn turn(on: Bool) {
  @is_on = on
  if on and @audio is none and window.supports("AudioContext") { @audio = AudioContext() }
  play([5])
}

// Notes are steps up a pentatonic scale. Each push rings higher as she does.
fn tune(event: Event, hands_high: Int) -> List<Int> {
  match event {
    :pushed => [hands_high / 7]
    :caught(_) => [10]
    :went_slack => [4, 2]
    :bumped(_) => [-5]
    :went_over(_, turns) => [5, 7, 8 + min(turns, 4)]
    :sat_down(_, _) => [5, 7, 8, 10, 8, 10, 12, 15]
    :chatted(_) => []
    :let_go(_) => [9, 8, 7, 6]
    :came_home => [3, 5]
  }
}

fn frequency(note: Int) -> F64 {
  semitones = 12 * note.floor_div(5) + [0, 2, 4, 7, 9][note.floor_mod(5)]
  261.63 * (F64(semitones) / 12.0).exp2()
}

expect frequency(4).is_near(440.0, 0.1) and frequency(-1).is_near(220.0, 0.1)

pub fn hear(event: Event, hands_high: Int) { play(tune(event, hands_high)) }

fn play(notes: [Int]) {
  if not @is_on { return }
  context = @audio else return
  for i, note in notes {
    start = context.current_time + F64(i) * 0.11
    tone = OscillatorNode(context, frequency: frequency(note), type: :sine)
    volume = GainNode(context, gain: 0.0)
    volume.gain.set_value_at_time(0.0, start)
    volume.gain.linear_ramp_to_value_at_time(0.12, start + 0.01)
    volume.gain.exponential_ramp_to_value_at_time(0.001, start + 1.2)
    tone.connect(volume)
    volume.connect(context.destination)
    tone.start(start)
    tone.stop(start + 1.2)
  }
}
