// When the two of them speak while she sits on the moon. What they say is in talk.stet.
import ./swing { ticks_per_second }

// For her first moments on the moon, she only waves and calls down to him.
const greeting_ticks = 4 * ticks_per_second

// After that, one of them says something this often.
const ticks_per_line = 5 * ticks_per_second

pub fn has_begun(ticks_sat: Int) -> Bool { ticks_sat >= greeting_ticks }

// If a line begins once she has sat for just this long, this is how many lines came before it.
pub fn line_due(ticks_sat: Int) -> Size? {
  ticks_of_chat = ticks_sat - greeting_ticks
  if not has_begun(ticks_sat) or ticks_of_chat % ticks_per_line != 0 { return none }
  ticks_of_chat / ticks_per_line
}

test "the first line comes after four seconds, and then there's one every five" {
  expect [0, 959, 960, 961, 2159, 2160].map(line_due) == [none, none, some(0), none, none, some(1)]
}
