// What Grandpa would suggest. Hints only look at a go, and can't change it.
import math { pi }
import ./grandpa
import ./ride { Ride }
import ./sky { Piece }
import ./swing { Swing }
import ./valley
import ./vector { Vector }

// With less rope than this below the moon, she'd run into it before she was over it once, or twice.
const rope_for_one_turn = 112.0
const rope_for_two_turns = 228.0

// A box under the anchor. With the moon's center anywhere in it, she has the speed to get over.
pub data Zone { top: F64, bottom: F64, twice_above: F64 }
pub const zone_half_width = 55.0

// The air lowers the top a little between pushes, and a moon that was left on it still counts.
fn Zone.has(self, place: Vector) -> Bool {
  place.x.abs() <= zone_half_width and @top - 4.0 <= place.y <= @bottom
}

// It's none until the box is big enough to aim at.
pub fn moon_zone(swing: Swing) -> Zone? {
  length = F64(swing.length)

  // To stay taut over the top, she needs a reach of one and a half times the rope that's then free.
  // Half a turn is on the moon by then, and a little is allowed for the air.
  reach = (length - swing.reach_y()) * 0.98
  most_rope = (reach + 1.5 * pi * Piece.moon.radius) / 2.5
  if most_rope < rope_for_one_turn + 80.0 { return none }
  Zone {
    top: length - most_rope,
    bottom: length - rope_for_one_turn,
    twice_above: length - rope_for_two_turns,
  }
}

// Just short of where she turns round, on the side where he is.
pub fn best_spot(go: Ride) -> grandpa.Spot {
  turning_x = valley.arc_y(go.swing.length, max(go.swing.reach_y(), F64(go.swing.length) * 0.6))
  var distance = (turning_x - 15.0).to_int_clamped(-grandpa.home, valley.path_end)
  while grandpa.chest(distance, go.swing.length).length() > F64(go.swing.length) + 1.0 {
    distance -= 1
  }

  if go.grandpa.spot < 0 { -distance } else { distance }
}

pub table Advice | words: Str {
  begin          | "Pip wants to go over the moon. Ask Grandpa for a push, and rearrange the sky while she swings."
  follow_her     | "He pushes best where she’s slowest. Drag Grandpa up the hill as she gets higher."
  out_of_reach   | "Grandpa can’t reach her. Shuffle him nearer, or move whatever the rope is caught on."
  too_soon       | "She hasn’t the speed for the moon yet. Lift it out of the way, and let him push some more."
  bring_the_moon | "She’s fast enough! While she’s swinging away from the moon, drag it into the dotted box. The higher it is, the more she’ll wind round."
  hold_tight     | "That’s the spot. Hold tight, Pip!"
  on_top         | "Over the moon, and every bit of it earned."
  stay_a_while   | "Over the moon, and every bit of it earned. Bring her down when you’re ready."
  coming_down    | "She always comes down safely to him."
  finished       | "That’s one for the fridge. She’d like to go again."
  stopped        | "Time has stopped. Plan where the moon, the stars and Grandpa should go, and then carry on."
}

pub fn advice(go: Ride) -> Advice {
  match go.phase {
    :waiting => :begin
    :swinging => advice_while_swinging(go)
    :climbing => :on_top
    :sitting => :stay_a_while
    :floating => :coming_down
    :home => :finished
  }
}

fn advice_while_swinging(go: Ride) -> Advice {
  moon = go.swing.sky.place(:moon)
  if go.grandpa.ticks_out_of_reach > 7 * swing.ticks_per_second { return :out_of_reach }
  if moon_zone(go.swing) is some(zone) {
    return if zone.has(moon) { :hold_tight } else { :bring_the_moon }
  }

  length = F64(go.swing.length)
  is_in_the_way = moon.length() < length and moon.with_length(length).y > go.swing.reach_y()
  if is_in_the_way { :too_soon } else { :follow_her }
}
