// A finished go, as it's kept on the fridge.
import json { Json }
import ./drape
import ./grandpa
import ./ride { Ride }
import ./sky { Sky }
import ./trail { Stroke }
import ./valley
import ./vector { Vector }

pub data Drawing {
  made: Moment,
  strokes: List<Stroke>,
  sky: Sky,
  rope: List<Vector>,
  seat: Vector,
  tilt: F64,
  chest: Vector,
  moon_turns: Int,
  pushes: Int,
  hands_high: Int,
}

pub Drawing is Json

pub fn Drawing.title(self) -> Text {
  match @moon_turns {
    0 if @hands_high < 25 => "A little swing"
    0 if @hands_high < 55 => "Over the rooftops"
    0 => "Up with the stars"
    1 => "Over the moon!"
    2 => "Twice over the moon!"
    else => "Round and round the moon!"
  }
}

// The best of a go so far.
pub type Highlights { portrait: Ride, highest_y: F64 }

pub fn Highlights.new(go: Ride) -> Highlights {
  Highlights { portrait: go, highest_y: go.swing.seat().y }
}

// There's nothing better about this moment than what has been kept.
pub spec fn Highlights.has_seen(self, go: Ride) -> Bool {
  not (go.swing.seat().y < @highest_y) and (@portrait.has_sat or not go.has_sat)
}

// She's drawn sitting on the moon if she got there, and otherwise at her highest.
pub fn Highlights.follow(edit self, go: Ride) {
  is_higher = go.phase == :waiting or go.swing.seat().y < @highest_y
  if is_higher { @highest_y = go.swing.seat().y }
  if is_higher or (go.has_sat and not @portrait.has_sat) { @portrait = go }
}

pub fn Highlights.drawing(self, strokes: [Stroke], pushes: Int, made: Moment) -> Drawing {
  // A drawing has the turns that she made over the moon if she sat on it, and otherwise none.
  claim result.moon_turns == if @portrait.has_sat { @portrait.turns.over(:moon) } else { 0 }

  swing = @portrait.swing
  Drawing {
    made,
    strokes,
    sky: swing.sky,
    rope: drape.rope_line(swing),
    seat: swing.seat(),
    tilt: @portrait.tilt(),
    chest: @portrait.grandpas_chest(),
    moon_turns: if @portrait.has_sat { @portrait.turns.over(:moon) } else { 0 },
    pushes,
    hands_high: ((F64(valley.longest_rope) - @highest_y) / F64(valley.hand)).round()
      .to_int_clamped(),
  }
}
