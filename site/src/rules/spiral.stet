// Where on the paper she last wound over a piece.
import ./area { Area }
import ./news { Event }
import ./ride { Ride }
import ./sky { Piece }
import ./vector { Vector }

// The marker's edge is never further outside her path than this.
const ink_spread = Vector(22.0, 22.0)

pub type Spiral {
  pub readonly area: Area? = none,
  // Where she has been since the rope caught. It's a spiral if she goes over the top.
  since_catch: Area? = none,
  // The piece that she has gone over, for as long as that turn counts or the rope is on it.
  round: Piece? = none,
}

pub fn Spiral.new() -> Spiral { Spiral {} }

pub fn Spiral.follow(edit self, go: Ride, events: [Event]) {
  if go.phase != :swinging or go.swing.route.bends.is_empty() {
    @since_catch = none
    @round = none
    return
  }

  if @round is some(piece)
      and go.turns.over(piece) == 0
      and not go.swing.route.bends.any(bend => bend.piece == piece) {
    @round = none
  }

  for event in events {
    if event is :caught(_) and @round is none { @since_catch = none }
    if event is :went_over(piece, _) and @round is none { @round = piece }
  }

  here = Area.around(go.swing.seat(), ink_spread)
  @since_catch = here.joined(@since_catch else here)
  if @round is not none { @area = @since_catch }
}
