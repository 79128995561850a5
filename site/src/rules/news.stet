// The things that can happen in a go. The talk, the wishes, the music and her line all follow them.
import ./ride { Ride }
import ./sky { Piece }

pub type Event =
  | pushed
  | caught(Piece)
  | went_slack
  | bumped(Piece)
  | went_over(piece: Piece, turns: Int)
  | sat_down(turns: Int, by_way_of_a_star: Bool)
  | chatted(lines_before: Size)
  | let_go(Reason)
  | came_home

pub type Reason = called | stranded | out_of_ink | bedtime

// Adds what has happened to her and the rope between these two moments, which are a tick apart.
pub fn report_swinging(before: Ride, now: Ride, edit events: List<Event>) {
  if now.grandpa.pushes > before.grandpa.pushes { events.push(:pushed) }

  bends = now.swing.route.bends
  if bends.last() is some(bend) and bends.size > before.swing.route.bends.size {
    events.push(:caught(bend.piece))
  }

  if now.swing.is_loose() and not before.swing.is_loose() { events.push(:went_slack) }
  for piece in Piece.all {
    turns = now.turns.over(piece)
    if turns > before.turns.over(piece) { events.push(:went_over(piece, turns)) }
  }
}
