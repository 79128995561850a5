// How many times she has gone over each piece. It's judged by where her seat goes, and not by how
// the rope is wound.
import ./sky { Piece, Sky }
import ./swing { Swing }
import ./vector { Vector }

// For each piece, her passes to the right less her passes to the left.
pub type Turns { passes: [i32; 4] = [0; 4] }

pub fn Turns.new() -> Turns { Turns {} }

pub fn Turns.over(self, piece: Piece) -> Int { Int(@passes[Int(piece)]).abs() }

// Counts the move from this seat and this sky to where the swing has them now.
pub fn Turns.follow(edit self, seat: Vector, sky: Sky, now: Swing) {
  claim if now.route.bends.is_empty() {
    every piece: Piece { @over(piece) == 0 }
  }

  // She's given no turn that she didn't make.
  claim every piece: Piece {
    @over(piece) <= old @over(piece) + if has_crossed(piece, seat, sky, now) { 1 } else { 0 }
  }

  // While the rope is caught, every pass over a piece that's at rest counts, one way or the other.
  claim every piece: Piece {
    if not now.route.bends.is_empty() and identical(sky.place(piece), now.sky.place(piece)) {
      way = if seat.x < sky.place(piece).x { 1 } else { -1 }
      @passes[Int(piece)]
        == old @passes[Int(piece)] + if has_crossed(piece, seat, sky, now) { way } else { 0 }
    }
  }

  if now.route.bends.is_empty() {
    self = Turns()
    return
  }

  for done, piece in Piece.all {
    invariant every i in 0..4 {
      @passes[i]
        == if i < done {
          counted((old @passes)[i], Piece.all[i], seat, sky, now)
        } else {
          (old @passes)[i]
        }
    }

    @passes[Int(piece)] = i32(counted(@passes[Int(piece)], piece, seat, sky, now))
  }
}

// Her passes over one piece, after that move.
fn counted(passes: Int, piece: Piece, seat: Vector, sky: Sky, now: Swing) -> Int {
  (was, place) = (sky.place(piece), now.sky.place(piece))
  pass = if now.seat().y < place.y { side(now.seat(), place) - side(seat, was) } else { 0 }

  // A piece that's slid under her can undo a turn, but can't make one, since her line wouldn't show
  // it. The one that she's swinging round is different, as she can't just hang above that.
  is_slid = (place.x - was.x).abs() > (now.seat().x - seat.x).abs()
    and now.route.bends.last()?.piece != some(piece)
  if is_slid and (passes + pass).abs() > passes.abs() { passes } else { passes + pass }
}

// It's 0 to the left of the middle, and otherwise 1.
fn side(seat: Vector, middle: Vector) -> Int {
  if seat.x < middle.x { 0 } else { 1 }
}

// Her seat is above the piece's middle, and on the other side of it from where it was.
spec fn has_crossed(piece: Piece, seat: Vector, sky: Sky, now: Swing) -> Bool {
  now.seat().y < now.sky.place(piece).y
    and (seat.x < sky.place(piece).x) != (now.seat().x < now.sky.place(piece).x)
}
