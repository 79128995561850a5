// The line that she leaves behind her.
import json { Json }
import ./news { Event }
import ./ride { Ride }
import ./vector { Vector }

// She holds each pen at its own height above the seat, from her toes to her pigtails, so that
// swings along the same arc add up to a rainbow and don't hide each other.
pub table Pen | grip: F64 {
  purple      | -12.0
  turquoise   | 0.0
  lime        | 12.0
  yellow      | 24.0
  orange      | 36.0
  pink        | 48.0
  dotted      | 0.0
}

pub data Stroke { pen: Pen, points: List<Vector> }

pub Pen is Json
pub Stroke is Json

pub type Trail {
  pub readonly finished: List<Stroke> = [],
  // The stroke that's being drawn. Its last point moves with the pen's tip.
  pub readonly wet: Stroke = Stroke { pen: :pink, points: [] },
  // Where the tip is, from the seat.
  hand: Vector = Vector {},
  is_clockwise: Bool = false,
}

pub fn Trail.new() -> Trail { Trail {} }

pub fn Trail.strokes(self) -> List<Stroke> { @finished + [@wet] }

// How far a line had got. Finished strokes never change, so it's enough to count them.
pub type Bookmark { pub readonly finished: Size, wet: Stroke, hand: Vector, is_clockwise: Bool }

pub fn Trail.bookmark(self) -> Bookmark {
  Bookmark { finished: @finished.size, wet: @wet, hand: @hand, is_clockwise: @is_clockwise }
}

// The line as it was when the bookmark was made.
pub fn Trail.up_to(self, bookmark: Bookmark) -> Trail {
  Trail {
    finished: @finished[..bookmark.finished],
    wet: bookmark.wet,
    hand: bookmark.hand,
    is_clockwise: bookmark.is_clockwise,
  }
}

// Carries the line on after a tick that had these events. She takes the next pen whenever she turns
// back, or goes over the top of something.
pub fn Trail.follow(edit self, go: Ride, events: [Event]) {
  claim @finished.size >= old @finished.size
  claim every i in 0..old @finished.size { identical(@finished[i], (old @finished)[i]) }

  if go.phase is not :swinging | :floating { return }
  span = go.swing.route.free_span()
  was_clockwise =
    replace(edit @is_clockwise, go.swing.rider.motion.velocity.dot(span.direction().turned()) > 0.0)
  wants_next_pen = was_clockwise != @is_clockwise or events.any(event => event is :went_over(_, _))
  if go.phase == :floating and @wet.pen != :dotted {
    @finish(Stroke { pen: :dotted, points: [] })
  } else if @wet.points.size > 3 and wants_next_pen {
    next = Pen.all[(Int(@wet.pen) + 1) % Int(Pen.dotted)]
    @finish(Stroke { pen: next, points: [@wet.points[@wet.points.size - 1]] })
  }

  // In a tight turn she holds the pen close, which keeps a spiral neat.
  grip = @wet.pen.grip * min(span.length() / 550.0, 1.0)
  @hand = @hand.blend(span.direction() * -grip, 0.03)
  @wet.extend_to(go.swing.seat() + @hand)
}

fn Trail.finish(edit self, take next: Stroke) { @finished.push(replace(edit @wet, next)) }

// The last point is left behind only where the line bends, so a long arc takes few points.
fn Stroke.extend_to(edit self, place: Vector) {
  tip = Vector(place.x.round_to(1), place.y.round_to(1))
  if @points is [.., fixed, last] {
    run = last - fixed
    is_bent = run.length() * run.angle_to(tip - last).abs() > 0.9
    if run.length() < 4.0 or (run.length() < 60.0 and not is_bent) { _ = @points.pop() }
  }

  @points.push(tip)
}
