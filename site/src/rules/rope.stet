// The way that the rope takes from the anchor, round the pieces that it has caught, to the seat.
import math { tau }
import ./sky { Piece, Sky }
import ./valley
import ./vector { Vector }

pub type Length = Int where valley.shortest_rope <= it <= valley.longest_rope

pub table Way      | sign: F64 {
  clockwise        | 1.0
  counterclockwise | -1.0
}

// A piece that the rope is wound on. The angle is in radians, and goes on past a full turn.
pub data Bend { piece: Piece, way: Way, angle: F64 = 0.0 }

// A straight stretch of rope.
pub data Span { from: Vector, to: Vector }

pub fn Span.length(self) -> F64 { @from.distance_to(@to) }
pub fn Span.direction(self) -> Vector { (@to - @from).with_length(1.0) }

// The shortest way to the seat that keeps to the same side of every piece. Any rope that it doesn't
// use is slack. Each bend comes after the span that has the same position.
pub type Route { pub readonly bends: List<Bend>, pub readonly spans: List<Span> }

pub fn Route.straight(seat: Vector) -> Route {
  Route { bends: [], spans: [Span { from: valley.anchor, to: seat }] }
}

pub fn Route.length(self) -> F64 {
  @spans.sum(span => span.length()) + @bends.sum(bend => bend.angle * bend.piece.radius)
}

// The stretch that she swings on.
pub fn Route.free_span(self) -> Span { @spans[@spans.size - 1] }

// The route once the seat or a piece has moved. The move has to be smaller than a star's radius, or
// the rope could pass through the star unnoticed.
pub fn Route.follow(self, sky: Sky, seat: Vector) -> Route {
  var route = lay(@bends, sky, seat)
  while route.bends.find_where(bend => bend.angle < 0.0) is some(unwound) {
    var bends = route.bends
    _ = bends.remove(unwound)
    route = lay(bends, sky, seat)
  }

  // Several pieces can be met in the same move.
  for _ in Piece.all {
    (position, bend) = route.first_catch(sky) else break
    var bends = route.bends
    bends.insert(position, bend)
    route = lay(bends, sky, seat)
  }

  route
}

// Pulls the rope tight round these bends, and brings their angles up to date.
fn lay(take bends: List<Bend>, sky: Sky, seat: Vector) -> Route {
  var spans = List<Span>(), last = Post { center: valley.anchor }
  for bend in bends {
    next = Post { center: sky.place(bend.piece), offset: bend.piece.radius * bend.way.sign }
    spans.push(tangent(last, next))
    last = next
  }

  spans.push(tangent(last, Post { center: seat }))
  for i in 0..bends.size {
    // The spans only give the angle within a turn, so the whole turns come from its last value.
    turn = spans[i].direction().angle_to(spans[i + 1].direction()) * bends[i].way.sign
    bends[i].angle = turn + tau * ((bends[i].angle - turn) / tau).round()
  }

  Route { bends, spans }
}

// A circle whose center is `offset` to the rope's right, or to its left if that's negative.
data Post { center: Vector, offset: F64 = 0.0 }

fn tangent(from: Post, to: Post) -> Span {
  between = to.center - from.center
  across = to.offset - from.offset
  along = max(between.dot(between) - across * across, 0.0).sqrt()
  right = (between * along - between.turned() * across).with_length(1.0).turned()
  Span { from: from.center - right * from.offset, to: to.center - right * to.offset }
}

// Finds a span that cuts into a piece, and gives its position and the bend that belongs there.
fn Route.first_catch(self, sky: Sky) -> (Int, Bend)? {
  for position, span in @spans {
    direction = span.direction()
    for piece in Piece.all {
      offset = sky.place(piece) - span.from
      across = offset.dot(direction.turned())

      // A span only grazes the pieces at its own ends, and those don't count.
      if across.abs() < piece.radius - 1e-6 and 0.0 < offset.dot(direction) < span.length() {
        return (
          position,
          Bend { piece, way: if across > 0.0 { :clockwise } else { :counterclockwise } },
        )
      }
    }
  }

  none
}

// How many times the seat has been carried past the top of the last piece that the rope is on.
pub fn Route.turns_over(self) -> Int {
  bend = @bends.last() else return 0
  first_touch = @spans[@bends.size - 1].direction().turned() * -bend.way.sign
  to_top = (first_touch.angle_to(Vector(0.0, -1.0)) * bend.way.sign).floor_mod(tau)
  to_seat = bend.angle + @free_span().length().atan2(bend.piece.radius)
  ((to_seat - to_top) / tau).floor().to_int_clamped(-1, 99) + 1
}
