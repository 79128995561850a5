// The way that the rope takes from the anchor, round the pieces that it has caught, to the seat.
import math { tau }
import ./sky { Piece, Sky }
import ./valley
import ./vector { Vector }

pub type Length = Int where valley.shortest_rope <= it <= valley.longest_rope

pub table Way      | sign: F64 {
  clockwise        | 1.0
  counterclockwise | -1.0
}

// A piece that the rope is wound on. The angle is in radians, and goes on past a full turn.
pub data Bend { piece: Piece, way: Way, angle: F64 = 0.0 }

// A straight stretch of rope.
pub data Span { from: Vector, to: Vector }

pub fn Span.length(self) -> F64 { @from.distance_to(@to) }
pub fn Span.direction(self) -> Vector { (@to - @from).with_length(1.0) }

pub fn Span.nearest_to(self, place: Vector) -> Vector {
  @from.toward(@to, max((place - @from).dot(@direction()), 0.0))
}

// How far to the rope's right a place is.
fn Span.across(self, place: Vector) -> F64 { (place - @from).dot(@direction().turned()) }

// A span only grazes the circles at its own ends, and those don't count.
fn Span.cuts(self, center: Vector, radius: F64) -> Bool {
  @across(center).abs() < radius - 1e-6 and 0.0 < (center - @from).dot(@direction()) < @length()
}

// The shortest way to the seat that keeps to the same side of every piece. Any rope that it doesn't
// use is slack. Each bend comes after the span that has the same position.
pub type Route { pub readonly bends: List<Bend>, pub readonly spans: List<Span> }
  claim @spans.size == @bends.size + 1 and @spans[0].from == valley.anchor

// It ends at this seat, and gets there by touching each of its pieces where this sky has them.
pub spec fn Route.leads_to(self, seat: Vector, sky: Sky) -> Bool {
  identical(@free_span().to, seat)
    and every i in 0..@spans.size { identical(@spans[i], span_before(i, @bends, sky, seat)) }
}

spec fn span_before(position: Int, bends: [Bend], sky: Sky, seat: Vector) -> Span {
  from = if bends.get(position - 1) is some(bend) {
    post(bend.piece, bend.way, sky)
  } else {
    Post { center: valley.anchor }
  }

  to = if bends.get(position) is some(bend) {
    post(bend.piece, bend.way, sky)
  } else {
    Post { center: seat }
  }

  tangent(from, to)
}

// It neither takes a short cut through a piece, nor sticks to one that it has unwound from.
pub spec fn Route.is_clear_of(self, sky: Sky) -> Bool {
  @cuts_no_piece(sky) and @has_no_spent_bend()
}

spec fn Route.cuts_no_piece(self, sky: Sky) -> Bool {
  every span in @spans {
    every piece: Piece { not span.cuts(sky.place(piece), piece.radius) }
  }
}

spec fn Route.has_no_spent_bend(self) -> Bool { not @bends.any(bend => bend.angle < 0.0) }

pub fn Route.straight(seat: Vector) -> Route {
  Route { bends: [], spans: [Span { from: valley.anchor, to: seat }] }
}

pub fn Route.length(self) -> F64 {
  @spans.sum(span => span.length()) + @bends.sum(bend => bend.angle * bend.piece.radius)
}

// The stretch that she swings on.
pub fn Route.free_span(self) -> Span { @spans[@spans.size - 1] }

// The route once the seat or a piece has moved. The move has to be smaller than a star's radius, or
// the rope could pass through the star unnoticed. It's none if the rope can't be got clear of the
// pieces.
pub fn Route.follow(self, sky: Sky, seat: Vector) -> Route? {
  claim if result is some(route) { route.leads_to(seat, sky) and route.is_clear_of(sky) }

  var route = unwind(@bends, sky, seat)

  // Several pieces can be met in the same move, and each can lift the rope off another.
  for _ in 0..=Piece.all.size {
    (position, bend) = route.first_catch(sky) else return route
    var bends = route.bends
    bends.insert(position, bend)
    route = unwind(bends, sky, seat)
  }

  none
}

// Lays the rope round these bends, leaving out those that it has come away from.
fn unwind(take bends: List<Bend>, sky: Sky, seat: Vector) -> Route {
  claim result.leads_to(seat, sky) and result.has_no_spent_bend()

  var route = lay(bends, sky, seat)
  while route.bends.any(bend => bend.angle < 0.0) {
    decreases route.bends.size

    // A spent bend can make its neighbor look spent too, so the most unwound one goes first.
    var rest = route.bends, spent = 0
    for i, bend in rest {
      if bend.angle < rest[spent].angle { spent = i }
    }

    _ = rest.remove(spent)
    route = lay(rest, sky, seat)
  }

  route
}

// Pulls the rope tight round these bends, and brings their angles up to date.
fn lay(take bends: List<Bend>, sky: Sky, seat: Vector) -> Route {
  claim result.leads_to(seat, sky) and result.bends.size == bends.size

  var spans = List<Span>(), last = Post { center: valley.anchor }
  for done, bend in bends {
    invariant spans.size == done
    invariant identical(
      last,
      if done == 0 {
        Post { center: valley.anchor }
      } else {
        post(bends[done - 1].piece, bends[done - 1].way, sky)
      },
    )
    invariant every i in 0..done { identical(spans[i], span_before(i, bends, sky, seat)) }

    next = post(bend.piece, bend.way, sky)
    spans.push(tangent(last, next))
    last = next
  }

  spans.push(tangent(last, Post { center: seat }))
  for i in 0..bends.size {
    // The spans only give the angle within a turn, so the whole turns come from its last value.
    turn = spans[i].direction().angle_to(spans[i + 1].direction()) * bends[i].way.sign
    bends[i].angle = turn + tau * ((bends[i].angle - turn) / tau).round()
  }

  Route { bends, spans }
}

// A circle whose center is `offset` to the rope's right, or to its left if that's negative.
data Post { center: Vector, offset: F64 = 0.0 }

fn post(piece: Piece, way: Way, sky: Sky) -> Post {
  Post { center: sky.place(piece), offset: piece.radius * way.sign }
}

// Where a rope touches it, given the direction of the rope's right.
fn Post.touch(self, right: Vector) -> Vector {
  if @offset == 0.0 { @center } else { @center - right * @offset }
}

fn tangent(from: Post, to: Post) -> Span {
  between = to.center - from.center
  across = to.offset - from.offset
  along = max(between.dot(between) - across * across, 0.0).sqrt()
  right = (between * along - between.turned() * across).with_length(1.0).turned()
  Span { from: from.touch(right), to: to.touch(right) }
}

// Finds a span that cuts into a piece, and gives its position and the bend that belongs there.
fn Route.first_catch(self, sky: Sky) -> (Int, Bend)? {
  claim if result is none { @cuts_no_piece(sky) }

  for position, span in @spans {
    for piece in Piece.all {
      center = sky.place(piece)
      if span.cuts(center, piece.radius) {
        way: Way = if span.across(center) > 0.0 { :clockwise } else { :counterclockwise }
        return (position, Bend { piece, way })
      }
    }
  }

  none
}
