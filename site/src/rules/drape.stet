// The rope as it's drawn. Slack shows as sag, so that the line on the paper is as long as the rope.
import math { tau }
import ./rope { Span }
import ./sky { Piece, Sky }
import ./swing { Swing }
import ./valley
import ./vector { Vector }

const knots_per_span = 48
const deepest_sag = 64.0

// A point of the tight rope, the way that it moves as the rope sags, and the sag at which it stops.
data Knot { place: Vector, droop: Vector = Vector {}, most_sag: F64 = deepest_sag }

pub fn rope_line(swing: Swing) -> List<Vector> {
  var knots = knots_of(swing)
  if swing.is_taut() { return sagged(knots, 0.0) }
  catch_on_pieces(edit knots, swing.sky)
  sagged_to_length(knots, F64(swing.length))
}

// The rope while it slips off the pieces. It goes from the shape `wound` to hanging free as `share`
// goes from 0 to 1.
pub fn slipping_line(wound: [Vector], swing: Swing, share: F64) -> List<Vector> {
  free = Span { from: valley.anchor, to: swing.seat() }
  moved = swing.seat() - wound[wound.size - 1]
  whole = line_length(wound)
  var knots = List<Knot>(), along = 0.0
  for i, point in wound {
    if i > 0 { along += wound[i - 1].distance_to(point) / whole }
    knot = knot_on(free, along)
    knots.push(Knot { ..knot, place: (point + moved * along).blend(knot.place, share) })
  }

  // If she has drifted too far for that much of the old shape, more of it has to give.
  if share < 1.0 and line_length(sagged(knots, 0.0)) > F64(swing.length) {
    return slipping_line(wound, swing, min(share + 0.1, 1.0))
  }

  sagged_to_length(knots, F64(swing.length))
}

fn knots_of(swing: Swing) -> List<Knot> {
  var knots = List<Knot>()
  for i, span in swing.route.spans {
    for step in 0..=knots_per_span { knots.push(knot_on(span, F64(step) / F64(knots_per_span))) }

    bend = swing.route.bends.get(i) else continue
    center = swing.sky.place(bend.piece)
    steps = (bend.angle / 0.15).ceil().to_int_clamped(1, 1000)
    for step in 1..steps {
      angle = (span.to - center).angle() + bend.way.sign * bend.angle * F64(step) / F64(steps)
      knots.push(Knot { place: center + Vector.at_angle(angle) * bend.piece.radius })
    }
  }

  knots
}

// A span bellies downward and also wriggles sideways, since an upright one has no downward to go.
fn knot_on(span: Span, along: F64) -> Knot {
  run = span.to - span.from
  belly = Vector(0.0, 4.0 * along * (1.0 - along) * (run.x.abs() + 10.0))
  wriggle = run.turned() * (0.3 * (along * 2.0 * tau).sin() * (along * tau / 2.0).sin())
  Knot { place: span.from + run * along, droop: belly + wriggle }
}

// Stops both ends of each little stretch before it can meet a piece, so the rest hangs from there.
fn catch_on_pieces(edit knots: List<Knot>, sky: Sky) {
  for i in 1..knots.size {
    for piece in Piece.all {
      // The rope already touches the pieces that it's wound on, so it may sink in a little.
      room = room_to_sag(knots[i - 1], knots[i], sky.place(piece), piece.radius - 0.5)
      for end in [i - 1, i] { knots[end].most_sag = min(knots[end].most_sag, room) }
    }
  }
}

// Either end may be stopped sooner by something else, so all that lies between them must be clear.
fn room_to_sag(one: Knot, other: Knot, center: Vector, radius: F64) -> F64 {
  most_sag_where(sag => {
    corners = [one.place, other.place, one.place + one.droop * sag, other.place + other.droop * sag]
    encloses_none_of(corners, center, radius)
  })
}

// Whether a band that's stretched round these corners would have the whole circle outside it.
fn encloses_none_of(corners: [Vector], center: Vector, radius: F64) -> Bool {
  var nearest = corners[0] - center
  for i, from in corners {
    for to in corners[..i] {
      offset = Span { from, to }.nearest_to(center) - center
      if offset.length() < nearest.length() { nearest = offset }
    }
  }

  // If the center is inside the band, some corner lies on its other side.
  nearest.length() >= radius and corners.all(corner => (corner - center).dot(nearest) > 0.0)
}

fn sagged(knots: [Knot], sag: F64) -> List<Vector> {
  knots.map(knot => knot.place + knot.droop * min(sag, knot.most_sag))
}

fn sagged_to_length(knots: [Knot], length: F64) -> List<Vector> {
  sagged(knots, most_sag_where(sag => line_length(sagged(knots, sag)) < length))
}

fn most_sag_where(is_allowed: fn(F64) -> Bool) -> F64 {
  if is_allowed(deepest_sag) { return deepest_sag }
  var allowed = 0.0, too_much = deepest_sag
  for _ in 0..20 {
    sag = (allowed + too_much) / 2.0
    if is_allowed(sag) { allowed = sag } else { too_much = sag }
  }

  allowed
}

fn line_length(points: [Vector]) -> F64 {
  var total = 0.0
  for i in 1..points.size { total += points[i - 1].distance_to(points[i]) }
  total
}
