// The moon and the spare stars, and where they may be put.
import json { Json }
import ./valley
import ./vector { Vector }

// The radius is that of the spool that the rope winds on, which is tucked behind the piece's face.
pub table Piece | radius: F64 | label: Str {
  moon          | 19.0        | "The moon"
  pink_star     | 13.0        | "The pink star"
  orange_star   | 13.0        | "The orange star"
  green_star    | 13.0        | "The green star"
}

// Pieces stay this far apart, so that the rope and the child always fit between them.
const gap = 33.0
const anchor_radius = 34.0
const ground_margin = 45.0

// This leaves room for one piece to slide round behind another that's been put at the edge.
const paper_margin = 70.0

// They begin high up, out of the rope's way.
pub data Sky {
  places: [Vector; 4] = [
    Vector(400.0, -10.0),
    Vector(-620.0, -20.0),
    Vector(-440.0, -55.0),
    Vector(-270.0, -25.0),
  ],
}

pub Sky is Json

pub fn Sky.place(self, piece: Piece) -> Vector { @places[Int(piece)] }

pub fn Sky.moved(self, piece: Piece, place: Vector) -> Sky {
  var places = @places
  places[Int(piece)] = place
  Sky { places }
}

// The nearest place that's on the paper and above the hills.
pub fn in_bounds(place: Vector) -> Vector {
  x = place.x.clamp(valley.left + paper_margin, -valley.left - paper_margin)
  Vector(x, max(min(place.y, valley.ground_y(x) - ground_margin), valley.top + paper_margin))
}

pub fn is_on_paper(place: Vector) -> Bool {
  valley.left < place.x < valley.left + valley.width
    and valley.top < place.y < valley.top + valley.height
}

// The circles that a piece's center has to stay out of.
fn Sky.obstacles(self, piece: Piece) -> List<(Vector, F64)> {
  var circles: List<(Vector, F64)> = [(valley.anchor, anchor_radius + gap + piece.radius)]
  for other in Piece.all {
    if other != piece {
      circles.push((@place(other), other.radius + gap + piece.radius))
    }
  }

  circles
}

fn clear_of(obstacles: [(Vector, F64)], place: Vector) -> Vector {
  var clear = place
  for (center, radius) in obstacles { clear = clear.outside(center, radius) }
  clear
}

// Whether a move brings a piece nearer to where the player put it.
pub fn is_nearer(from: Vector, to: Vector, target: Vector) -> Bool {
  goal = in_bounds(target)
  to.distance_to(goal) < from.distance_to(goal)
}

// Where one step toward the target takes a piece, sliding round whatever is in its way. It's none
// if the piece can get no further.
pub fn Sky.step(self, piece: Piece, target: Vector, stride: F64) -> Vector? {
  // So a piece that's wedged between others can't jiggle to and fro, tugging at the rope for ever.
  claim if result is some(to) { to != @place(piece) and is_nearer(@place(piece), to, target) }
  claim if result is some(to) { is_on_paper(to) }

  from = @place(piece)
  obstacles = @obstacles(piece)

  // It heads for the free place beside the target, or for the target itself if that gets no nearer.
  // What it meets squarely doesn't turn it either way, so last it tries bearing to each side.
  goal = in_bounds(target)
  aside = (goal - from).turned()
  for aim in [clear_of(obstacles, goal), goal, goal - aside, goal + aside] {
    to = clear_of(obstacles, from.toward(aim, stride))
    is_clear = is_on_paper(to)
      and obstacles.all(((center, radius)) => to.distance_to(center) > radius - 0.001)
    if is_clear and 0.01 < from.distance_to(to) < stride * 1.25 and is_nearer(from, to, target) {
      return to
    }
  }

  none
}

// Each piece has either stayed where it was, or come nearer to where it's wanted.
pub spec fn is_approaching(before: Sky, after: Sky, wanted: Sky) -> Bool {
  every piece: Piece {
    identical(after.place(piece), before.place(piece))
      or is_nearer(before.place(piece), after.place(piece), wanted.place(piece))
  }
}
