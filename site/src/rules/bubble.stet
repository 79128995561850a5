// Where a speech bubble goes.
import ./area { Area }
import ./camera { Camera }
import ./ride { Ride }
import ./sizes
import ./sky { Piece }
import ./valley
import ./vector { Vector }

// How far a bubble stays from the sides of the view, and from its top and bottom.
const view_margin = Vector(24.0, 10.0)

// With nothing in the way, a bubble's nearest edges are this far from the speaker's seat or chest.
const gap_to_right = 20.0
const gap_above = 90.0
const gap_below = 60.0

// `half` is half of a bubble's width and height, and `tail` is how far its tail sticks out.
pub data Shape { half: Vector, tail: F64 }

// What a bubble keeps off. With no clear place, it would rather cover the spiral than a star, and a
// star than one of the figures, which are the moon, the umbrella and the two of them.
data Obstacles { figures: List<Area> = [], stars: List<Area> = [], spiral: List<Area> = [] }

fn Obstacles.new(go: Ride, spiral: Area?) -> Obstacles {
  (sky, seat) = (go.swing.sky, go.swing.seat())
  var figures: List<Area> = [sizes.moon.at(sky.place(:moon))]
  if go.phase == :floating { figures.push(sizes.umbrella.at(seat)) }

  // While they chat, the one who's listening stays in sight too.
  if go.has_settled() {
    figures.extend([sizes.seated_child.at(seat), sizes.grandpa.at(go.grandpas_chest())])
  }

  spares = Piece.all.filter(piece => piece != :moon)
  Obstacles {
    figures,
    stars: spares.map(piece => sizes.spare_star.at(sky.place(piece)))
      + [sizes.anchor.at(valley.anchor)],
    spiral: if spiral is some(area) { [area] } else { [] },
  }
}

fn Obstacles.grow(edit self, by: Vector) {
  for edit area in @figures { area = area.grown(by) }
  for edit area in @stars { area = area.grown(by) }
  for edit area in @spiral { area = area.grown(by) }
}

// The middle of a bubble whose speaker has their seat or chest at `speaker`.
pub fn center(speaker: Vector, shape: Shape, lens: Camera, go: Ride, spiral: Area?) -> Vector {
  // While they chat, his words go below him if she's above him, or they'd look like hers.
  is_below = go.has_settled() and speaker.y > go.swing.seat().y
  clearest_place(speaker, shape, lens, Obstacles(go, spiral), is_below)
}

// A bubble goes above and to the right of its speaker, or below if it's asked to or that's out of
// view. If something is in the way there, it takes the nearest clear place, which is always hard by
// some edge.
fn clearest_place(
  speaker: Vector,
  shape: Shape,
  lens: Camera,
  take obstacles: Obstacles,
  is_below: Bool,
) -> Vector {
  half = shape.half
  margin = half + view_margin
  (least, most) = (lens.corner() + margin, lens.corner() + lens.size() - margin)
  above = speaker.y - gap_above - half.y
  usual = Vector(
    speaker.x + half.x + gap_to_right,
    if is_below or above < least.y { speaker.y + gap_below + half.y } else { above },
  )

  // The tail has to keep off everything but the speaker, whom it points at.
  obstacles.grow(Vector(shape.tail, shape.tail))
  obstacles.figures.push(sizes.speaker.at(speaker))

  var xs: List<F64> = [usual.x], ys: List<F64> = [usual.y]
  for area in obstacles.figures + obstacles.stars + obstacles.spiral {
    xs.extend([area.most.x + half.x, area.least.x - half.x])
    ys.extend([area.least.y - half.y, area.most.y + half.y])
  }

  places = xs.flat_map(x => ys.map(y => Vector(x.clamp(least.x, most.x), y.clamp(least.y, most.y))))
  places.min_by(place => {
    bubble = Area.around(place, half)
    (
      covered(obstacles.figures, bubble),
      covered(obstacles.stars, bubble),
      covered(obstacles.spiral, bubble),
      is_below and place.y < speaker.y,
      place.distance_to(usual).to_int_clamped(),
    )
  }) else panic("there's always the usual place")
}

// It's a whole number, so that an edge that's only touched counts for nothing.
fn covered(areas: [Area], bubble: Area) -> Int {
  areas.sum(area => area.overlap(bubble)).to_int_clamped()
}
