// Where a speech bubble goes.
import ./area { Area }
import ./camera { Camera }
import ./grandpa
import ./ride { Ride }
import ./sky { Piece }
import ./valley
import ./vector { Vector }

// What a bubble mustn't hide.
pub fn obstacles(go: Ride) -> List<Area> {
  var areas: List<Area> = [Area.around(go.swing.sky.place(:moon), Vector(62.0, 62.0))]
  if go.phase == :floating {
    // This holds the umbrella however it sways.
    areas.push(Area.around(go.swing.seat() + Vector(14.0, -70.0), Vector(70.0, 56.0)))
  }

  // While they chat, the one who's listening stays in sight too.
  if go.has_settled() {
    for middle in [go.swing.seat() - Vector(0.0, 25.0), go.grandpas_chest()] {
      areas.push(Area.around(middle, Vector(40.0, 65.0)))
    }
  }

  areas
}

// The spare stars, and the swing's own with its rays.
pub fn stars(go: Ride) -> List<Area> {
  spares = Piece.all.filter(piece => piece != :moon)
  spares.map(piece => Area.around(go.swing.sky.place(piece), Vector(35.0, 35.0)))
    + [Area.around(valley.anchor, Vector(86.0, 72.0))]
}

// While they chat, his words go below him if she's above him, or they'd look like hers.
pub fn goes_below(speaker: Vector, go: Ride) -> Bool {
  go.has_settled() and speaker.y > go.swing.seat().y
}

// A bubble goes above and to the right of its speaker, or below if it's asked to or that's out of
// view. If something is in the way there, it takes the nearest clear place, which is always hard by
// some edge. With no clear place, it would rather cover the spiral than a star, and a star than
// what's in the way. `half` is half of its size, and `tail` is how far its tail sticks out.
pub fn center(
  speaker: Vector,
  half: Vector,
  tail: F64,
  lens: Camera,
  in_the_way: [Area],
  starry: [Area],
  spiral: Area?,
  is_below: Bool = false,
) -> Vector {
  margin = half + Vector(24.0, 10.0)
  (least, most) = (lens.corner() + margin, lens.corner() + lens.size() - margin)
  above = speaker.y - 90.0 - half.y
  usual = Vector(
    speaker.x + half.x + 20.0,
    if is_below or above < least.y { speaker.y + 60.0 + half.y } else { above },
  )

  room = Vector(tail, tail)
  body = Area.around(speaker - Vector(0.0, 15.0), Vector(100.0, 75.0))
  solid = in_the_way.map(area => area.grown(room)) + [body]
  firm = starry.map(area => area.grown(room))
  soft: List<Area> = if spiral is some(area) { [area.grown(room)] } else { [] }
  var xs: List<F64> = [usual.x], ys: List<F64> = [usual.y]
  for area in solid + firm + soft {
    xs.extend([area.most.x + half.x, area.least.x - half.x])
    ys.extend([area.least.y - half.y, area.most.y + half.y])
  }

  places = xs.flat_map(x => ys.map(y => Vector(x.clamp(least.x, most.x), y.clamp(least.y, most.y))))
  places.min_by(place => {
    bubble = Area.around(place, half)
    (
      covered(solid, bubble),
      covered(firm, bubble),
      covered(soft, bubble),
      is_below and place.y < speaker.y,
      place.distance_to(usual).to_int_clamped(),
    )
  }) else panic("there's always the usual place")
}

// It's a whole number, so that an edge that's only touched counts for nothing.
fn covered(areas: [Area], bubble: Area) -> Int {
  areas.sum(area => area.overlap(bubble)).to_int_clamped()
}
