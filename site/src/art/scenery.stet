// Everything in the picture that stays put: the night, the hills and the sleepy town.
import ../rules/valley
import ../rules/vector { Vector }
import ./felt { jitter }
import ./town { Town }

// The sky is colored in with long strokes, which are darker where they overlap.
fn sky_stroke(row: Int, spacing: F64) -> Text {
  y = valley.top + 44.0 + F64(row) * spacing
  (left, right) =
    (valley.left + 44.0 + jitter(row) * 10.0, -valley.left - 44.0 + jitter(row + 50) * 10.0)
  bow = min(F64(row), 5.0) * 5.0
  "M{left} {y + jitter(row + 9) * 5.0}C-300 {y + bow + jitter(row + 99) * 11.0} 300 {y - bow + jitter(row + 199) * 11.0} {right} {y + jitter(row + 70) * 5.0}"
}

fn hillside(depth: F64, seed: Int) -> Text {
  points = List.filled_by(89, i => {
    x = F64(i - 44) * (20.0 + jitter(seed) * 0.2)
    Vector(x, min(valley.ground_y(x) + depth, valley.top + valley.height - 32.0))
  })

  felt.shaky(points, seed, by: 1.6)
}

// The hills are scribbled in from side to side, between the slope and the paper's edge.
fn hill_scribble(side: F64) -> Text {
  points = List.filled_by(50, i => {
    y = 562.0 + F64(i) * 8.2
    slope = valley.arc_y(valley.longest_rope, y - valley.clearance - 26.0)
    Vector(side * if i % 2 == 0 { 880.0 } else { slope + 22.0 }, y)
  })

  felt.shaky(points, 7, by: 5.0)
}

pub view Scenery() {
  <rect
    x={valley.left}
    y={valley.top}
    width={valley.width}
    height={valley.height}
    fill={felt.paper}
  />
  <g stroke={felt.night}>
    for row in 0..27 {
      <path d={sky_stroke(row, 38.5)} stroke-width="50" stroke-opacity="0.8"/>
    }
  </g>
  <g stroke="#1d1f78">
    for row in 0..20 {
      <path d={sky_stroke(row, 43.0)} stroke-width="48" stroke-opacity={0.56 - F64(row) * 0.027}/>
    }
  </g>
  <FarStars/>
  <path d="{hillside(0.0, 1)}L893 981L-891 983Z" fill="#63c48a" stroke="#63c48a" stroke-width="6"/>
  <g stroke={felt.green} stroke-width="13" stroke-opacity="0.55">
    <path d={hill_scribble(-1.0)}/>
    <path d={hill_scribble(1.0)}/>
    <path d={hillside(12.0, 2)}/>
    <path d={hillside(30.0, 3)}/>
  </g>
  <path d={hillside(0.0, 1)} stroke="#11553f" stroke-width="6"/>
  <Town/>
}

// These are too small and too far away for the rope to catch on.
view FarStars() {
  <g stroke={felt.cream} stroke-width="3.5" stroke-opacity="0.6">
    for i in 0..60 {
      place = Vector(
        F64(i % 10) * 176.0 - 792.0 + jitter(i) * 70.0,
        F64(i / 10) * 140.0 - 30.0 + jitter(i + 300) * 55.0,
      )
      <path
        transform={felt.at(place)}
        d={if i % 3 == 0 { "M-6 1L6 -1M-1 -6L1 6" } else { "M0 0h1" }}
      />
    }
  </g>
}
