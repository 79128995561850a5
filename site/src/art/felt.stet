// The box of felt-tips, and the unsteady hand that holds them.
import math { tau }
import ../rules/vector { Vector }

// Drawings give their colors as attributes and not in CSS, so that they can be saved as files.
pub const ink: Literal = "#252456"
pub const paper: Literal = "#fffaf0"
pub const night: Literal = "#3f51c4"
pub const yellow: Literal = "#ffd83d"
pub const cream: Literal = "#fff3b0"
pub const orange: Literal = "#ff9a2e"
pub const red: Literal = "#f0453e"
pub const pink: Literal = "#ff7ab8"
pub const purple: Literal = "#b48cf2"
pub const turquoise: Literal = "#43e0d8"
pub const lime: Literal = "#9be84a"
pub const green: Literal = "#1f9a6b"
pub const brown: Literal = "#a9683a"
pub const skin: Literal = "#f7c69c"

// A number from -1 to 1 that looks random, but is the same each time for the same seed.
pub fn jitter(seed: Int) -> F64 {
  ((F64(seed) * 12.9898).sin() * 43758.5453).floor_mod(2.0) - 1.0
}

pub fn pair(place: Vector) -> Text { "{place.x.to_fixed(1)} {place.y.to_fixed(1)}" }

pub fn at(place: Vector) -> Text { "translate({pair(place)})" }

// An SVG path that goes straight from each point to the next.
pub fn line(points: [Vector]) -> Text { "M" + points.map(pair).join("L") }

pub fn shaky(points: [Vector], seed: Int, by: F64 = 2.0) -> Text {
  line(
    List.filled_by(
      points.size,
      i => points[i] + Vector(jitter(seed + i), jitter(seed - i - 1)) * by,
    )
  )
}

pub fn star(radius: F64, seed: Int) -> Text {
  corners = List.filled_by(10, i => {
    Vector.at_angle(tau * (F64(i) / 10.0 - 0.25)) * if i % 2 == 0 { radius } else { radius * 0.54 }
  })

  shaky(corners, seed, by: radius / 16.0) + "Z"
}

expect line([Vector(1.0, 2.0), Vector(-3.26, 4.0)]) == "M1.0 2.0L-3.3 4.0"
