// An upright rectangle of the paper.
import ./vector { Vector }

pub data Area { least: Vector, most: Vector }

pub fn Area.around(center: Vector, half: Vector) -> Area {
  Area { least: center - half, most: center + half }
}

pub fn Area.grown(self, by: Vector) -> Area { Area { least: @least - by, most: @most + by } }

pub fn Area.joined(self, other: Area) -> Area {
  Area {
    least: Vector(min(@least.x, other.least.x), min(@least.y, other.least.y)),
    most: Vector(max(@most.x, other.most.x), max(@most.y, other.most.y)),
  }
}

pub fn Area.nearest_to(self, place: Vector) -> Vector {
  Vector(place.x.clamp(@least.x, @most.x), place.y.clamp(@least.y, @most.y))
}

pub fn Area.distance_to(self, place: Vector) -> F64 { place.distance_to(@nearest_to(place)) }

// How much paper the two have in common.
pub fn Area.overlap(self, other: Area) -> F64 {
  width = min(@most.x, other.most.x) - max(@least.x, other.least.x)
  height = min(@most.y, other.most.y) - max(@least.y, other.least.y)
  max(width, 0.0) * max(height, 0.0)
}
