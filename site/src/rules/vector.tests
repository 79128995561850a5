// How far a place is from the line that joins these points, each to the next.
pub fn distance_to_line(place: Vector, points: [Vector]) -> F64 {
  var nearest = F64.infinity()
  for i in 1..points.size {
    run = points[i] - points[i - 1]
    along = (place - points[i - 1]).dot(run.with_length(1.0)).clamp(0.0, run.length())
    nearest = min(nearest, place.distance_to(points[i - 1] + run.with_length(along)))
  }

  nearest
}
