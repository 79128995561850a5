// How big things are drawn, for the code that keeps clear of them or keeps them in view. These are
// measured from the drawings in art/, so they have to change when those do.
import ./area { Area }
import ./vector { Vector }

// An upright box round a drawing. `middle` is from the place that the thing is drawn at, and `half`
// is half of the box's width and height.
pub data Bounds { middle: Vector = Vector {}, half: Vector }

pub fn Bounds.at(self, place: Vector) -> Area { Area.around(place + @middle, @half) }

// How far the moon is drawn from its middle, glow and all, and how far its chalk outline is. The
// words "Moon here" are left out if they come inside either circle.
pub const moon_radius = 61.0
pub const moon_outline_radius = 41.0

// The square that bubbles keep off, which goes round the moon's circle with a unit to spare.
pub const moon = Bounds { half: Vector(62.0, 62.0) }

// A spare star, out to its points, and the swing's own star with its rays.
pub const spare_star = Bounds { half: Vector(35.0, 35.0) }
pub const anchor = Bounds { half: Vector(86.0, 72.0) }

// From her seat, these hold her as she sits on the moon, and her umbrella however it sways.
pub const seated_child = Bounds { middle: Vector(0.0, -25.0), half: Vector(40.0, 65.0) }
pub const umbrella = Bounds { middle: Vector(14.0, -70.0), half: Vector(70.0, 56.0) }

// From his chest, this holds him from his cap to his boots.
pub const grandpa = Bounds { half: Vector(40.0, 65.0) }

// From her seat or his chest, this holds whoever is speaking, with room round them for the tail.
pub const speaker = Bounds { middle: Vector(0.0, -15.0), half: Vector(100.0, 75.0) }

// A circle that holds all of her however she's turned. Its middle is toward her head from the seat.
pub data Circle { above_seat: F64, radius: F64 }

pub const child = Circle { above_seat: 21.0, radius: 66.0 }
pub const child_with_umbrella = Circle { above_seat: 50.0, radius: 100.0 }
