// The part of the paper that's in view.
import math { pi }
import ./area { Area }
import ./ride { Ride }
import ./sizes
import ./valley
import ./vector { Vector }

// How many times bigger things look in a close-up.
const closest = 2.1

const paper_corner = Vector(valley.left, valley.top)
const paper_size = Vector(valley.width, valley.height)

// The camera zooms about its focus, which so stays where it is on the screen, unless the view has
// to shift to keep her in it.
pub data Camera { focus: Vector = Vector {}, zoom: F64 = 1.0, shift: Vector = Vector {} }

pub fn Camera.size(self) -> Vector { paper_size / @zoom }
pub fn Camera.corner(self) -> Vector { @unshifted_corner() + @shift }
fn Camera.unshifted_corner(self) -> Vector { @focus.blend(paper_corner, 1.0 / @zoom) }

// Whether she's on her way over the moon, and not just dangling from it.
pub fn is_whirling(go: Ride) -> Bool {
  bend = go.swing.route.bends.last() else return false
  go.phase == :swinging
    and bend.piece == :moon
    and bend.angle > 0.8 * pi
    and not go.swing.is_loose()
    and go.swing.rider.motion.lift() > 40.0
}

// Moves in for her big moment, and back out once she has settled on the moon or left it.
pub fn Camera.follow(edit self, go: Ride, seconds: F64) {
  is_close = is_whirling(go) or (go.phase is :climbing | :sitting and not go.has_settled())
  if is_close { @focus = go.swing.sky.place(:moon) }
  wanted = if is_close { closest } else { 1.0 }
  gap = (@zoom - wanted) * (-3.0 * seconds).exp()
  @zoom = if gap.abs() < 0.002 { wanted } else { wanted + gap }

  // Each of these is where the view's corner may be. It shifts as little as it can.
  (corner, her) = (@unshifted_corner(), area_of_child(go))
  with_her = Area { least: her.most - @size(), most: her.least }
  on_paper = Area { least: paper_corner, most: paper_corner + (paper_size - @size()) }
  @shift = on_paper.nearest_to(with_her.nearest_to(corner)) - corner
}

// This holds all of her however she's turned, and her umbrella if it's up.
fn area_of_child(go: Ride) -> Area {
  circle = if go.phase == :floating { sizes.child_with_umbrella } else { sizes.child }
  middle = go.swing.seat() - Vector.at_angle(go.tilt()).turned() * circle.above_seat
  Area.around(middle, Vector(circle.radius, circle.radius))
}

expect Camera { focus: Vector(80.0, 670.0), zoom: 2.0 }.corner() == Vector(-420.0, 270.0)
