// The part of the paper that's in view.
import math { pi }
import ./ride { Ride }
import ./valley
import ./vector { Vector }

const closest = 2.1

// The camera zooms about its focus, which so stays where it is on the screen.
pub data Camera { focus: Vector = Vector {}, zoom: F64 = 1.0 }

pub fn Camera.size(self) -> Vector { Vector(valley.width, valley.height) / @zoom }
pub fn Camera.corner(self) -> Vector { @focus.blend(Vector(valley.left, valley.top), 1.0 / @zoom) }

// Whether she's on her way over the moon, and not just dangling from it.
pub fn is_whirling(go: Ride) -> Bool {
  bend = go.swing.route.bends.last() else return false
  go.phase == :swinging
    and bend.piece == :moon
    and bend.angle > 0.8 * pi
    and not go.swing.is_loose()
    and go.swing.rider.motion.lift() > 40.0
}

// Moves in for her big moment, and back out once she has settled on the moon or left it.
pub fn Camera.follow(edit self, go: Ride, seconds: F64) {
  is_close = is_whirling(go) or (go.phase is :climbing | :sitting and not go.has_settled())
  if is_close { @focus = go.swing.sky.place(:moon) }
  wanted = if is_close { closest } else { 1.0 }
  gap = (@zoom - wanted) * (-3.0 * seconds).exp()
  @zoom = if gap.abs() < 0.002 { wanted } else { wanted + gap }
}

expect Camera { focus: Vector(80.0, 670.0), zoom: 2.0 }.corner() == Vector(-420.0, 270.0)
