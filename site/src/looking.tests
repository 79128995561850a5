// Helpers that read the picture back.
import test_tabs { BrowserTab, css, open_tab, wait }
import ./rules/vector { Vector }

pub fn open_page() -> BrowserTab {
  tab = open_tab("/")
  tab.set_frame_rate(10)
  tab
}

fn read_pair(text: Str) -> Vector {
  (x, some(y)) = text.cut(' ') else panic("a place has two numbers")
  Vector(x.to_float() else panic("x isn't a number"), y.to_float() else panic("y isn't a number"))
}

// Where something is drawn. Its transform begins "translate(X Y)".
pub fn place_of(tab: BrowserTab, selector: Str) -> Vector {
  transform = tab.attribute(css(selector), "transform") else panic("it has no transform")
  read_pair(transform.cut(')').0.replace("translate(", ""))
}

pub fn child(tab: BrowserTab) -> Vector { place_of(tab, "#scene .child") }

pub fn points_of(tab: BrowserTab, selector: Str) -> List<Vector> {
  path = tab.attribute(css(selector), "d") else panic("it isn't a path")
  path.replace("M", "").split('L').list().map(read_pair)
}

pub fn drawn_rope_length(tab: BrowserTab) -> F64 {
  points = points_of(tab, "#scene .rope")
  var total = 0.0
  for i in 1..points.size { total += points[i].distance_to(points[i - 1]) }
  total
}

pub fn point_to(tab: BrowserTab, place: Vector) { tab.point_at(css("#scene"), place.x, place.y) }

pub fn drag_between(tab: BrowserTab, from: Vector, to: Vector) {
  point_to(tab, from)
  tab.pointer_down()
  point_to(tab, to)
  tab.pointer_up()
}

pub fn number_of(tab: BrowserTab, selector: Str, attribute: Str) -> F64 {
  (tab.attribute(css(selector), attribute) else "").to_float() else panic("it isn't a number")
}

// Plays as the chalk says, until its box for the moon is this tall and she's heading off to the
// left.
pub fn follow_the_chalk(tab: BrowserTab, box_height: F64 = 0.0) {
  while tab.count(css(".zone")) == 0 or number_of(tab, ".zone", "height") < box_height {
    expect tab.is_visible("Bring her down")
    if tab.count(css(".best-spot")) == 1 {
      tab.type("Shuffle Grandpa", "{place_of(tab, ".best-spot").x.to_int_clamped() / 8 * 8}")
    }

    wait(1s)
  }

  while child(tab).x < 0.0 { wait(200ms) }
  while child(tab).x > 0.0 { wait(200ms) }
}

// Moves the moon from where it begins to the middle of the box, by the keyboard.
pub fn key_moon_into_box(tab: BrowserTab) {
  middle = number_of(tab, ".zone", "y") + number_of(tab, ".zone", "height") / 2.0
  for _ in 0..8 { tab.press_in("The moon", "left") }
  for _ in 0..((middle + 10.0) / 50.0).round().to_int_clamped() { tab.press_in("The moon", "down") }
}
