// Helpers that read the picture back.
import test_tabs { BrowserTab, css, open_tab }
import ./rules/vector { Vector }

pub fn open_page() -> BrowserTab {
  tab = open_tab("/")
  tab.set_frame_rate(10)
  tab
}

fn read_pair(text: Str) -> Vector {
  (x, some(y)) = text.cut(' ') else panic("a place has two numbers")
  Vector(x.to_float() else panic("x isn't a number"), y.to_float() else panic("y isn't a number"))
}

// Where something is drawn. Its transform begins "translate(X Y)".
pub fn place_of(tab: BrowserTab, selector: Str) -> Vector {
  transform = tab.attribute(css(selector), "transform") else panic("it has no transform")
  read_pair(transform.cut(')').0.replace("translate(", ""))
}

pub fn child(tab: BrowserTab) -> Vector { place_of(tab, "#scene .child") }

pub fn points_of(tab: BrowserTab, selector: Str) -> List<Vector> {
  path = tab.attribute(css(selector), "d") else panic("it isn't a path")
  path.replace("M", "").split('L').list().map(read_pair)
}

pub fn drawn_rope_length(tab: BrowserTab) -> F64 {
  points = points_of(tab, "#scene .rope")
  var total = 0.0
  for i in 1..points.size { total += points[i].distance_to(points[i - 1]) }
  total
}

pub fn point_to(tab: BrowserTab, place: Vector) { tab.point_at(css("#scene"), place.x, place.y) }

pub fn drag_between(tab: BrowserTab, from: Vector, to: Vector) {
  point_to(tab, from)
  tab.pointer_down()
  point_to(tab, to)
  tab.pointer_up()
}
