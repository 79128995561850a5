// What the page's tests share: first ways to read the page, and then ways to play it. A place is in
// the picture's units unless it's said to be in hands, which are ten units each.
import test_tabs { BrowserTab, becomes_true, css, open_tab, wait }
import ./rules/area { Area }
import ./rules/sky { Piece, Sky }
import ./rules/vector { Vector }

fn read_pair(text: Str) -> Vector {
  (x, some(y)) = text.cut(' ') else panic("a place has two numbers")
  Vector(x.to_float() else panic("x isn't a number"), y.to_float() else panic("y isn't a number"))
}

// Where something is drawn. Its transform begins "translate(X Y)".
pub fn place_of(tab: BrowserTab, selector: Str) -> Vector {
  transform = tab.attribute(css(selector), "transform") else panic("it has no transform")
  read_pair(transform.cut(')').0.replace("translate(", ""))
}

pub fn child(tab: BrowserTab) -> Vector { place_of(tab, "#scene .child") }

pub fn points_of(tab: BrowserTab, selector: Str) -> List<Vector> {
  path = tab.attribute(css(selector), "d") else panic("it isn't a path")
  path.replace("M", "").split('L').list().map(read_pair)
}

pub fn number_of(tab: BrowserTab, selector: Str, attribute: Str) -> F64 {
  (tab.attribute(css(selector), attribute) else "").to_float() else panic("it isn't a number")
}

pub fn drawn_rope_length(tab: BrowserTab) -> F64 {
  points = points_of(tab, "#scene .rope")
  var total = 0.0
  for i in 1..points.size { total += points[i].distance_to(points[i - 1]) }
  total
}

// The path of each stroke in a picture.
pub fn line_in(tab: BrowserTab, picture: Str) -> List<Text> {
  List.filled_by(tab.count(css("{picture} > g > .trail")), i => {
    stroke = css("{picture} > g:nth-child({i + 1} of g:has(> .trail)) > .trail")
    tab.attribute(stroke, "d") else panic("it isn't a path")
  })
}

// The part of the paper that's in the picture.
pub fn view_of(tab: BrowserTab) -> Area {
  view_box = tab.attribute(css("#scene"), "viewBox") else panic("there's no view")
  [x, y, width, height] =
    view_box.split(' ').list().filter_map(it => it.to_float()) else panic("it has four numbers")
  Area { least: Vector(x, y), most: Vector(x + width, y + height) }
}

// The part of the paper that something is drawn on.
pub fn area_of(tab: BrowserTab, selector: Str) -> Area {
  paper = view_of(tab)
  (scene, box) = (tab.bounding_box(css("#scene")), tab.bounding_box(css(selector)))
  scale = (paper.most.x - paper.least.x) / scene.width
  least = paper.least + Vector(box.x - scene.x, box.y - scene.y) * scale
  Area { least, most: least + Vector(box.width, box.height) * scale }
}

pub fn shows_whole_paper(tab: BrowserTab) -> Bool {
  tab.attribute(css("#scene"), "viewBox") == some("-920.0 -130.0 1840.0 1130.0")
}

pub fn is_sitting(tab: BrowserTab) -> Bool { tab.count(css("#scene .child.waving")) == 1 }

// The middle of the dotted box, in hands, as nearly as the moon can be keyed to it without Shift.
pub fn middle_of_box(tab: BrowserTab) -> Vector {
  middle = number_of(tab, ".zone", "y") + number_of(tab, ".zone", "height") / 2.0
  Vector(0.0, ((middle + 10.0) / 50.0).round() * 5.0 - 1.0)
}

pub fn said(tab: BrowserTab) -> Text { tab.texts(css("#subtitle")).join("") }

pub fn tenth_on(tab: BrowserTab) -> Int { tab.value("Go back").to_int() else panic("no number") }

pub fn expect_note(tab: BrowserTab, pushes: Int, reach: Int) {
  expect tab.texts(css(".sum dt"))[1] == "{pushes} small pushes"
  expect tab.texts(css(".sum dd"))[4] == "{reach}"
}

pub fn gold_stars(tab: BrowserTab) -> List<Text> { tab.texts(css(".wishes .granted span")) }

pub fn titles(tab: BrowserTab) -> List<Text> {
  List.filled_by(tab.count(css(".keepsake")), i => {
    tab.attribute(css("li:nth-child({i + 1}) .keepsake"), "aria-label") else panic("no title")
  })
}

pub fn open_page() -> BrowserTab {
  tab = open_tab("/")
  tab.set_frame_rate(10)
  tab
}

pub fn begin() -> BrowserTab {
  tab = open_page()
  tab.click("Push, Grandpa!")
  tab
}

// The swing's own time never runs faster than the clock.
pub fn play_until(tab: BrowserTab, tenth: Int) {
  while tenth_on(tab) < tenth {
    expect tab.is_visible("Bring her down")
    wait(100ms * max(tenth - tenth_on(tab) - 1, 1))
  }

  expect tenth_on(tab) == tenth
}

pub fn wait_for(tab: BrowserTab, button: Str) {
  for _ in 0..60 {
    if tab.is_visible(button) { return }
    wait(500ms)
  }

  panic("the button never came")
}

pub fn wait_until_she_sits(tab: BrowserTab) { expect becomes_true(8s, () => is_sitting(tab)) }

pub fn point_to(tab: BrowserTab, place: Vector) { tab.point_at(css("#scene"), place.x, place.y) }

pub fn drag_between(tab: BrowserTab, from: Vector, to: Vector) {
  point_to(tab, from)
  tab.pointer_down()
  point_to(tab, to)
  tab.pointer_up()
}

// Plays as the chalk says, until its box for the moon is this tall and she's heading off to the
// left.
pub fn follow_the_chalk(tab: BrowserTab, box_height: F64 = 0.0) {
  while tab.count(css(".zone")) == 0 or number_of(tab, ".zone", "height") < box_height {
    expect tab.is_visible("Bring her down")
    if tab.count(css(".best-spot")) == 1 {
      tab.type("Shuffle Grandpa", "{place_of(tab, ".best-spot").x.to_int_clamped() / 8 * 8}")
    }

    wait(1s)
  }

  while child(tab).x < 0.0 { wait(200ms) }
  while child(tab).x > 0.0 { wait(200ms) }
}

// Keys a piece from where it begins to a place that's in hands from the swing's star. An arrow
// moves it five hands, or one with Shift.
pub fn key_to(tab: BrowserTab, piece: Piece, hands: Vector) {
  way = hands - Sky {}.place(piece) / 10.0
  for (distance, back, forth) in [(way.x, "left", "right"), (way.y, "up", "down")] {
    (key, steps) = (if distance < 0.0 { back } else { forth }, distance.abs().to_int_clamped())
    for _ in 0..steps / 5 { tab.press_in(piece.label, key) }
    for _ in 0..steps % 5 { tab.press_in(piece.label, "shift+{key}") }
  }
}

// Stops time at this moment, once she has got that far. The slider has to move for that, so it goes
// by way of the tenth before.
pub fn stop_at(tab: BrowserTab, tenth: Int) {
  play_until(tab, max(tenth, tenth_on(tab)))
  tab.type("Go back", "{tenth - 1}")
  tab.type("Go back", "{tenth}")
}

// Stops time at this moment, and puts the outlines of the moon and the green star at these places.
// They're in hands from the swing's star.
pub fn plan_at(tab: BrowserTab, tenth: Int, moon: Vector, star: Vector? = none) {
  stop_at(tab, tenth)
  key_to(tab, :moon, moon)
  if star is some(place) { key_to(tab, :green_star, place) }
}

// Plays on until this is said, and expects that within a tenth of this moment.
pub fn expect_to_hear(tab: BrowserTab, words: Str, tenth: Int) {
  while said(tab) != words {
    expect tenth_on(tab) <= tenth and tab.is_visible("Bring her down")
    wait(100ms)
  }

  expect (tenth_on(tab) - tenth).abs() <= 1
}

// The moon is planned at 59 seconds, since the keys would take a moment while time runs.
pub fn set_up_the_win(tab: BrowserTab) {
  plan_at(tab, 590, Vector(0.0, 62.0))
  tab.click("Carry on from here")
}

// A new page on which she sat down on the moon within the last tenth of a second.
pub fn win() -> BrowserTab {
  tab = begin()
  set_up_the_win(tab)
  wait_until_she_sits(tab)
  tab
}
