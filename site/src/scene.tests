// The close-up, as the page shows it.
import test_tabs { BrowserTab, css, wait }
import ./helpers {
  begin, child, gold_stars, is_sitting, open_page, plan_at, shows_whole_paper, tenth_on, view_of,
  wait_until_she_sits, win,
}
import ./rules/vector { Vector }

with test_tabs

// The corners of a box that holds all of her, turned as she's drawn.
fn her_corners(tab: BrowserTab) -> List<Vector> {
  transform = tab.attribute(css("#scene .child"), "transform") else panic("it has no transform")
  degrees = (transform.cut_last('(').1 else "").replace(")", "").to_float() else panic("no angle")
  right = Vector.at_angle(degrees.to_radians())
  [(-46.0, -66.0), (42.0, -66.0), (-22.0, 24.0), (42.0, 24.0)].map(
    ((x, y)) => child(tab) + right * x + right.turned() * y
  )
}

fn is_all_in_view(tab: BrowserTab) -> Bool {
  her_corners(tab).all(corner => view_of(tab).distance_to(corner) == 0.0)
}

// The view has all but finished moving in, since the whole paper is 1840 wide.
fn is_double_size(tab: BrowserTab) -> Bool { (view_of(tab).most - view_of(tab).least).x < 900.0 }

test "she stays in the picture through three wide turns over the moon" {
  set_time_limit(180s)
  tab = begin()
  plan_at(tab, 860, Vector(-18.0, 36.0))
  tab.click("Carry on from here")
  var close_frames = 0
  while not is_sitting(tab) {
    wait(100ms)
    expect is_all_in_view(tab) and tab.is_visible("Bring her down")
    if is_double_size(tab) { close_frames += 1 }
  }

  expect close_frames > 30 and gold_stars(tab).has("Three times over, then sit!")
}

test "on a moon near the top of the paper, the view is close and has all of her in it" {
  set_time_limit(180s)
  tab = open_page()
  tab.type("Let out rope", "560")
  wait(5s)
  tab.click("Push, Grandpa!")
  plan_at(tab, 760, Vector(-43.0, 3.0))
  tab.click("Carry on from here")
  wait_until_she_sits(tab)
  wait(2s)
  expect is_double_size(tab) and is_all_in_view(tab)
}

test "the close-up keeps still while a piece is held, and has her back once it's let go" {
  set_time_limit(180s)
  tab = begin()
  plan_at(tab, 860, Vector(-18.0, 36.0))
  tab.click("Carry on from here")
  while tenth_on(tab) < 905 { wait(100ms) }
  held = view_of(tab)
  expect held.most.x - held.least.x < 1800.0
  for _ in 0..2 {
    tab.press_in("The pink star", "shift+left")
    wait(200ms)
    expect view_of(tab) == held
  }

  wait(500ms)
  expect view_of(tab) != held and is_all_in_view(tab)
}

test "asking for less motion in the middle of a close-up doesn't leave her out of it" {
  set_time_limit(180s)
  tab = win()
  expect is_double_size(tab)
  tab.set_reduced_motion(true)
  wait(200ms)
  expect shows_whole_paper(tab)
}
