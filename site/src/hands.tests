import test_tabs { css, wait }
import ./helpers { child, drag_between, drawn_rope_length, follow_the_chalk, open_page, point_to }

with test_tabs

const moon_at_first = Vector(400.0, -10.0)

test "the moon follows a drag from its edge without jumping, and stays where it's dropped" {
  tab = open_page()
  drag_between(tab, Vector(420.0, 0.0), Vector(320.0, 410.0))
  point_to(tab, Vector(700.0, 100.0))
  wait(1s)
  expect helpers.place_of(tab, "#scene .moon").distance_to(Vector(300.0, 400.0)) < 4.0
  expect tab.is_visible("Push, Grandpa!")
}

test "a drag on empty sky moves nothing" {
  tab = open_page()
  drag_between(tab, Vector(400.0, 200.0), Vector(300.0, 400.0))
  wait(1s)
  expect helpers.place_of(tab, "#scene .moon") == moon_at_first
}

test "a star that's dragged through the rope hooks it, lifts her and begins the go" {
  tab = open_page()
  drag_between(tab, Vector(-270.0, -25.0), Vector(-100.0, 400.0))
  wait(1s)
  drag_between(tab, Vector(-100.0, 400.0), Vector(400.0, 400.0))
  wait(2s)
  expect child(tab).y < 640.0 and drawn_rope_length(tab).is_near(780.0, 1.0)
  expect tab.is_visible("Bring her down")
}

test "two fingers move two things, and a touch that's canceled lets go" {
  tab = open_page()
  for (finger, from, to) in [
    (1, moon_at_first, Vector(600.0, 200.0)),
    (2, Vector(-56.0, 780.0), Vector(-256.0, 500.0)),
  ] {
    tab.finger_down(css("#scene"), from.x, from.y, finger: finger)
    tab.finger_move(css("#scene"), to.x, to.y, finger: finger)
  }

  expect tab.count(css(".handle.held")) == 2
  tab.cancel_touch()
  wait(2s)
  expect tab.count(css(".handle.held")) == 0
  expect helpers.place_of(tab, "#scene .moon").distance_to(Vector(600.0, 200.0)) < 4.0
  expect helpers.place_of(tab, "#scene .grandpa").x.is_near(-256.0, 4.0)
}

test "a grip doesn't last into the next go" {
  tab = open_page()
  tab.click("Push, Grandpa!")
  point_to(tab, moon_at_first)
  tab.pointer_down()
  tab.press_in("Bring her down", "enter")
  wait(5s)
  tab.press_in("Again!", "enter")
  point_to(tab, Vector(600.0, 300.0))
  wait(1s)
  expect helpers.place_of(tab, "#scene .moon") == moon_at_first
}

test "the arrow keys move a piece, and pressing on past the edge stores nothing up" {
  tab = open_page()
  for key in ["up", "up", "up", "up", "down", "down", "right", "shift+left"] {
    tab.press_in("The moon", key)
  }

  wait(1s)
  expect helpers.place_of(tab, "#scene .moon") == Vector(440.0, 40.0)
}

test "a moon that's keyed straight down from above the swing's star goes round it" {
  tab = open_page()
  for (key, presses) in [("left", 8), ("down", 12)] {
    for _ in 0..presses {
      tab.press_in("The moon", key)
      wait(300ms)
    }
  }

  wait(1s)
  expect helpers.place_of(tab, "#scene .moon") == Vector(0.0, 590.0)
}

test "time runs at half speed while a piece is held" {
  tab = open_page()
  point_to(tab, moon_at_first)
  tab.pointer_down()
  tab.press_in("Push, Grandpa!", "enter")
  wait(2600ms)
  expect child(tab).y.is_near(738.0, 1.0)
  tab.pointer_up()
  wait(1300ms)
  expect child(tab).y.is_near(780.0, 1.0)
}

test "time runs at half speed while the arrows move the moon, and soon picks up again" {
  tab = open_page()
  tab.click("Push, Grandpa!")
  for _ in 0..13 {
    tab.press_in("The moon", "shift+right")
    wait(200ms)
  }

  expect child(tab).y.is_near(738.0, 1.0)
  wait(1500ms)
  expect child(tab).y.is_near(780.0, 1.0)
}

type Means = mouse | finger | arrows

test "by any means, moving a piece slows time, and moving Grandpa doesn't" {
  set_time_limit(120s)
  (label, selector, quarter_swing) = each(
    ("The moon", "#scene .moon", 2600ms),
    ("The pink star", "#scene .pink_star", 2600ms),
    ("Grandpa", "#scene .grandpa", 1300ms),
  )
  means = each(Means.all)
  tab = open_page()
  place = helpers.place_of(tab, selector)
  if means == :finger { tab.finger_down(css("#scene"), place.x, place.y) }
  if means == :mouse {
    point_to(tab, place)
    tab.pointer_down()
  }

  tab.press_in("Push, Grandpa!", "enter")
  for _ in 0..5 {
    if means == :arrows { tab.press_in(label, "shift+left") }
    wait(quarter_swing / 5)
  }

  expect child(tab).y.is_near(738.0, 1.0)
}

test "going again puts the sky and Grandpa back, and keeps the rope" {
  tab = open_page()
  tab.click("Push, Grandpa!")
  for key in ["down", "a", "s"] { tab.press_in("The moon", key) }
  wait(1s)
  expect helpers.place_of(tab, "#scene .moon") == Vector(400.0, 40.0)
  tab.click("Bring her down")
  wait(5s)
  tab.click("Again!")
  wait(1s)
  expect helpers.place_of(tab, "#scene .moon") == moon_at_first
  expect helpers.place_of(tab, "#scene .grandpa").x == -56.0
    and drawn_rope_length(tab).is_near(800.0, 1.0)
}

test "the moon can still be picked up while the camera is moving in" {
  set_time_limit(180s)
  tab = open_page()
  point_to(tab, moon_at_first)
  tab.click("Push, Grandpa!")
  follow_the_chalk(tab)
  drag_between(tab, moon_at_first, Vector(0.0, 600.0))
  expect test_tabs.becomes_true(8s, () => tab.has_text(css("#subtitle"), "There she goes!"))
  wait(200ms)
  point_to(tab, helpers.place_of(tab, "#scene .moon"))
  tab.pointer_down()
  expect tab.attribute(css(".handle.held"), "aria-label") == some("The moon")
}
