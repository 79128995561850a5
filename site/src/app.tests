import test_tabs { becomes_true, css, wait }
import ./helpers {
  begin, child, drawn_rope_length, follow_the_chalk, gold_stars, is_sitting, key_to, middle_of_box,
  open_page, place_of, points_of, said, shows_whole_paper, wait_until_she_sits,
}
import ./rules/vector { Vector }

with test_tabs

test "she waits for a push, swings on a rope of one length, and comes down when she's called" {
  tab = open_page()
  wait(2s)
  expect child(tab) == Vector(0.0, 780.0)
  tab.click("Push, Grandpa!")
  wait(1300ms)

  // One push is worth a height of 42, and a quarter of a swing takes 1.3 seconds.
  expect child(tab).y.is_near(738.0, 1.0) and child(tab).x > 0.0
  tab.click("Bring her down")
  for _ in 0..21 {
    expect drawn_rope_length(tab).is_near(780.0, 1.0)
    wait(200ms)
  }

  expect child(tab) == Vector(0.0, 780.0) and tab.is_visible("Again!")
}

test "the sliders and the keys let out rope and shuffle Grandpa" {
  tab = open_page()
  expect tab.count(css("#scene .ladder")) == 1
  tab.type("Let out rope", "860")
  tab.type("Shuffle Grandpa", "-400")
  wait(2s)
  expect child(tab) == Vector(0.0, 860.0) and tab.texts(css("#rope-out")) == ["86 hands"]
  expect place_of(tab, "#scene .grandpa") == Vector(-400.0, 761.3)
  expect tab.count(css("#scene .ladder")) == 0

  for key in ["s", "w", "w", "w", "s", "d", "d", "a"] { tab.press(key) }
  wait(1s)
  expect child(tab) == Vector(0.0, 820.0) and place_of(tab, "#scene .grandpa").x == -360.0
}

test "a Grandpa who was sent up the hill comes back for the first push" {
  tab = open_page()
  tab.type("Shuffle Grandpa", "680")
  wait(4s)
  tab.click("Push, Grandpa!")
  wait(4s)
  expect child(tab).x < -100.0
}

test "a double click starts one go, and calling her down twice doesn't delay her" {
  tab = open_page()
  tab.double_click("Push, Grandpa!")
  wait(1s)
  tab.click("Bring her down")
  wait(3s)
  tab.click("Coming down…")
  expect tab.is_disabled("Let out rope") and tab.is_disabled("Shuffle Grandpa")
  wait(1200ms)
  expect tab.is_visible("Again!")
}

test "her path stays on the paper until she goes again" {
  tab = open_page()
  tab.click("Push, Grandpa!")
  wait(3s)

  // The first push takes her 252 to the right, and the pink pen is held a little up the rope.
  expect (points_of(tab, "#scene .trail.pink").map(point => point.x).max() else 0.0).is_near(
    236.0,
    3.0,
  )
  purple = points_of(tab, "#scene .trail.purple")
  expect purple[purple.size - 1].distance_to(child(tab)) < 13.0

  tab.click("Bring her down")
  wait(5s)
  expect tab.count(css("#scene .trail")) == 3 and tab.count(css("#scene .trail.dotted")) == 1
  tab.click("Again!")
  wait(1s)
  expect tab.count(css("#scene .trail")) == 1
}

test "doing as the hints say sits her on top of the moon, waving" {
  set_time_limit(120s)
  tab = open_page()
  tab.click("Push, Grandpa!")
  follow_the_chalk(tab)
  expect tab.has_text(css(".advice"), "She’s fast enough!")
  key_to(tab, :moon, middle_of_box(tab))
  for _ in 0..70 {
    expect drawn_rope_length(tab).is_near(780.0, 1.0)
    wait(100ms)
  }

  expect child(tab) == place_of(tab, "#scene .moon") - Vector(0.0, 32.0)
  expect is_sitting(tab)
  expect not shows_whole_paper(tab)
  tab.click("Bring her down")
  wait(8s)
  expect shows_whole_paper(tab)
  expect child(tab) == Vector(0.0, 780.0) and place_of(tab, "#scene .grandpa").x == -56.0
  expect tab.texts(css("#subtitle")) == ["Pip: Once more, Grandpa?"]
  tab.reload()
  expect gold_stars(tab) == ["Sit on the moon"]
  wait(1s)
  expect tab.attribute(css(".keepsake"), "aria-label") == some("Over the moon!")
  expect place_of(tab, ".keepsake .child.waving")
    == place_of(tab, ".keepsake .moon") - Vector(0.0, 32.0)
}

test "README.md's example gets her onto the moon" {
  set_time_limit(120s)
  tab = begin()
  wait(1m)
  tab.type("Go back", "590")
  tab.focus("Go back")
  for _ in 0..5 {
    if not tab.is_focused("The moon") { tab.press("shift+tab") }
  }

  for (key, presses) in [("left", 8), ("down", 12), ("shift+down", 3)] {
    for _ in 0..presses { tab.press(key) }
  }

  expect place_of(tab, ".takes-hold") == points_of(tab, ".forecast").last()
  tab.click("Carry on from here")
  expect becomes_true(5s, () => said(tab) == "Grandpa: There she goes!") and not is_sitting(tab)
  wait_until_she_sits(tab)
  expect tab.texts(css(".sum dd")) == ["8", "+ 46", "+ 0", "− 27", "27"]
  expect gold_stars(tab) == ["Sit on the moon"]
}

test "the hints can be turned off" {
  tab = open_page()
  expect tab.count(css(".hints")) == 1 and tab.has_text(css(".advice"), "Ask Grandpa")
  tab.click("Hints")
  expect tab.count(css(".hints")) == 0 and not tab.has_text(css(".advice"), "Ask Grandpa")
}

test "a go plays through with the music box on" {
  tab = open_page()
  expect not tab.is_checked("Music box")

  // A touch moves the test to Chromium, which has sound.
  tab.tap("Music box")
  tab.click("Push, Grandpa!")
  wait(1s)
  tab.click("Bring her down")
  wait(5s)
  expect tab.is_checked("Music box") and tab.is_visible("Again!")
}

test "the picture, its slider and the big button fit the first screen, on a laptop or a phone" {
  tab = open_page()
  for (width, height) in [
    (1366, 768), (1366, 660), (1920, 960), (390, 750), (844, 390), (667, 375),
  ] {
    tab.resize(width, height)
    expect not tab.overflows_horizontally(css("html"))
    for part in ["#scene", ".go", ".go-back", ".advice"] {
      box = tab.bounding_box(css(part))
      expect box.y + box.height <= F64(height)
    }
  }
}

test "random clicking and typing breaks nothing" {
  set_time_limit(120s)
  open_page().run_random_steps(60)
}
