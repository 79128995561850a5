// Her turns over the moon, and whether she takes hold of it, as the page shows them.
import test_tabs { BrowserTab, becomes_true, css, wait }
import ./helpers {
  begin, child, expect_note, expect_to_hear, gold_stars, is_sitting, place_of, plan_at, play_until,
  said, stop_at, tenth_on, titles, wait_for,
}
import ./rules/vector { Vector }

with test_tabs

// She stops swinging after this tenth, and sits three quarters of a second later.
fn expect_twice_over(tab: BrowserTab, tenth: Int) {
  expect tab.count(css(".takes-hold")) == 1
  tab.click("Carry on from here")
  expect becomes_true(10s, () => is_sitting(tab))
  expect tenth_on(tab) == tenth and said(tab) == "Pip: Round and round! Did you see me?"
  expect gold_stars(tab)[..2] == ["Sit on the moon", "Twice over, then sit"]
  expect not gold_stars(tab).has("Three times over, then sit!")
  tab.click("Bring her down")
  wait_for(tab, "Again!")
  expect titles(tab) == ["Twice over the moon!"]
}

test "over and back cancel, and after two more turns she takes hold" {
  set_time_limit(180s)
  tab = begin()
  plan_at(tab, 790, Vector(13.0, 38.0), star: Vector(18.0, 32.5))
  tab.click("Carry on from here")

  // The dotted line only looks five seconds ahead.
  play_until(tab, 830)
  tab.type("Go back", "820")
  expect_twice_over(tab, 855)
}

test "if she hasn't been over the moon, she bounces off it" {
  set_time_limit(180s)
  tab = begin()
  plan_at(tab, 490, Vector(-13.0, 53.0), star: Vector(5.0, 59.5))
  expect tab.count(css(".forecast")) == 1 and tab.count(css(".takes-hold")) == 0
  tab.click("Carry on from here")
  while tab.is_visible("Bring her down") {
    // The bounce does send her over it, at 50.1, but she never meets it again.
    expect not is_sitting(tab) and (tenth_on(tab) >= 501 or said(tab) != "Grandpa: There she goes!")
    wait(200ms)
  }

  expect said(tab) == "Grandpa: I can’t reach you. Down you come."
  expect 710 <= tenth_on(tab) <= 711 and not gold_stars(tab).has("Sit on the moon")
}

test "a turn counts though the rope is only on a star as she makes it" {
  set_time_limit(180s)
  tab = begin()
  plan_at(tab, 590, Vector(0.0, 58.0), star: Vector(4.0, 51.5))
  expect_twice_over(tab, 634)
  expect tab.texts(css(".fridge small")) == ["57 hands high, 24 pushes"]
}

test "with a turn and energy to spare, she bounces off if the rope won't reach the moon's top" {
  set_time_limit(180s)
  tab = begin()
  plan_at(tab, 700, Vector(0.0, 45.0), star: Vector(-6.0, 50.5))
  expect tab.count(css(".forecast")) == 1 and tab.count(css(".takes-hold")) == 0
  tab.click("Carry on from here")
  expect_to_hear(tab, "Grandpa: There she goes!", 732)

  // The moon's top is 44 hands high. She's about to meet it, and then has bumped it.
  stop_at(tab, 743)
  expect child(tab).distance_to(place_of(tab, "#scene .moon")) < 50.0
  expect_note(tab, 27, 77)
  tab.click("Never mind")
  stop_at(tab, 744)
  expect_note(tab, 27, 51)
  tab.click("Never mind")

  expect_to_hear(tab, "Grandpa: I can’t reach you. Down you come.", 870)
  wait_for(tab, "Again!")
  expect titles(tab) == ["Up with the stars"] and not gold_stars(tab).has("Sit on the moon")
  expect tab.texts(css(".fridge small")) == ["68 hands high, 27 pushes"]
}
