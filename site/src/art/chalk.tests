// The hints that are chalked on the sky, as the page shows them.
import test_tabs { BrowserTab, css, wait }
import ../helpers { begin, key_to, number_of, place_of, plan_at, play_until }

with test_tabs

fn says_moon_here(tab: BrowserTab) -> Bool {
  expect tab.count(css(".zone")) == 1
  tab.count(css(".moon-here")) == 1
}

test "the words Moon here are left out while the moon's outline is on them" {
  set_time_limit(300s)
  tab = begin()
  play_until(tab, 1750)
  tab.type("Go back", "1700")
  expect says_moon_here(tab)
  expect place_of(tab, ".moon-here").y < number_of(tab, ".zone", "y")
  key_to(tab, :moon, Vector(0.0, 45.0))
  expect not says_moon_here(tab)

  // The words reach 9 hands to each side, and the outline 4.
  for _ in 0..2 { tab.press_in("The moon", "right") }
  expect not says_moon_here(tab)
  tab.press_in("The moon", "right")
  expect says_moon_here(tab)
  tab.press_in("The moon", "left")
  expect not says_moon_here(tab)
  tab.type("Go back", "1690")
  expect says_moon_here(tab)
}

test "the words Moon here are left out while the moon is on them, but not before or after" {
  set_time_limit(180s)
  tab = begin()
  play_until(tab, 600)
  tab.type("Go back", "590")
  words = place_of(tab, ".moon-here")
  key_to(tab, :moon, Vector(0.0, (words.y / 10.0).floor()))
  expect not says_moon_here(tab)
  tab.click("Carry on from here")
  expect says_moon_here(tab)
  wait(1s)
  expect place_of(tab, "#scene .moon").distance_to(words) < 20.0 and not says_moon_here(tab)

  // Planning to take it away doesn't uncover them.
  tab.type("Go back", "599")
  for _ in 0..3 { tab.press_in("The moon", "down") }
  expect tab.count(css(".for-moon")) == 1 and not says_moon_here(tab)

  tab.type("Go back", "590")
  key_to(tab, :moon, Vector(0.0, 66.0))
  tab.click("Carry on from here")
  wait(1s)
  expect place_of(tab, "#scene .moon") == Vector(0.0, 660.0) and says_moon_here(tab)
}

test "a moon that's in her way too soon gets no dotted box, and the hint says to lift it" {
  tab = begin()
  plan_at(tab, 50, Vector(9.0, 50.0))
  tab.click("Carry on from here")
  wait(1s)
  expect tab.count(css(".zone")) == 0
  expect tab.texts(css(".advice")) == [
    "She hasn’t the speed for the moon yet. Lift it out of the way, and let him push some more.",
  ]
}
