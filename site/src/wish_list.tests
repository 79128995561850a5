// The gold stars that a go earns, as the page shows them.
import test_tabs { css }
import ./helpers {
  begin, expect_to_hear, gold_stars, is_sitting, key_to, plan_at, stop_at, titles, wait_for,
}
import ./rules/vector { Vector }

with test_tabs

test "three wide turns over the moon earn every gold star that needs no spare star" {
  set_time_limit(180s)
  tab = begin()
  plan_at(tab, 860, Vector(-18.0, 36.0))
  tab.click("Carry on from here")
  expect_to_hear(tab, "Pip: Wake up, moon!", 861)
  expect test_tabs.becomes_true(20s, () => is_sitting(tab))
  tab.click("Bring her down")
  wait_for(tab, "Again!")
  expect titles(tab) == ["Round and round the moon!"]
  expect tab.texts(css(".fridge small")) == ["92 hands high, 33 pushes"]
  expect tab.texts(css(".wishes li:not(.granted) span"))
    == ["Loop over a star", "Sit with a star on the rope"]
}

test "a star in the rope's way makes the rope go floppy, and she loops over it" {
  set_time_limit(180s)
  tab = begin()
  stop_at(tab, 590)
  key_to(tab, :pink_star, Vector(0.0, 62.0))
  tab.click("Carry on from here")
  expect_to_hear(tab, "Pip: I caught a star!", 592)
  expect_to_hear(tab, "Pip: Ooh, my tummy!", 624)
  expect_to_hear(tab, "Pip: Wheee!", 641)
  expect gold_stars(tab) == ["Make the rope go floppy", "Loop over a star"]
}
