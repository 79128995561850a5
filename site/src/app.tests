import test_tabs { wait }
import ./looking { child, drawn_rope_length, open_page }
import ./rules/vector { Vector }

with test_tabs

test "she waits for a push, swings on a rope of one length, and comes down when she's called" {
  tab = open_page()
  wait(2s)
  expect child(tab) == Vector(0.0, 780.0)
  tab.click("Push, Grandpa!")
  wait(1300ms)

  // One push is worth a height of 42, and a quarter of a swing takes 1.3 seconds.
  expect child(tab).y.is_near(738.0, 1.0) and child(tab).x > 0.0
  tab.click("Bring her down")
  for _ in 0..21 {
    expect drawn_rope_length(tab).is_near(780.0, 1.0)
    wait(200ms)
  }

  expect child(tab) == Vector(0.0, 780.0) and tab.is_visible("Again!")
}
