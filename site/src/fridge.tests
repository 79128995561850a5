import test_tabs { BrowserTab, css, wait }
import ./helpers { begin, open_page, place_of, play_until, points_of, titles, wait_for }

with test_tabs

fn have_a_go(tab: BrowserTab, time: Duration) {
  tab.click(css(".go"))
  wait(time)
  tab.click("Bring her down")
  wait(5s)
}

test "each go is pinned up once, newest first, and is still there after a reload" {
  tab = open_page()
  expect tab.has_text(css(".fridge"), "Nothing yet.")

  // Being lifted before the go begins doesn't count toward its height.
  tab.type("Let out rope", "700")
  wait(1s)
  tab.type("Let out rope", "780")
  wait(2s)
  have_a_go(tab, 2s)
  expect points_of(tab, ".fridge .trail.pink") == points_of(tab, "#scene .trail.pink")
  expect place_of(tab, ".fridge .child").y.is_near(738.0, 0.5)

  // She begins 8 hands up. The first push is worth 4.2, and the second 3.5.
  have_a_go(tab, 5s)
  tab.reload()
  wait(1s)
  expect tab.texts(css(".fridge small")) == ["16 hands high, 2 pushes", "12 hands high, 1 push"]
  expect not tab.has_text(css(".fridge"), "Nothing yet.")
}

test "a go that's cut short by a reload is on the fridge afterward" {
  tab = open_page()
  tab.click("Push, Grandpa!")
  wait(6s)
  tab.click("Bring her down")
  wait(3s)
  tab.reload()
  wait(1s)
  expect tab.texts(css(".fridge small")) == ["16 hands high, 3 pushes"]
}

test "whenever and however the page is left, each go is kept once, up to its last second or so" {
  set_time_limit(240s)
  var tab = open_page()
  earlier_goes = each(0, 1)
  for _ in 0..earlier_goes { have_a_go(tab, 300ms) }
  tab.click(css(".go"))
  wait(each(200ms, 5s))
  if each(none, some(200ms), some(5s)) is some(time_coming_down) {
    tab.click("Bring her down")
    wait(time_coming_down)
  }

  strokes = tab.count(css("#scene .trail"))
  wait(1100ms)

  // The one that's still being drawn isn't on the fridge yet.
  expect tab.count(css(".keepsake")) == earlier_goes + if tab.is_visible("Again!") { 1 } else { 0 }
  if each(true, false) {
    tab.reload()
  } else {
    tab.close()
    tab = open_page()
  }

  wait(3s)
  expect tab.count(css(".keepsake")) == earlier_goes + 1
  expect tab.count(css(".fridge li:first-child .trail")) >= strokes > 0
}

test "two tabs that are played at once each keep their own drawing" {
  (one, other) = (open_page(), open_page())
  one.click("Push, Grandpa!")
  other.click("Push, Grandpa!")
  wait(2s)
  one.click("Bring her down")
  wait(3s)
  other.click("Bring her down")
  wait(5s)
  for tab in [one, other] {
    expect tab.texts(css(".fridge small")) == ["16 hands high, 2 pushes", "12 hands high, 1 push"]
  }
}

test "a drawing can be saved as a file, taken down and put back" {
  tab = open_page()
  have_a_go(tab, 2s)
  line = tab.attribute(css("#scene .trail.pink"), "d") else panic("there's no line")
  tab.click(css(".fridge li button"))
  tab.click("Save the picture")
  [file] = tab.downloads() else panic("there should be one file")
  expect file.text().contains(`xmlns="http://www.w3.org/2000/svg"`) and file.text().contains(line)

  tab.click("Take it down")
  expect tab.count(css(".keepsake")) == 0
  tab.click("Put it back")
  expect tab.attribute(css(".keepsake"), "aria-label") == some("A little swing")
}

test "a full fridge keeps its older drawings behind a button" {
  set_time_limit(120s)
  tab = open_page()
  for _ in 0..9 { have_a_go(tab, 300ms) }
  expect tab.count(css(".keepsake")) == 8
  tab.click("Show older drawings")
  expect tab.count(css(".keepsake")) == 9 and not tab.is_visible("Show older drawings")
}

test "a drawing's title changes at 25 hands high, and at 55" {
  set_time_limit(240s)
  (tenth, title, caption) = each(
    (140, "A little swing", "24 hands high, 6 pushes"),
    (147, "Over the rooftops", "25 hands high, 6 pushes"),
    (780, "Over the rooftops", "54 hands high, 28 pushes"),
    (800, "Up with the stars", "55 hands high, 29 pushes"),
  )
  tab = begin()
  play_until(tab, tenth)
  tab.click("Bring her down")
  wait_for(tab, "Again!")
  expect titles(tab) == [title] and tab.texts(css(".fridge small")) == [caption]
}
