// Stopping time, planning and carrying on, as the page shows them.
import test_tabs { css, wait }
import ./helpers {
  begin, child, drag_between, expect_note, gold_stars, key_to, line_in, place_of, play_until,
  point_to, points_of, shows_whole_paper, tenth_on, titles, wait_for, wait_until_she_sits,
}
import ./rules/meddling
import ./rules/vector { Vector }

with test_tabs

test "Z stops time five seconds back, and Never mind returns to the present" {
  set_time_limit(120s)
  tab = begin()
  play_until(tab, 100)
  (then, line_then) = (child(tab), line_in(tab, "#scene"))
  play_until(tab, 200)
  (now, line_now) = (child(tab), line_in(tab, "#scene"))
  expect_note(tab, 8, 30)

  tab.press("z")
  tab.press("z")
  for pause in [0s, 1m] {
    wait(pause)
    expect tab.texts(css(".time")) == ["10.0 s"] and tab.is_visible("Carry on from here")
    expect_note(tab, 4, 21)
    expect child(tab) == then and line_in(tab, "#scene") == line_then
    expect points_of(tab, "#scene .rope").last() == then
    expect line_in(tab, ".faint") == line_now
  }

  tab.click("Never mind")
  expect tenth_on(tab) == 200 and child(tab) == now and line_in(tab, "#scene") == line_now
  expect_note(tab, 8, 30)
  expect tab.count(css(".faint")) == 0 and not tab.is_visible("Never mind")
  wait(1s)
  expect tenth_on(tab) == 210
}

test "a tab that's stopped and returned goes on just like one that wasn't, speech and all" {
  set_time_limit(120s)
  is_floating = each(false, true)
  seen = [false, true].map(stops => {
    tab = begin()
    play_until(tab, 5)
    tab.type("Shuffle Grandpa", "-680")
    if is_floating { tab.click("Bring her down") }
    wait(300ms)
    if stops {
      tab.press("z")
      expect tenth_on(tab) == 0 and tab.value("Shuffle Grandpa") == "-56"
      expect tab.count(css(".bubble")) == 0 and not tab.has_text(css("#subtitle"), "Grandpa")
      wait(10s)
      tab.press("escape")
    }

    var frames = List<(Text, Vector, Text?)>()
    for _ in 0..10 {
      frames.push(
        (
          tab.texts(css("#subtitle")).join(""),
          place_of(tab, "#scene .grandpa"),
          tab.attribute(css("#scene .rope"), "d"),
        )
      )
      wait(300ms)
    }

    tab.close()
    frames
  })

  expect seen[0] == seen[1] and seen[0][0].0.starts_with("Grandpa")
}

test "the slider's arrows step a tenth, and a mouse or a finger slides it" {
  set_time_limit(120s)
  tab = begin()
  wait(3s)
  last = tenth_on(tab)
  expect tab.attribute("Go back", "max") == some("{last}")
  for key in ["left", "left", "left", "right"] { tab.press_in("Go back", key) }
  wait(1s)
  expect tenth_on(tab) == last - 2
  tab.press_in("Go back", "escape")

  box = tab.bounding_box("Go back")
  (end, middle, y) = (box.width - 10.0, box.width / 2.0, box.height / 2.0)
  if each(true, false) {
    tab.point_at("Go back", end, y)
    tab.pointer_down()
    wait(1s)
    tab.point_at("Go back", middle, y)
    tab.pointer_up()
  } else {
    tab.finger_down("Go back", end, y)
    wait(1s)
    tab.finger_move("Go back", middle, y)
    tab.finger_up()
  }

  expect (tenth_on(tab) * 2 - last).abs() <= 1 and tab.is_visible("Never mind")
}

test "on carrying on, he walks to where he'd been sent, and she gives up when the first try did" {
  set_time_limit(120s)
  tab = begin()
  play_until(tab, 2)
  tab.type("Shuffle Grandpa", "-680")
  wait_for(tab, "Coming down…")
  gave_up = tenth_on(tab)
  expect 175 <= gave_up <= 185

  tab.type("Go back", "20")
  expect -600.0 < place_of(tab, "#scene .grandpa").x < -400.0
  expect tab.value("Shuffle Grandpa") == "-680"
  tab.click("Carry on from here")
  wait(2s)
  expect place_of(tab, "#scene .grandpa").x == -680.0
  wait_for(tab, "Again!")
  expect tenth_on(tab) == gave_up and tab.count(css(".keepsake")) == 1
}

test "the slider marks a catch and a slack rope, and later moves aren't replayed" {
  set_time_limit(120s)
  tab = begin()
  play_until(tab, 600)
  key_to(tab, :moon, Vector(0.0, 49.0))
  play_until(tab, 640)
  tab.type("Go back", "590")
  for happening in ["caught", "slack"] {
    place = tab.attribute(css(".mark:nth-child(1 of .{happening})"), "x") else ""
    expect 94.0 < (place.replace("%", "").to_float() else 0.0) < 99.0
  }

  tab.click("Carry on from here")
  play_until(tab, 640)
  expect tab.count(css(".mark")) == 0 and place_of(tab, "#scene .moon") == Vector(400.0, -10.0)
}

test "a reload while time is stopped keeps the whole drawing once, and nothing to go back to" {
  set_time_limit(120s)
  tab = begin()
  play_until(tab, 200)
  whole = line_in(tab, "#scene")
  tab.type("Go back", "50")
  wait(each(0s, 3s))
  tab.reload()
  wait(1s)
  expect tab.count(css(".keepsake")) == 1 and line_in(tab, ".keepsake") == whole
  expect tab.texts(css(".fridge small"))[0].ends_with(" 8 pushes")
  tab.press("z")
  expect tab.is_disabled("Go back") and tab.is_visible("Push, Grandpa!")
}

test "a reload just after carrying on keeps nothing that was rubbed out" {
  tab = begin()
  play_until(tab, 100)
  tab.type("Go back", "20")
  kept = line_in(tab, "#scene")
  tab.click("Carry on from here")
  tab.reload()
  wait(1s)
  expect tab.texts(css(".fridge small")) == ["12 hands high, 1 push"]
  expect line_in(tab, ".keepsake") == kept
}

test "going back restores that moment's ink, and Again! begins a new slider" {
  set_time_limit(300s)
  tab = begin()
  wait(185s)
  expect tab.is_visible("Again!")
  tab.type("Go back", "1700")
  expect tab.is_visible("60 small pushes")
  tab.click("Carry on from here")
  wait(9800ms)
  expect tab.is_visible("Bring her down")
  wait(400ms)
  expect tab.has_text(css("#subtitle"), "The pens are dry.")
  wait(5s)
  [second, first] = tab.texts(css(".fridge small")) else panic("there should be two drawings")
  expect first == second and first.ends_with(" 63 pushes")
  expect line_in(tab, "li:first-child .keepsake") == line_in(tab, "li:last-child .keepsake")

  tab.click("Again!")
  expect tab.attribute("Go back", "max") == some("0")
}

test "a drag moves only the moon's outline, and the moon follows when time runs" {
  set_time_limit(180s)
  tab = begin()
  point_to(tab, Vector(400.0, -10.0))
  wait(20s)
  tab.type("Go back", "100")
  her = child(tab)

  // It's pulled from the moon, pulled from the moon again, and then picked up by its outline.
  drag_between(tab, Vector(400.0, -10.0), Vector(600.0, 200.0))
  drag_between(tab, Vector(400.0, -10.0), Vector(200.0, 200.0))
  drag_between(tab, Vector(200.0, 200.0), Vector(-400.0, 500.0))
  wait(1s)
  expect place_of(tab, ".for-moon").distance_to(Vector(-400.0, 500.0)) < 4.0
  expect place_of(tab, "#scene .moon") == Vector(400.0, -10.0) and child(tab) == her
  expect tab.texts(css(".sum dd"))[2] == "+ 0"

  tab.click("Carry on from here")
  expect tab.count(css(".outline")) == 0 and tab.count(css(".faint")) == 0
  wait(400ms)
  expect tab.count(css(".mark.caught")) == 1
  wait(3s)
  expect place_of(tab, "#scene .moon").distance_to(Vector(-400.0, 500.0)) < 4.0
  expect tab.texts(css(".sum dd"))[2] is "+ 39" | "+ 40" | "+ 41"
}

test "keys and sliders only plan, and another moment or Never mind drops the plans" {
  tab = begin()
  play_until(tab, 30)
  tab.type("Go back", "20")
  (her, sum) = (child(tab), tab.texts(css(".sum dd")))
  tab.type("Let out rope", "700")
  tab.press("w")
  tab.press("a")
  tab.press_in("Grandpa", "left")
  tab.press_in("The pink star", "down")
  wait(200ms)
  expect child(tab) == her and tab.texts(css(".sum dd")) == sum
  expect tab.texts(css("#rope-out")) == ["78 → 68 hands"] and tab.count(css(".outline")) == 2
  expect place_of(tab, ".for-grandpa").x == -146.0 and place_of(tab, "#scene .grandpa").x == -56.0
  expect place_of(tab, ".for-pink_star").y == 30.0 and place_of(tab, "#scene .pink_star").y == -20.0

  if each(true, false) {
    tab.click("Never mind")
  } else {
    tab.type("Go back", "30")
    expect tab.count(css(".outline")) == 0
    tab.click("Carry on from here")
  }

  wait(1s)
  expect tenth_on(tab) == 40 and tab.texts(css("#rope-out")) == ["78 hands"]
  expect place_of(tab, "#scene .grandpa").x == -56.0
    and place_of(tab, "#scene .pink_star").y == -20.0
}

test "an outline that's still held when its plan is dropped doesn't drag the real moon" {
  set_time_limit(120s)
  tab = begin()
  wait(1s)
  tab.press("z")
  point_to(tab, Vector(400.0, -10.0))
  tab.pointer_down()
  point_to(tab, Vector(600.0, 200.0))
  expect tab.count(css(".for-moon")) == 1
  tab.press("escape")
  point_to(tab, Vector(610.0, 200.0))
  wait(1s)
  expect place_of(tab, "#scene .moon") == Vector(400.0, -10.0)
}

test "the dotted line follows the plans, and she then follows it" {
  tab = begin()
  play_until(tab, 100)
  tab.press("z")
  unplanned = points_of(tab, ".forecast")
  tab.type("Let out rope", "700")
  tab.type("Shuffle Grandpa", "-200")
  key_to(tab, :moon, Vector(0.0, 40.0))
  dotted = points_of(tab, ".forecast")
  expect dotted != unplanned and dotted.size == 5 * 240 and tab.count(css(".takes-hold")) == 0

  tab.click("Hints")
  expect tab.count(css(".forecast")) == 0 and tab.count(css(".outline")) == 2
  tab.click("Carry on from here")
  for tenth in 1..=50 {
    wait(100ms)
    expect child(tab) == dotted[tenth * 24 - 1]
  }
}

test "a miss is rubbed out and tried again, and a try after she's home is a new drawing" {
  set_time_limit(300s)
  tab = begin()
  play_until(tab, 600)
  key_to(tab, :moon, Vector(0.0, 38.0))
  play_until(tab, 690)
  expect tab.count(css(".mark.caught")) > 0

  tab.type("Go back", "590")
  expect place_of(tab, "#scene .moon") == Vector(400.0, -10.0)
  expect_note(tab, 22, 49)
  key_to(tab, :moon, Vector(0.0, 62.0))
  dotted = points_of(tab, ".forecast")
  var passes = 0
  for i in 1..dotted.size {
    if dotted[i].y < 620.0 and (dotted[i].x < 0.0) != (dotted[i - 1].x < 0.0) { passes += 1 }
  }

  expect passes == 1 and dotted.last() == place_of(tab, ".takes-hold")
  expect gold_stars(tab).is_empty()

  tab.click("Carry on from here")
  wait_until_she_sits(tab)

  // She sits three quarters of a second after she stops swinging.
  expect 617 <= tenth_on(tab) <= 619 and gold_stars(tab) == ["Sit on the moon"]
  tab.click("Bring her down")
  wait_for(tab, "Again!")
  (first, caption) = (line_in(tab, ".keepsake"), tab.texts(css(".fridge small"))[0])
  expect titles(tab) == ["Over the moon!"] and caption.ends_with(" 23 pushes")

  var straight = history.the_win()
  straight.let_go()
  while straight.now.go.phase != :home { _ = straight.tick(meddling.moon_at(Vector(0.0, 62.0))) }
  expect first == straight.now.line.strokes().map(stroke => felt.line(stroke.points))

  tab.type("Go back", "300")
  tab.click("Carry on from here")
  tab.click("Bring her down")
  wait_for(tab, "Again!")
  expect titles(tab) == ["Over the rooftops", "Over the moon!"]
  expect line_in(tab, "li:last-child .keepsake") == first
  expect tab.texts(css(".fridge small"))[1] == caption and gold_stars(tab) == ["Sit on the moon"]
}

test "a drawing in which she has sat on the moon is kept, though she hadn't come home" {
  set_time_limit(180s)
  tab = begin()
  play_until(tab, 590)
  key_to(tab, :moon, Vector(0.0, 62.0))
  wait_until_she_sits(tab)
  if each(false, true) {
    tab.click("Bring her down")
    wait(500ms)
  }

  (line, view_box) = (line_in(tab, "#scene"), tab.attribute(css("#scene"), "viewBox"))
  tab.press("z")
  expect shows_whole_paper(tab)
  tab.press("escape")
  expect titles(tab).is_empty() and tab.attribute(css("#scene"), "viewBox") == view_box

  tab.type("Go back", "10")
  tab.click("Carry on from here")
  expect titles(tab) == ["Over the moon!"] and line_in(tab, ".keepsake") == line
  tab.click("Bring her down")
  wait_for(tab, "Again!")
  expect titles(tab) == ["A little swing", "Over the moon!"]
}
