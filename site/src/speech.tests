import test_tabs { css, wait }
import ./helpers {
  area_of, begin, child, follow_the_chalk, is_sitting, key_to, middle_of_box, open_page, plan_at,
  points_of, said, wait_until_she_sits, win,
}

test "every remark can be written in her letters, and fits a bubble" (event: Event) {
  remark_made = talk.remark_on(event, Ride(800)) else return
  expect lettering.write(remark_made.words).width < 260.0
}

test "all of the chatter in a long go can be written in her letters, and fits a bubble" {
  var trial = ride.Trial()
  for _ in 0..90 {
    trial.run(1)
    expect lettering.write((talk.remark_on(:pushed, trial.ride) else continue).words).width < 260.0
  }
}

test "on the moon they take turns through twelve lines before any repeats, and each fits a bubble" {
  chat = List.filled_by(30, line => talk.remark_on(:chatted(line), Ride(800)) else panic("silence"))
  for line, said in chat {
    expect lettering.write(said.words).width < 260.0
    expect (said.speaker == :grandpa) == (line % 2 == 0)
    expect chat.find_where(other => other.words == said.words) == line % 12
  }
}

test "remarks fade, but she keeps asking to go again" with test_tabs {
  tab = open_page()
  expect tab.texts(css("#subtitle")) == ["Pip: Push me over the moon, Grandpa!"]
  tab.click("Push, Grandpa!")
  wait(1s)
  expect tab.texts(css("#subtitle")) == ["Grandpa: I only have small pushes, mind."]
  wait(2500ms)
  expect tab.count(css(".bubble")) == 0
  tab.click("Bring her down")
  expect tab.texts(css("#subtitle")) == ["Grandpa: Umbrella up, Pip. I’ve got you."]
  wait(20s)
  expect tab.texts(css("#subtitle")) == ["Pip: Again! Again!"] and tab.count(css(".bubble")) == 1
}

test "as they're drawn, her bubbles are clear of the moon, her umbrella and her spiral"
    with test_tabs {
  set_time_limit(300s)
  tab = open_page()
  expect not tab.bounding_box(css(".bubble")).overlaps(tab.bounding_box(css("#scene .moon")))
  tab.click("Push, Grandpa!")
  follow_the_chalk(tab)
  key_to(tab, :moon, middle_of_box(tab))
  var umbrellas = 0, waves = 0
  while not tab.is_visible("Again!") {
    wait(500ms)
    if is_sitting(tab) { waves += 1 }
    if waves == 30 and tab.is_visible("Bring her down") { tab.click("Bring her down") }
    if tab.count(css(".bubble")) == 1 {
      words = tab.bounding_box(css(".bubble"))
      expect not tab.bounding_boxes(css("#scene .moon, .brolly")).any(box => box.overlaps(words))
      umbrellas += tab.count(css(".brolly"))
    }
  }

  // The last stroke is her way down, and the one before it is the end of the spiral.
  inner_turn = tab.bounding_box(css("#scene > g:nth-last-child(2 of g:has(> .trail))"))
  expect umbrellas > 0 and not tab.bounding_box(css(".bubble")).overlaps(inner_turn)
}

test "as they're drawn, no bubble of the chat covers the moon, her spiral or either of them"
    with test_tabs {
  set_time_limit(300s)
  tab = win()
  wait(4100ms)

  // The spiral is the last stroke, and the one before it from where she passed under the moon.
  stroke = "#scene > g:nth-last-child(N of g:has(> .trail)) > .trail"
  coil = points_of(tab, stroke.replace("N", "2")).filter(point => point.x >= 0.0)
    + points_of(tab, stroke.replace("N", "1"))
  expect coil.size > 20

  // The first line is looked at while the view eases out, too.
  for pause in [0s, 300ms, 500ms, 2s, 5s, 5s, 5s, 5s, 5s, 5s] {
    wait(pause)
    words = area_of(tab, ".bubble")
    things = [".moon", ".child", ".grandpa"].map(part => area_of(tab, "#scene {part}"))
    ink = coil.map(point => Area.around(point, Vector(14.0, 14.0)))
    expect (things + ink).all(area => area.overlap(words) == 0.0)

    // His words are under the moon and hers are over it, so that it's plain who's speaking.
    expect if said(tab).starts_with("Pip") { words.most.y < 588.0 } else { words.least.y > 682.0 }
  }
}

test "as they're drawn, no line of the chat is under a star that she sits beside" with test_tabs {
  set_time_limit(300s)
  tab = begin()
  plan_at(tab, 590, Vector(0.0, 62.0), star: Vector(15.0, 52.5))
  tab.click("Carry on from here")
  wait_until_she_sits(tab)
  for line in 0..12 {
    wait(5s)
    expect (said(tab) == "Pip: Our house! And Gran’s slippers!") == (line == 1)
    words = tab.bounding_box(css(".bubble"))

    // These are the swing's own star, its face and its rays, and the four pieces.
    sky = tab.bounding_boxes(css("#scene g:has(> .piece) > *"))
    expect sky.size == 7 and not sky.any(box => box.overlaps(words))
  }
}

// A close-up may leave a bubble no clear place, and its words must be on top even then.
test "a bubble is drawn after the moon and every star" with test_tabs {
  tab = open_page()
  expect tab.count(css("#scene > g:has(> .piece) ~ .bubble")) == 1
}
