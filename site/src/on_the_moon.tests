// Her stay on the moon, as the page shows it.
import test_tabs { BrowserTab, css, wait }
import ./helpers {
  begin, child, expect_note, gold_stars, is_sitting, line_in, place_of, plan_at, play_until,
  points_of, said, set_up_the_win, shows_whole_paper, tenth_on, titles, wait_until_she_sits, win,
}
import ./rules/vector { Vector }

with test_tabs

fn is_yellow(tab: BrowserTab) -> Bool { tab.count(css(".go:not(.quiet)")) == 1 }

fn is_on_the_moon(tab: BrowserTab) -> Bool {
  is_sitting(tab)
    and child(tab) == Vector(0.0, 588.0)
    and place_of(tab, "#scene .moon") == Vector(0.0, 620.0)
}

test "she stays on the moon, and after four seconds the view eases out" {
  set_time_limit(120s)
  tab = win()
  expect gold_stars(tab) == ["Sit on the moon"] and is_yellow(tab)
  wait(2s)
  expect not shows_whole_paper(tab) and said(tab) == "Pip: Hello down there! You’re ever so small!"
  close_up = tab.attribute(css("#scene"), "viewBox")
  wait(1800ms)
  expect tab.attribute(css("#scene"), "viewBox") == close_up
  expect said(tab) == "Pip: Hello down there! You’re ever so small!"
  wait(400ms)
  expect not shows_whole_paper(tab) and tab.attribute(css("#scene"), "viewBox") != close_up
  expect said(tab) == "Grandpa: What can you see from up there?"

  wait(5800ms)
  expect is_on_the_moon(tab)
    and shows_whole_paper(tab)
    and said(tab) == "Pip: Our house! And Gran’s slippers!"
  expect is_yellow(tab) and tab.texts(css(".go")) == ["Bring her down"] and titles(tab).is_empty()
  expect tab.texts(css(".advice"))
    == ["Over the moon, and every bit of it earned. Bring her down when you’re ready."]
}

test "on the moon they take turns to speak, with a new line every five seconds, until she's called" {
  set_time_limit(120s)
  tab = win()
  wait(4100ms)
  var lines = List<Text>()
  for turn in 0..7 {
    words = said(tab)
    expect words.starts_with(if turn % 2 == 0 { "Grandpa: " } else { "Pip: " })
      and not lines.has(words)
    lines.push(words)
    wait(4700ms)
    expect said(tab) == words and is_on_the_moon(tab) and tab.texts(css(".time")) == ["61.8 s"]
    expect_note(tab, 23, 27)
    wait(300ms)
  }

  tab.click("Bring her down")
  expect said(tab) == "Pip: Catch me!"
  wait(4100ms)
  expect tab.is_visible("Again!") and child(tab) == Vector(0.0, 780.0)
  wait(10s)
  expect said(tab) == "Pip: Once more, Grandpa?"
}

test "Never mind returns to the chat where it was, and carrying on leaves it behind" {
  set_time_limit(120s)
  tab = win()
  wait(20s)
  words = said(tab)
  tab.press("z")
  wait(7s)
  expect tenth_on(tab) == 568 and tab.count(css(".bubble")) == 0 and said(tab) == ""

  // The fourth line began at 19 seconds, and the fifth is due at 24.
  tab.click("Never mind")
  expect is_on_the_moon(tab) and shows_whole_paper(tab) and said(tab) == words
  wait(3800ms)
  expect said(tab) == "Pip: No. It’s more like a biscuit."
  wait(400ms)
  expect said(tab) == "Grandpa: Just look at what you drew."
  wait(5800ms)
  expect is_on_the_moon(tab) and titles(tab).is_empty()

  tab.press("z")
  tab.click("Carry on from here")
  expect titles(tab) == ["Over the moon!"] and said(tab) == ""
  expect place_of(tab, "#scene .moon") == Vector(400.0, -10.0)
  expect not is_sitting(tab)

  // If she gets there again, the chat begins afresh.
  set_up_the_win(tab)
  wait_until_she_sits(tab)
  wait(2s)
  expect not shows_whole_paper(tab)
  wait(2100ms)
  expect said(tab) == "Grandpa: What can you see from up there?"
}

test "nothing can be moved while she sits" {
  set_time_limit(120s)
  tab = win()
  wait(10s)
  expect tab.is_disabled("Let out rope") and tab.is_disabled("Shuffle Grandpa")
  expect tab.count(css(".handle")) == 0
  for key in ["w", "a"] { tab.press(key) }
  wait(1s)
  expect tab.texts(css("#rope-out")) == ["78 hands"] and place_of(tab, "#scene .grandpa").x == -56.0
}

// Its line, its portrait and its rope.
fn newest_drawing(tab: BrowserTab) -> (List<Text>, List<Text?>, List<Vector>) {
  newest = "li:first-child .keepsake"
  portrait = [".child.waving", ".grandpa", ".moon"].map(
    part => tab.attribute(css("{newest} {part}"), "transform")
  )
  (line_in(tab, newest), portrait, points_of(tab, "{newest} .rope"))
}

test "a second on the moon and half a minute there make the same drawing" {
  set_time_limit(240s)
  seen = [1s, 30s].map(stay => {
    tab = win()
    wait(stay)
    tab.click("Bring her down")
    expect said(tab) == "Pip: Catch me!" and not is_yellow(tab)
    wait(4100ms)
    expect said(tab) == "Pip: Once more, Grandpa?" and titles(tab)[0] == "Over the moon!"
    expect tab.texts(css(".fridge small"))[0] == "49 hands high, 23 pushes"
    drawn = newest_drawing(tab)
    note = tab.texts(css(".sum dd"))
    tab.close()
    (drawn, note)
  })

  expect seen[0] == seen[1]
}

test "a reload while she sits keeps one drawing and the gold star" {
  set_time_limit(120s)
  tab = win()
  wait(20s)
  tab.reload()
  wait(1s)
  expect titles(tab) == ["Over the moon!"] and gold_stars(tab) == ["Sit on the moon"]
  expect tab.is_visible("Push, Grandpa!") and child(tab) == Vector(0.0, 780.0)
}

test "if she's called while she swings, it's Grandpa who speaks" {
  set_time_limit(120s)
  tab = begin()
  play_until(tab, 200)
  expect not is_yellow(tab)
  tab.click("Bring her down")
  expect said(tab) == "Grandpa: Umbrella up, Pip. I’ve got you."
  wait(5s)
  expect tab.texts(css(".fridge small"))[0].ends_with(" 8 pushes")
}

test "while she scoots to the top, the button isn't yellow, and a call is Grandpa's to answer" {
  set_time_limit(120s)
  tab = begin()
  set_up_the_win(tab)
  play_until(tab, 618)
  wait(400ms)
  expect tab.texts(css(".advice")) == ["Over the moon, and every bit of it earned."]
  expect not is_yellow(tab)
  tab.click("Bring her down")
  expect said(tab) == "Grandpa: Umbrella up, Pip. I’ve got you." and gold_stars(tab).is_empty()
}

// She sat down within the last tenth of a second, so this looks just before and just after.
fn expect_bedtime_in(tab: BrowserTab, time: Duration) {
  wait(time - 200ms)
  expect is_on_the_moon(tab) and is_yellow(tab)
  wait(300ms)
  expect said(tab) == "Grandpa: Bedtime, Pip. Down you come." and tab.is_visible("Coming down…")
  wait(3700ms)
  expect tab.is_visible("Coming down…")
  wait(300ms)
  expect child(tab) == Vector(0.0, 780.0) and said(tab) == "Pip: Once more, Grandpa?"
}

test "left on the moon, she chats until bedtime, and comes home with the same drawing" {
  set_time_limit(300s)
  called = win()
  called.click("Bring her down")
  wait(4100ms)
  drawn = newest_drawing(called)
  called.close()

  tab = win()
  wait(2m)
  expect said(tab) == "Pip: Just one more wave, then."
  expect_bedtime_in(tab, 3400ms)
  expect titles(tab) == ["Over the moon!"; 2] and newest_drawing(tab) == drawn
  expect tab.texts(css(".fridge small")) == ["49 hands high, 23 pushes"; 2]
}

test "if she sits just before bedtime, she gets her gold star and a short stay" {
  set_time_limit(300s)
  tab = begin()
  plan_at(tab, 1750, Vector(0.0, 62.0))
  tab.click("Carry on from here")
  wait_until_she_sits(tab)
  expect gold_stars(tab).has("Sit on the moon")
  expect_bedtime_in(tab, 5800ms)
}

test "time that's stopped or rubbed out brings bedtime no nearer" {
  set_time_limit(300s)
  tab = begin()
  play_until(tab, 1700)
  set_up_the_win(tab)
  wait_until_she_sits(tab)
  wait(20s)
  tab.press("z")
  wait(3m)
  tab.click("Never mind")
  expect_bedtime_in(tab, 103_400ms)
}
