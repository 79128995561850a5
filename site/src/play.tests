// Her stay on the moon, as the page shows it.
import test_tabs { BrowserTab, css, wait }
import ./go_back { begin, expect_note, gold_stars, line_in, play_until, tenth_on, titles }
import ./looking { child, place_of }

with test_tabs

const whole_paper = "-920.0 -130.0 1840.0 1130.0"

// The moon is planned at 59 seconds, since the keys would take a moment while time runs.
fn set_up_the_win(tab: BrowserTab) {
  play_until(tab, 590)
  tab.type("Go back", "589")
  tab.type("Go back", "590")
  go_back.key_moon_below_the_star(tab, 62)
  tab.click("Carry on from here")
}

// She sat down within the last tenth of a second.
fn win() -> BrowserTab {
  tab = begin()
  set_up_the_win(tab)
  go_back.wait_until_she_sits(tab)
  tab
}

fn said(tab: BrowserTab) -> Text { tab.texts(css("#subtitle")).join("") }

fn is_close(tab: BrowserTab) -> Bool {
  tab.attribute(css("#scene"), "viewBox") != some(whole_paper)
}

fn is_yellow(tab: BrowserTab) -> Bool { tab.count(css(".go:not(.quiet)")) == 1 }

fn is_on_the_moon(tab: BrowserTab) -> Bool {
  tab.count(css("#scene .child.waving")) == 1
    and child(tab) == Vector(0.0, 588.0)
    and place_of(tab, "#scene .moon") == Vector(0.0, 620.0)
}

test "she stays on the moon, and after four seconds the view eases out" {
  set_time_limit(120s)
  tab = win()
  expect gold_stars(tab) == ["Sit on the moon"] and is_yellow(tab)
  wait(2s)
  expect is_close(tab) and said(tab) == "Pip: Hello down there! You’re ever so small!"
  close_up = tab.attribute(css("#scene"), "viewBox")
  wait(1800ms)
  expect tab.attribute(css("#scene"), "viewBox") == close_up
  expect said(tab) == "Pip: Hello down there! You’re ever so small!"
  wait(400ms)
  expect is_close(tab) and tab.attribute(css("#scene"), "viewBox") != close_up

  wait(5800ms)
  expect is_on_the_moon(tab) and not is_close(tab)
  expect is_yellow(tab) and tab.texts(css(".go")) == ["Bring her down"] and titles(tab).is_empty()
  expect tab.texts(css(".advice"))
    == ["Over the moon, and every bit of it earned. Bring her down when you’re ready."]
}

test "nothing can be moved while she sits" {
  set_time_limit(120s)
  tab = win()
  wait(10s)
  expect tab.is_disabled("Let out rope") and tab.is_disabled("Shuffle Grandpa")
  expect tab.count(css(".handle")) == 0
  for key in ["w", "a"] { tab.press(key) }
  wait(1s)
  expect tab.texts(css("#rope-out")) == ["78 hands"] and place_of(tab, "#scene .grandpa").x == -56.0
}

test "a second on the moon and half a minute there make the same drawing" {
  set_time_limit(240s)
  seen = [1s, 30s].map(stay => {
    tab = win()
    wait(stay)
    tab.click("Bring her down")
    expect said(tab) == "Pip: Catch me!" and not is_yellow(tab)
    wait(4100ms)
    expect said(tab) == "Pip: Once more, Grandpa?" and titles(tab)[0] == "Over the moon!"
    expect tab.texts(css(".fridge small"))[0] == "49 hands high, 23 pushes"
    newest = "li:first-child .keepsake"
    portrait = [".child.waving", ".grandpa", ".moon"].map(
      part => tab.attribute(css("{newest} {part}"), "transform")
    )
    drawn = (line_in(tab, newest), portrait, looking.points_of(tab, "{newest} .rope"))
    note = tab.texts(css(".sum dd"))
    tab.close()
    (drawn, note)
  })

  expect seen[0] == seen[1]
}

test "a reload while she sits keeps one drawing and the gold star" {
  set_time_limit(120s)
  tab = win()
  wait(20s)
  tab.reload()
  wait(1s)
  expect titles(tab) == ["Over the moon!"] and gold_stars(tab) == ["Sit on the moon"]
  expect tab.is_visible("Push, Grandpa!") and child(tab) == Vector(0.0, 780.0)
}

test "if she's called while she swings, it's Grandpa who speaks" {
  set_time_limit(120s)
  tab = begin()
  play_until(tab, 200)
  expect not is_yellow(tab)
  tab.click("Bring her down")
  expect said(tab) == "Grandpa: Umbrella up, Pip. I’ve got you."
  wait(5s)
  expect tab.texts(css(".fridge small"))[0].ends_with(" 8 pushes")
}

test "until she has scooted to the top, the button, the hint and calling her are as they were" {
  set_time_limit(120s)
  tab = begin()
  set_up_the_win(tab)
  play_until(tab, 618)
  wait(400ms)
  expect tab.texts(css(".advice")) == ["Over the moon, and every bit of it earned."]
  expect not is_yellow(tab)
  tab.click("Bring her down")
  expect said(tab) == "Grandpa: Umbrella up, Pip. I’ve got you." and gold_stars(tab).is_empty()
}
