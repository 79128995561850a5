import test_tabs { css, wait }
import ./looking { open_page }

test "every remark can be written in her letters, and fits a bubble" (event: Event) {
  remark_made = talk.remark_on(event, Ride(800)) else return
  expect lettering.write(remark_made.words).width < 260.0
}

test "so can all of the chatter in a long go" {
  var trial = ride.Trial()
  for _ in 0..90 {
    trial.run(1)
    expect lettering.write((talk.remark_on(:pushed, trial.ride) else continue).words).width < 260.0
  }
}

test "remarks fade, but she keeps asking to go again" with test_tabs {
  tab = open_page()
  expect tab.texts(css("#subtitle")) == ["Pip: Push me over the moon, Grandpa!"]
  tab.click("Push, Grandpa!")
  wait(1s)
  expect tab.texts(css("#subtitle")) == ["Grandpa: I only have small pushes, mind."]
  wait(2500ms)
  expect tab.count(css(".bubble")) == 0
  tab.click("Bring her down")
  expect tab.texts(css("#subtitle")) == ["Grandpa: Umbrella up, Pip. I’ve got you."]
  wait(20s)
  expect tab.texts(css("#subtitle")) == ["Pip: Again! Again!"] and tab.count(css(".bubble")) == 1
}
