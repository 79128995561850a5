import test_tabs { css, wait }
import ./helpers { open_page, place_of }

test "the sum shows who gave her what, and where it went" with test_tabs {
  tab = open_page()
  expect tab.texts(css(".sum dd")) == ["8", "+ 0", "+ 0", "− 0", "8"]
  tab.type("Let out rope", "830")
  wait(1s)
  expect tab.texts(css(".sum dd")) == ["8", "+ 0", "− 5", "− 0", "3"]
  tab.type("Let out rope", "680")
  wait(2s)
  tab.click("Push, Grandpa!")
  wait(1s)
  expect tab.texts(css(".sum dd")) == ["8", "+ 4", "+ 10", "− 0", "22"]
    and tab.is_visible("1 small push")
  expect place_of(tab, ".reach").y.is_near(680.0 - 42.0, 0.5)
  tab.click("Bring her down")
  wait(5s)
  expect tab.texts(css(".sum dd")) == ["8", "+ 4", "+ 10", "− 4", "18"]
}
