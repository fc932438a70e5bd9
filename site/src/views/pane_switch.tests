import test_tabs { css, open_tab }
import ../page_helpers { open_step }

with test_tabs

test "on a phone, a problem leads to its screen, and the pin there to its field" {
  tab = open_tab("/")
  tab.resize(360, 740)
  expect not tab.is_visible("Problem 6 on Delivery")
  tab.click("Go to Problems")
  tab.click(css("#problem-6 .close-up"))
  pin = tab.bounding_box("Problem 6 on Delivery")
  expect 0.0 < pin.y < 700.0
  tab.click("Problem 6 on Delivery")
  expect tab.is_focused("Arrival time")
  expect 0.0 < tab.bounding_box("Arrival time").y < 660.0
}

test "nothing runs off the side, at any width" {
  set_time_limit(120s)
  tab = open_tab("/")
  tab.resize(each(360, 800, 1280), 740)
  for step in ["App", "Colors", "Wording"] {
    open_step(tab, step)
    expect not tab.overflows_horizontally(css("html"))
      and not tab.overflows_horizontally(css("#form"))
  }
}
