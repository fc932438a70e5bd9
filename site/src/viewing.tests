import test_tabs { BrowserTab, css, open_tab }
import ./page_helpers { labels_on, open_example, open_yellow, show_screens_in }

with test_tabs

fn pins_in(tab: BrowserTab, screen: Str) -> List<Text> { tab.texts(css("#screen-{screen} .pin")) }

test "each screen has a pin for each problem that it shows" {
  tab = open_tab("/")
  expect pins_in(tab, "menu") == ["1", "2", "3", "4", "5"]
  expect pins_in(tab, "delivery") == ["1", "2", "3", "6"]
  expect pins_in(tab, "stamps") == ["1", "2"]

  // The missing form doesn't show with this count, but it still spoils the screen.
  tab.type("Any count", "3")
  expect pins_in(tab, "menu") == ["1", "2", "3", "5"]
  expect tab.texts(css("#screen-menu figcaption small")) == ["5 problems"]
}

test "a pin leads to its field, where the problem can be typed away" {
  tab = open_tab("/")
  tab.click("Problem 6 on Delivery")
  expect tab.is_focused("Arrival time")
  expect tab.count(css("#screen-delivery .problem-ring")) == 1
  tab.type("Arrival time", `Pierogi o {time}`)
  expect pins_in(tab, "delivery") == ["1", "2", "3"]
  expect tab.count(css("#screen-delivery .problem-ring")) == 0
}

test "a problem in the list brings back its language and its count" {
  tab = open_tab("/")
  tab.type("Any count", "1")
  show_screens_in(tab, "English")
  tab.click("Edit problem 4")
  expect tab.is_focused("Dishes on the menu, many")
  expect tab.texts(css("output")) == ["5 takes “many”"]
  expect labels_on(tab, "menu")[4] == "? ? ?"
  tab.click(css("#message-dish_count .repair:first-child"))
  expect tab.value("Dishes on the menu, many") == `{count} pierogów`
}

test "a contrast problem is ringed wherever its colors meet" {
  tab = open_tab("/")
  tab.click("Edit problem 3")
  expect tab.is_focused("Brand color")

  // The menu has two prices, two buttons, and a tab's icon and title.
  expect tab.count(css("#screen-menu .problem-ring")) == 6
  expect tab.count(css("#screen-stamps .problem-ring")) == 0
}

test "the screens follow the form that's being written" {
  tab = open_example("Wording")
  tab.focus("Stamps collected, few")
  expect labels_on(tab, "stamps").has("Masz 2 pieczątki")
  expect tab.count(css("#screen-stamps .halo")) == 1
}

test "pressing a part of a screen opens its field" {
  tab = open_tab("/")
  tab.click(css("#screen-stamps text", text: "Masz 5 pieczątek"))
  expect tab.is_focused("Stamps collected, many")
  tab.click(css("#screen-stamps text", text: "0,00 zł"))
  expect tab.is_focused("Accent color")
}

test "as Chromium draws them, on small screens and large, pins hide no words and no icons" {
  tab = if each(true, false) { open_yellow(choices: ["Table booking"]) } else { open_tab("/") }
  for width in [1440, 1920] {
    tab.resize(width, 1200)
    words = tab.bounding_boxes(css(".phone text:not(.photo)"))
    icons = tab.bounding_boxes(css(".phone g > svg"))
    for pin in tab.bounding_boxes(css(".pin")) {
      expect not words.any(box => box.overlaps(pin))
      expect not icons.any(box => box.overlaps(pin))
    }
  }
}
