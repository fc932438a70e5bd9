import test_tabs { css }
import ../page_helpers {
  choose_strict_limit, faint_pairs, open_example, open_form, open_step, open_yellow,
  take_first_repair,
}

with test_tabs

test "a color shows its contrast with each color that it meets" {
  tab = open_example("Colors")
  tab.type("Quiet text color", "#767676")
  tab.type("Background color", "000000")
  expect tab.texts(css("#role-muted .ratio")) == ["Background 4.62:1", "Cards 4.54:1"]
  expect tab.count(css("#role-muted .failing")) == 0
  choose_strict_limit(tab)
  expect tab.count(css("#role-muted .failing")) == 2
}

test "a color that no enabled feature uses isn't checked" {
  tab = open_example("Colors")
  expect tab.count(css("#role-stamp .ratio")) == 1
  open_step(tab, "App")
  tab.click("Loyalty stamps")
  open_step(tab, "Colors")
  expect tab.count(css("#role-stamp .ratio")) == 0
  expect tab.texts(css("#role-stamp small")) == ["Not used by your features"]
}

const yellow_problems: List<Text> = ["Brand on Background 1.40:1", "Brand on Cards 1.56:1"]

test "an ink follows its fill until it's given a color, and can be set to follow again" {
  tab = open_yellow()
  expect tab.value("Brand ink color") == "#FFC72C" and tab.is_checked("Follow Brand")
  expect faint_pairs(tab) == yellow_problems
  tab.type("Brand ink color", "#999999")
  tab.type("Brand color", "#FFC72D")
  expect tab.value("Brand ink color") == "#999999" and not tab.is_checked("Follow Brand")
  expect faint_pairs(tab)
    == ["Brand on Background 1.40:1", "Brand ink on Cards 2.84:1", "Brand on Cards 1.56:1"]
  expect tab.texts(css("#role-brand small")) == ["Headers and buttons"]
  tab.click("Follow Brand")
  expect tab.value("Brand ink color") == "#FFC72D" and faint_pairs(tab) == yellow_problems
  tab.click("Undo")
  expect tab.value("Brand ink color") == "#999999"
}

test "an ink that stops following keeps its color when the fill changes" {
  tab = open_form("Colors")
  tab.click("Follow Accent")
  tab.type("Accent color", "#000000")
  expect tab.value("Accent ink color") == "#8F2450"
  expect tab.texts(css("#role-accent_ink small")) == ["Not used by your features"]
}

test "an ink of its own is painted, pinned and repaired, and what it draws opens its field" {
  tab = open_form("Colors")
  price = css("#screen-menu text", text: "34,50 zł")
  tab.click(price)
  expect tab.is_focused("Brand color")
  tab.type("Brand ink color", "#999999")
  expect tab.texts(css("#screen-menu g[style*='153, 153, 153'] text"))
    == ["34,50 zł", "35,00 zł", "Menu"]
  tab.click(price)
  expect tab.is_focused("Brand ink color")
  open_step(tab, "App")
  tab.click("Problem 1 on Basket")
  expect tab.is_focused("Brand ink color")
  take_first_repair(tab)
  expect faint_pairs(tab) == [] and tab.value("Brand color") == "#1F4A8A"
}

test "an outline alone, or an ink alone, leaves a yellow brand its two problems" {
  tab = open_yellow()
  expect not tab.is_checked("Outline Brand")
  if each(true, false) {
    tab.click("Outline Brand")
  } else {
    tab.type("Brand ink color", "#27251F")
  }

  expect faint_pairs(tab) == yellow_problems
}

test "an outline's ink is checked in place of its fill, and pressing it opens the ink's field" {
  tab = open_yellow()
  tab.type("Brand ink color", "#937215")
  expect faint_pairs(tab) == yellow_problems
  expect tab.texts(css("#role-brand_ink .ratio")) == ["Cards 4.50:1"]
  outlines = css("#screen-menu g[style*='147, 114, 21'] rect")
  expect tab.count(outlines) == 0
  tab.click("Outline Brand")
  expect faint_pairs(tab) == ["Brand ink on Background 4.05:1"]
  expect tab.count(outlines) == 3
  expect tab.texts(css("#role-brand .ratio")) == ["Button text 9.81:1"]
  for (y, field) in [(65.0, "Brand ink color"), (58.0, "Brand color")] {
    tab.point_at(css("#screen-basket .drawing"), 20.0, y)
    tab.pointer_down()
    tab.pointer_up()
    expect tab.is_focused(field)
  }

  tab.click("Undo")
  expect faint_pairs(tab) == yellow_problems
}
