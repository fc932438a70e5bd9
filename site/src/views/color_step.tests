import test_tabs { BrowserTab, css, open_tab, role }

with test_tabs

fn open_colors() -> BrowserTab {
  tab = open_tab("/")
  tab.click(role(:tab, "Colors"))
  tab
}

test "a color shows its contrast with each color that it meets" {
  tab = open_colors()
  tab.type("Quiet text color", "#767676")
  tab.type("Background color", "000000")
  expect tab.texts(css("#role-muted .ratio")) == ["Background 4.62:1", "Cards 4.54:1"]
  expect tab.count(css("#role-muted .failing")) == 0
  tab.click(css(".limits button", text: "7:1 WCAG AAA"))
  expect tab.count(css("#role-muted .failing")) == 2
}

test "a color that's picked is painted on the screens" {
  tab = open_colors()
  tab.type("Pick Stamp card", "#123456")
  expect tab.value("Stamp card color") == "#123456"
  expect tab.count(css("#screen-stamps g[style*='18, 52, 86'] rect")) == 1
}

test "a code that's left unfinished changes nothing, and the client is told" {
  tab = open_colors()
  for text in ["#", "#1", "#12", "#123", "#1234", "#12345"] { tab.type("Brand color", text) }
  tab.focus("Accent color")
  expect tab.value("Brand color") == "#EE6C4D"
  expect tab.is_visible("“#12345” isn’t a solid color, so Brand is still #EE6C4D.")
}

test "a code with a digit too many changes nothing either" {
  tab = open_colors()
  for text in ["#112233", "#1122334"] { tab.type("Brand color", text) }
  tab.press("enter")
  expect tab.value("Brand color") == "#EE6C4D"
  expect tab.is_visible("“#1122334” isn’t a solid color, so Brand is still #EE6C4D.")
}

test "only what's in the field at the end decides the color, whatever was typed on the way" {
  (text, expected) = each(
    ("#11223380", "#00FF00"),
    ("112233ff", "#112233"),
    ("#112233;", "#00FF00"),
    ("orangered", "#FF4500"),
    ("orange juice", "#00FF00"),
    ("#12345", "#00FF00"),
    ("", "#00FF00"),
  )
  tab = open_colors()
  tab.type("Brand color", "#00FF00")
  tab.press("enter")
  tab.type("Brand color", "#ABCDEF")
  for size in 0..=text.size { tab.type("Brand color", text[..size]) }
  if each(true, false) { tab.press("enter") } else { tab.focus("Accent color") }
  expect tab.value("Brand color") == expected
}

test "a color's name is taken when Enter is pressed" {
  tab = open_colors()
  tab.type("Brand color", "navy")
  tab.press("enter")
  expect tab.value("Brand color") == "#000080"
}

test "a color that no enabled feature uses isn't checked" {
  tab = open_colors()
  expect tab.count(css("#role-stamp .ratio")) == 1
  tab.click(role(:tab, "App"))
  tab.click("Loyalty stamps")
  tab.click(role(:tab, "Colors"))
  expect tab.count(css("#role-stamp .ratio")) == 0
  expect tab.texts(css("#role-stamp small")) == ["Not used by your features"]
}
