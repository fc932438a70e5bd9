import test_tabs { css, open_tab }
import ./page_helpers { labels_on, open_example, open_form, show_screens_in }
import ./rules/alphabets { written_characters }
import ./rules/font

with test_tabs

test "the example's wording fills the screens of its enabled features" {
  tab = open_tab("/")
  expect tab.texts(css("figcaption b")) == ["Menu", "Basket", "Delivery", "Stamps", "Coupons"]
  expect labels_on(tab, "basket") == [
    "18:20",
    "Koszyk",
    "5 produktów w koszyku",
    "Pierogi ruskie",
    "× 1",
    "34,50 zł",
    "Żurek w chlebie",
    "× 2",
    "70,00 zł",
    "Razem",
    "104,50 zł",
    "Dostawa",
    "0,00 zł",
    "Dostaniesz 5 pieczątek",
    "Zapłać 104,50 zł",
  ]
}

test "the count picks the plural form, and a form that's missing shows" {
  tab = open_tab("/")
  cases = [
    ("1", "1 pieróg"), ("2", "2 pierogi"), ("12", "? ? ?"), ("22", "22 pierogi"),
    ("1,5", "1,5 pieroga"),
  ]
  for (count, expected) in cases {
    tab.click(css("[aria-label='Count on the screens'] button", text: count))
    expect labels_on(tab, "menu")[4] == expected
  }
}

test "the slider reaches any count, in either language" {
  tab = open_tab("/")
  tab.type("Any count", "13")
  expect tab.texts(css("output")) == ["13 takes “many”"]
  expect labels_on(tab, "stamps").has("Masz 13 pieczątek")
  expect tab.count(css("#screen-stamps .filled")) == 13
  show_screens_in(tab, "English")
  expect tab.texts(css("output")) == ["13 takes “other”"]
  expect labels_on(tab, "stamps").has("You have 13 stamps")
}

// This needs Arial or Liberation Sans. The texts have pairs that a browser would kern or join.
test "a label is drawn as wide as it's measured" {
  tab = open_tab("/")
  tab.resize(1440, 900)
  scale = tab.bounding_box(css("#screen-menu .drawing")).width / 240.0
  for name in [
    "Żółć, gęś i źdźbło",
    "AVATAR To. fi 111",
    "Їжа й ґрунт Щедро",
    "„Süße” Größe – 5 €",
  ] {
    tab.type("App name", name)
    drawn = tab.bounding_box(css("#screen-menu text", text: name)).width / scale
    expect (drawn - F64(font.bold(18).width(name))).abs() <= 1.5
  }
}

// This needs the fonts that the table of widths was made from, which README.md names.
test "every letter of each alphabet is drawn as wide as it's measured, in a name and in wording" {
  set_time_limit(120s)
  (step, field, label_font) =
    each(("App", "App name", font.bold(18)), ("Wording", "Greeting", font.regular(12)))
  tab = open_form(step)
  tab.resize(1440, 900)
  scale = tab.bounding_box(css("#screen-menu .drawing")).width / 240.0
  for characters in written_characters().keys().chunks(8) {
    text = "n{characters.map(c => "{c}").join("")}n"
    tab.type(field, text)
    drawn = tab.bounding_box(css("#screen-menu text[font-size='{label_font.size}']")).width / scale
    expect (drawn - F64(label_font.width(text))).abs() <= 1.5
  }
}

test "whatever has a tooltip can take the keyboard's focus" {
  tab = open_example(each("App", "Colors", "Wording"))
  expect tab.count(css("[data-tip]")) > 0
  expect tab.count(css("[data-tip]:not(button):not(input):not([tabindex='0'])")) == 0
}

test "a saved draft that can't be read gives way to the example" {
  tab = open_tab("/")
  tab.store(:local, "intake", `{"name": "Bar", "languages": []}`)
  tab.reload()
  expect tab.value("App name") == "Pierogarnia Zosi"
}

test "pressing and typing at random breaks nothing" {
  set_time_limit(120s)
  open_tab("/").run_random_steps(80)
}
