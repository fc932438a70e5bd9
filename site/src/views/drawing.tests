import test_tabs { css, open_tab }
import ../page_helpers { open_form }
import ../rules/characters { written_characters }
import ../rules/font

with test_tabs

// This needs Arial or Liberation Sans. The texts have pairs that a browser would kern or join.
test "a label is drawn as wide as it's measured" {
  tab = open_tab("/")
  tab.resize(1440, 900)
  scale = tab.bounding_box(css("#screen-menu .drawing")).width / 240.0
  for name in [
    "Żółć, gęś i źdźbło",
    "AVATAR To. fi 111",
    "Їжа й ґрунт Щедро",
    "„Süße” Größe – 5 €",
  ] {
    tab.type("App name", name)
    drawn = tab.bounding_box(css("#screen-menu text", text: name)).width / scale
    expect (drawn - F64(font.bold(18).width(name))).abs() <= 1.5
  }
}

// This needs the fonts that the table of widths was made from, which README.md names.
test "every letter of each alphabet is drawn as wide as it's measured, in a name and in wording" {
  set_time_limit(120s)
  (step, field, label_font) =
    each(("App", "App name", font.bold(18)), ("Wording", "Greeting", font.regular(12)))
  tab = open_form(step)
  tab.resize(1440, 900)
  scale = tab.bounding_box(css("#screen-menu .drawing")).width / 240.0
  for characters in written_characters().keys().chunks(8) {
    text = "n{characters.map(c => "{c}").join("")}n"
    tab.type(field, text)
    drawn = tab.bounding_box(css("#screen-menu text[font-size='{label_font.size}']")).width / scale
    expect (drawn - F64(label_font.width(text))).abs() <= 1.5
  }
}
