import random
import test_tabs { BrowserTab, css, wait }
import ../page_helpers {
  handed_over, open_example, open_form, open_yellow, reopen_form, repairs_of, stored_draft,
  take_first_repair, verdict,
}

with test_tabs

test "a color that's picked is painted on the screens" {
  tab = open_example("Colors")
  tab.type("Pick Stamp card", "#123456")
  expect tab.value("Stamp card color") == "#123456"
  expect tab.count(css("#screen-stamps g[style*='18, 52, 86'] rect")) == 1
}

test "a code that's left unfinished changes nothing, and the client is told" {
  tab = open_example("Colors")
  for text in ["#", "#1", "#12", "#123", "#1234", "#12345"] { tab.type("Brand color", text) }
  tab.focus("Accent color")
  expect tab.value("Brand color") == "#EE6C4D"
  expect tab.is_visible("“#12345” isn’t a solid color, so Brand is still #EE6C4D.")
}

test "a code with a digit too many changes nothing either" {
  tab = open_example("Colors")
  for text in ["#112233", "#1122334"] { tab.type("Brand color", text) }
  tab.press("enter")
  expect tab.value("Brand color") == "#EE6C4D"
  expect tab.is_visible("“#1122334” isn’t a solid color, so Brand is still #EE6C4D.")
}

test "only what's in the field at the end decides the color, whatever was typed on the way" {
  (text, expected) = each(
    ("#11223380", "#00FF00"),
    ("112233ff", "#112233"),
    ("#112233;", "#00FF00"),
    ("orangered", "#FF4500"),
    ("orange juice", "#00FF00"),
    ("#12345", "#00FF00"),
    ("", "#00FF00"),
  )
  tab = open_example("Colors")
  tab.type("Brand color", "#00FF00")
  tab.press("enter")
  tab.type("Brand color", "#ABCDEF")
  for size in 0..=text.size { tab.type("Brand color", text[..size]) }
  if each(true, false) { tab.press("enter") } else { tab.focus("Accent color") }
  expect tab.value("Brand color") == expected
}

test "a color's name is taken when Enter is pressed" {
  tab = open_example("Colors")
  tab.type("Brand color", "navy")
  tab.press("enter")
  expect tab.value("Brand color") == "#000080"
}

test "a code that's refused leaves an ink following" {
  tab = open_yellow()
  for text in ["#112233", "#1122334"] { tab.type("Brand ink color", text) }
  tab.press("enter")
  expect tab.is_checked("Follow Brand") and tab.value("Brand ink color") == "#FFC72C"
}

// Only a real browser has an undo of its own for fields, and asking for a size moves a test to one.
fn open_colors_in_chromium() -> BrowserTab {
  tab = reopen_form("Colors")
  _ = tab.bounding_box("Brand color")
  tab
}

fn pass_through(tab: BrowserTab, field: Str) {
  tab.focus(field)
  tab.press("tab")
}

test "after Ctrl+Z in another field, a color's field still follows Undo" {
  tab = open_colors_in_chromium()
  tab.type("Brand color", "#2d6a4f")
  tab.click("Button text color")
  tab.press("ctrl+z")
  tab.click("Undo")
  expect tab.value("Brand color") == "#1F4A8A"
  pass_through(tab, "Brand color")
  expect handed_over(tab).at("colors").at("brand").text() == "#1F4A8A"
}

test "after Ctrl+Z in another field, a color's field still follows its picker" {
  tab = open_colors_in_chromium()
  tab.type("Brand color", "FFC72C")
  tab.click("Button text color")
  tab.press("ctrl+z")
  tab.type("Pick Brand", "#7a1f1f")
  expect tab.value("Brand color") == "#7A1F1F"
  pass_through(tab, "Brand color")
  expect tab.value("Pick Brand") == "#7a1f1f" and verdict(tab) == "No problems"
}

test "a Ctrl+Z that changes nothing in an ink's field leaves the ink following" {
  tab = open_colors_in_chromium()
  tab.type("Brand ink color", "#2d6a4f")
  tab.click("Follow Brand")
  tab.press_in("Brand ink color", "ctrl+z")
  tab.press("tab")
  expect tab.is_checked("Follow Brand")
}

// The ways that a color changes, other than through its own field.
type Move = undo | redo | pick | repair | follow

fn make_move(tab: BrowserTab, move: Move, title: Str) {
  match move {
    :undo => if tab.is_enabled("Undo") { tab.click("Undo") }
    :redo => if tab.is_enabled("Redo") { tab.click("Redo") }
    :pick => tab.type("Pick {title}", "#7a1f1f")
    :repair => if not repairs_of(tab, 1).is_empty() { take_first_repair(tab) }
    :follow => tab.click("Follow Brand")
  }
}

test "whatever is done, a field that's been left shows its color, and passing by changes nothing" {
  set_time_limit(120s)
  var rng = random.new(each(u64(1), 2, 3))
  roles = [Role.brand, :on_brand, :brand_ink]
  codes: [Str] = ["#2d6a4f", "FFC72C", "#EE6C4D", "navy", "#fa0", "#1122334", ""]
  keys: [Str] = ["ctrl+z", "ctrl+z", "ctrl+shift+z", "enter"]
  tab = open_colors_in_chromium()
  for _ in 0..6 {
    title = roles[rng.below(roles.size)].title
    tab.type("{title} color", codes[rng.below(codes.size)])
    tab.focus("{roles[rng.below(roles.size)].title} color")
    for _ in 0..rng.below(4) { tab.press(keys[rng.below(keys.size)]) }
    tab.focus("Accent color")
    for _ in 0..2 {
      make_move(tab, Move.all[rng.below(Move.all.size)], title)
      scheme = stored_draft(tab).scheme
      for shown in roles {
        expect tab.value("{shown.title} color") == hex(scheme.color(shown))
      }
    }

    before = stored_draft(tab)
    for passed in roles { pass_through(tab, "{passed.title} color") }
    expect stored_draft(tab) == before
  }
}

// Going to another tab or window blurs the field, though it keeps the cursor.
fn look_away(tab: BrowserTab, field: Str, meanwhile: fn()) {
  tab.fire_event(field, "blur")
  tab.hide()
  meanwhile()
  tab.show()
  tab.fire_event(field, "focus")
}

test "half of a code waits while the client looks up the rest" {
  tab = open_form("Colors")
  tab.type("Brand color", "#EE6")
  look_away(tab, "Brand color", () => wait(1m))
  expect tab.value("Brand color") == "#EE6" and tab.value("Pick Brand") == "#1f4a8a"
  (keys, expected) = each((["C", "4", "D"][..], "#ee6c4d"), (["tab"][..], "#eeee66"))
  for key in keys { tab.press(key) }
  expect tab.value("Pick Brand") == expected
}

test "a Pantone number isn't taken for a color" {
  number = each("186", "032", "485C")
  tab = open_form("Colors")
  tab.type("Brand color", number)
  tab.press("tab")
  expect tab.is_visible("“{number}” isn’t a solid color, so Brand is still #1F4A8A.")
  for (code, expected) in [("#186", "#118866"), ("fff", "#FFFFFF"), ("123456", "#123456")] {
    tab.type("Brand color", code)
    tab.press("tab")
    expect tab.value("Brand color") == expected
  }
}

test "looking away after any key changes neither the field nor the color that it ends with" {
  set_time_limit(120s)
  (code, expected) = each(("#ee6c4d", "#EE6C4D"), ("orangered", "#FF4500"), ("1122334", "#1F4A8A"))
  tab = open_form("Colors")
  for size in 0..=code.size {
    tab.type("Brand color", code[..size])
    before = stored_draft(tab)
    look_away(tab, "Brand color", () => {})
    expect tab.value("Brand color") == code[..size] and stored_draft(tab) == before
  }

  expect not tab.screen().contains("isn’t a solid color")
  tab.press("tab")
  expect tab.value("Brand color") == expected
}

test "a color that another tab sets meanwhile isn't overwritten by what was left in the field" {
  (typed, shown) = each(("#2d6a4f", "#7A1F1F"), ("#2d6a4", "#2d6a4"), ("#2d6a4f0", "#2d6a4f0"))
  tab = open_form("Colors")
  tab.type("Brand color", typed)
  look_away(tab, "Brand color", () => {
    other = open_example("Colors")
    other.type("Pick Brand", "#7a1f1f")
  })

  expect tab.value("Brand color") == shown
  tab.press("tab")
  expect tab.value("Brand color") == "#7A1F1F"
}

test "an ink that's given its fill's very code stops following" {
  tab = open_form("Colors")
  tab.type("Brand ink color", "#1F4A8A")
  expect not tab.is_checked("Follow Brand")
}
