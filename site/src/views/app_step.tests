import test_tabs { BrowserTab, css, open_tab }
import ../page_helpers { details, handed_over, headlines, labels_on, open_form, verdict }

with test_tabs

test "the name goes on the menu, and is still there after a reload" {
  tab = open_tab("/")
  tab.type("App name", "Bar Miś")
  tab.reload()
  expect labels_on(tab, "menu")[1] == "Bar Miś"
}

test "a feature brings its own screen, and its parts of the others" {
  tab = open_tab("/")
  expect labels_on(tab, "menu").has("Masz 5 kuponów")
  tab.click("Coupons")
  tab.click("Table booking")
  expect not labels_on(tab, "menu").has("Masz 5 kuponów")
  expect tab.count(css("#screen-coupons")) == 0 and tab.count(css("#screen-booking")) == 1
  expect tab.is_disabled("Ordering")
}

test "the screens move on from a language that's removed, and the last one stays" {
  tab = open_tab("/")
  tab.click("Offer Polish")
  expect labels_on(tab, "basket")[1] == "Basket"
  expect tab.is_disabled("Offer English")
}

test "a Vietnamese, Greek, Ukrainian or Romanian name that fits is handed over as it was typed" {
  (name, drawn) = each(
    ("Hương Vị Việt Nam", 163),
    ("Ταβέρνα Ακρόπολη", 170),
    ("Ресторан П\u{2bc}ятниця", 170),
    ("Mămăligă și Țuică", 154),
  )
  tab = open_form("App")
  tab.type("App name", name)
  expect verdict(tab) == "No problems" and labels_on(tab, "menu")[1] == name
  expect (metered_width(tab) - drawn).abs() <= 3
  expect handed_over(tab).at("app_name").text() == name
}

test "a Vietnamese name that doesn't fit is told how much room it really needs" {
  tab = open_form("App")
  tab.type("App name", "Phở Việt Nam Sài Gòn")
  expect (metered_width(tab) - 190).abs() <= 3
  expect details(tab) == ["“Phở Việt Nam Sài Gòn” needs {metered_width(tab)} px, and has 184."]
}

fn metered_width(tab: BrowserTab) -> Int {
  tab.texts(css(".room"))[0].cut(' ').0.to_int() else panic("the meter begins with a number")
}

test "a name with no visible letter or digit is a missing name, however long it is" {
  tab = open_form("App")
  tab.type("App name", each("\u{2800}", "\u{301}", "---", "🥟".repeat(12)))
  expect headlines(tab) == ["The app has no name"]
  expect tab.has_text(css(".problem > p"), "It needs a visible letter or digit, in any alphabet.")
  expect tab.count(css(".repair")) == 0
  tab.click("Finish")
  expect tab.count(css(".sheet")) == 0 and tab.is_focused("App name")
}

test "one letter or digit, in any alphabet, is enough for a name" {
  name = each("4", "寿司", "🥟 Miś")
  tab = open_form("App")
  tab.type("App name", name)
  expect verdict(tab) == "No problems"
  expect handed_over(tab).at("app_name").text() == name
}

test "a name with a flag or a joined emoji is drawn whole, and handed over as it was typed" {
  (name, width) =
    each(("Pierogarnia Zosi 🇵🇱", 170), ("Pierogarnia Zosi 👩‍🍳", 170), ("Bar Rodzinny 👨‍👩‍👧‍👦", 145))
  tab = open_form("App")
  tab.type("App name", name)
  expect tab.texts(css(".room")) == ["{width} of 184 px"]
  expect verdict(tab) == "No problems" and labels_on(tab, "menu")[1] == name
  expect handed_over(tab).at("app_name").text() == name
}

test "two flags take the room of two" {
  tab = open_form("App")
  tab.type("App name", "Pierogarnia Zosi 🇵🇱🇺🇦")
  expect details(tab) == ["“Pierogarnia Zosi 🇵🇱🇺🇦” needs 193 px, and has 184."]
}
