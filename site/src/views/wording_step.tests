import test_tabs { css, wait }
import ../page_helpers {
  handed_over, headlines, labels_on, open_example, open_form, open_step, verdict, write_wording_in,
}
import ../rules/clients { polish_wording }

with test_tabs

test "Polish asks for four forms and English for two, and each keeps its own wording" {
  tab = open_example("Wording")
  expect tab.texts(css("#message-dish_count label b")) == ["one", "few", "many", "other"]
  expect tab.texts(css("#message-dish_count label small")) == ["1", "2, 4, 22", "5, 12, 21", "1,5"]
  write_wording_in(tab, "English")
  expect tab.texts(css("#message-dish_count label b")) == ["one", "other"]
  expect tab.value("Dishes on the menu, one") == ""
  expect labels_on(tab, "menu")[4] == "5 dishes"
}

test "writing one form leaves the others missing, and Reset brings back the standard" {
  tab = open_example("Wording")
  tab.type("Stamps collected, many", `Masz {count} gwiazdek`)
  expect labels_on(tab, "stamps").has("Masz 5 gwiazdek")
  expect tab.count(css("#message-stamp_count [aria-invalid=true]")) == 3
  tab.click("Reset Stamps collected")
  expect labels_on(tab, "stamps").has("Masz 5 pieczątek")
  expect tab.count(css("#message-stamp_count [aria-invalid=true]")) == 0
}

test "Adapt fills every form with the standard wording" {
  tab = open_example("Wording")
  tab.click("Adapt Minutes left")
  expect tab.value("Minutes left, few") == `Zostały {count} minuty`
  expect tab.count(css("#message-minutes_left [aria-invalid=true]")) == 0
}

// In bold, a digit is 0.556 em wide. The Add button has 50 px, at a size of 11.
test "the meter shows the room that a label takes, and the screen cuts one that's too wide" {
  tab = open_example("Wording")
  tab.type("Add button", "12345678")
  expect tab.texts(css("#message-add_button .room")) == ["49 of 50 px"]
  expect labels_on(tab, "menu").has("12345678")
  tab.type("Add button", "123456789")
  expect tab.texts(css("#message-add_button .room.over")) == ["56 of 50 px"]
  expect labels_on(tab, "menu").has("123456…")
}

test "only enabled features are asked about" {
  expect open_example("Wording").texts(css("#form h3"))
    == ["Ordering", "Delivery", "Loyalty stamps", "Coupons"]
}

// In bold, "104,50 zł" is 4.114 em wide, and the Pay button's size is 14.
test "the meter measures what fills a placeholder, and not its name" {
  tab = open_example("Wording")
  tab.type("Pay button", `{total}`)
  expect tab.texts(css("#message-pay_button .room")) == ["58 of 204 px"]
}

test "the total's hint says that it has its currency" {
  expect open_example("Wording").attribute(css("#message-pay_button code"), "data-tip")
    == "Required. The app puts an amount of money with its currency here."
}

test "the keyboard reaches a placeholder's hint" {
  tab = open_example("Wording")
  tab.focus("Total label")
  tab.press("tab")
  wait(1s)
  expect tab.is_visible("Required. The app puts an amount of money with its currency here.")
}

test "the Ukrainian apostrophe doesn't make a label too wide" {
  tab = open_form("Wording", choices: ["Offer Ukrainian"])
  write_wording_in(tab, "Ukrainian")
  tab.type("Menu title and tab", "М\u{2bc}ясне меню")
  expect verdict(tab) == "No problems"
  expect labels_on(tab, "menu").count(label => label == "М\u{2bc}ясне меню") == 2
}

test "wording needs no letter, but if none of it can be seen, it's as if nothing were typed" {
  (typed, shown) = each(("+", "+"), ("\u{2800}", "Dodaj"), ("\u{301}", "Dodaj"))
  tab = open_form("Wording")
  tab.type("Add button", typed)
  expect verdict(tab) == "No problems" and labels_on(tab, "menu").has(shown)
  expect polish_wording(handed_over(tab), "add_button") == shown
}

test "a plural form that can't be seen is missing" {
  tab = open_form("Wording")
  tab.type("Dishes on the menu, one", `{count} danie`)
  tab.type("Dishes on the menu, few", "\u{2800}")
  tab.type("Dishes on the menu, many", `{count} dań`)
  tab.type("Dishes on the menu, other", `{count} dania`)
  expect headlines(tab) == ["The “few” form is missing"]
  expect tab.count(css("#message-dish_count .room")) == 3
}

test "an emoji with a skin tone takes the room of one" {
  tab = open_form("Wording")
  tab.type("Add button", "Dodaj 👍🏼")
  expect tab.texts(css(".room")) == ["48 of 50 px"]
  expect verdict(tab) == "No problems" and labels_on(tab, "menu").has("Dodaj 👍🏼")
  expect polish_wording(handed_over(tab), "add_button") == "Dodaj 👍🏼"
}

test "a pasted direction control is neither drawn nor handed over" {
  tab = open_form("App")
  tab.type("App name", "Bar \u{202e}Miś")
  open_step(tab, "Wording")
  tab.type("Pay button", "Zapłać \u{202e}\{total}")
  expect verdict(tab) == "No problems"
  expect labels_on(tab, "basket").has("Zapłać 104,50 zł") and labels_on(tab, "menu")[1] == "Bar Miś"
  branding = handed_over(tab)
  expect branding.at("app_name").text() == "Bar Miś"
  expect polish_wording(branding, "pay_button") == `Zapłać {total}`
}

test "a direction control doesn't turn its own field backward" {
  (step, field) = each(("App", "App name"), ("Wording", "Greeting"))
  tab = open_form(step)
  tab.type(field, "Bar \u{202e}Miś\u{200f}")
  expect tab.value(field) == "Bar Miś"
  tab.reload()
  open_step(tab, step)
  expect tab.value(field) == "Bar Miś"
}
