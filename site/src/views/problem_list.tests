import test_tabs { css, open_tab }
import ../page_helpers {
  details, headlines, labels_on, open_step, reopen_form, repairs_of, show_screens_in,
  take_first_repair, take_last_repair, verdict,
}

with test_tabs

test "the example's problems are listed and explained" {
  tab = open_tab("/")
  expect verdict(tab) == "6 problems to fix"
  expect headlines(tab) == [
    "Brand is too faint on Background",
    "Button text is too faint on Brand",
    "Brand is too faint on Cards",
    "The “many” form is missing",
    "A label doesn’t fit",
    `{godzina} isn’t a placeholder`,
  ]
  expect details(tab)[2..] == [
    "They meet in 9 places at 3.04:1, and need 4.5:1.",
    "Polish needs it for counts such as 5, 12, 21.",
    "“Dodaj do koszyka” needs 93 px, and has 50.",
    `This message takes just {time} for a time of day.`,
  ]
}

test "a placeholder in a message that takes none is explained" {
  tab = reopen_form("Wording")
  tab.type("Add button", `Kup {count}`)
  expect headlines(tab) == [`{count} doesn’t belong here`]
  expect details(tab) == ["This message has no placeholders, so it can’t have braces."]
}

test "a repeated placeholder and a lone brace each have their own headline, and a repair" {
  (typed, headline) =
    each((`Daj {total} {total}`, `{total} is repeated`), (`Daj {total`, "A brace has no partner"))
  tab = reopen_form("Wording")
  tab.type("Pay button", typed)
  expect headlines(tab) == [headline] and repairs_of(tab, 1)[0] == `Use “Daj {total}”`
}

test "one suggested color mends all three of the brand's problems, and can be undone" {
  tab = open_tab("/")
  take_last_repair(tab, problem: 3)
  expect headlines(tab).size == 3 and headlines(tab)[0] == "The “many” form is missing"
  tab.click("Undo")
  expect headlines(tab).size == 6
}

test "the first suggestions leave the screens whole" {
  tab = open_tab("/")
  for _ in 0..5 { take_first_repair(tab) }
  expect verdict(tab) == "No problems"
  expect labels_on(tab, "menu").has("5 pierogów") and labels_on(tab, "menu").has("Dodaj")
  expect labels_on(tab, "delivery").has("Będziemy o 18:45")
}

test "a close-up shows its problem, whatever the screens are showing" {
  tab = open_tab("/")
  show_screens_in(tab, "English")
  expect tab.texts(css(".problem:nth-child(4) .close-up text")).has("? ? ?")
  expect tab.texts(css(".problem:nth-child(5) .close-up text")).has("Dodaj…")
}

test "a feature's problems come and go with it" {
  tab = open_tab("/")
  expect tab.texts(css(".waiting")) == ["1 problem set aside while this is off."]
  tab.click("Table booking")
  expect headlines(tab).size == 7 and tab.count(css(".waiting")) == 0
  tab.click("Delivery")
  expect not headlines(tab).has(`{godzina} isn’t a placeholder`)
  expect tab.count(css(".waiting")) == 1
}

test "a repair's button says what it does" {
  tab = open_tab("/")
  expect tab.texts(css("#problem-2 .recoloring"))
    == ["Make Button text #000000", "Make Brand #B65139", "Make Button text #2D2D2D"]
  expect tab.texts(css("#problem-6 .what span"))
    == [`Use “Będziemy o {time}”`, `Use the standard “Będziemy o {time}”`]
  take_last_repair(tab, problem: 2)
  open_step(tab, "Colors")
  expect tab.value("Button text color") == "#2D2D2D" and tab.value("Brand color") == "#EE6C4D"
}
