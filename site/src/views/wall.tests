import test_tabs { css, open_tab }
import ../page_helpers { labels_on, show_screens_in }

with test_tabs

test "the example's wording fills the screens of its enabled features" {
  tab = open_tab("/")
  expect tab.texts(css("figcaption b")) == ["Menu", "Basket", "Delivery", "Stamps", "Coupons"]
  expect labels_on(tab, "basket") == [
    "18:20",
    "Koszyk",
    "5 produktów w koszyku",
    "Pierogi ruskie",
    "× 1",
    "34,50 zł",
    "Żurek w chlebie",
    "× 2",
    "70,00 zł",
    "Razem",
    "104,50 zł",
    "Dostawa",
    "0,00 zł",
    "Dostaniesz 5 pieczątek",
    "Zapłać 104,50 zł",
  ]
}

test "the count picks the plural form, and a form that's missing shows" {
  tab = open_tab("/")
  cases = [
    ("1", "1 pieróg"), ("2", "2 pierogi"), ("12", "? ? ?"), ("22", "22 pierogi"),
    ("1,5", "1,5 pieroga"),
  ]
  for (count, expected) in cases {
    tab.click(css("[aria-label='Count on the screens'] button", text: count))
    expect labels_on(tab, "menu")[4] == expected
  }
}

test "the slider reaches any count, in either language" {
  tab = open_tab("/")
  tab.type("Any count", "13")
  expect tab.texts(css("output")) == ["13 takes “many”"]
  expect labels_on(tab, "stamps").has("Masz 13 pieczątek")
  expect tab.count(css("#screen-stamps .filled")) == 13
  show_screens_in(tab, "English")
  expect tab.texts(css("output")) == ["13 takes “other”"]
  expect labels_on(tab, "stamps").has("You have 13 stamps")
}
