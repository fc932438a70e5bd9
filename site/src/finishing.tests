import json
import test_tabs { BrowserTab, css, open_tab }
import ./page_helpers {
  contrast_rows, faint_pairs, handed_over, open_dark_theme, open_form, open_step, open_yellow,
  reopen_form, repairs_of, show_screens_in, take_first_repair, take_last_repair, verdict,
  write_wording_in,
}
import ./rules/catalog { Feature, Message }
import ./rules/intake { Intake }

with test_tabs

// The example has six problems. A darker Brand mends all three that are about its colors, and each
// of the three in its wording then comes first in turn.
fn mend_example(tab: BrowserTab) {
  take_last_repair(tab, problem: 1)
  for _ in 0..3 { take_first_repair(tab) }
}

test "Finish leads to the first problem while there is one" {
  tab = open_tab("/")
  tab.click("Finish")
  expect tab.is_visible("Fix 6 problems to finish. Start with this one.")
  expect tab.is_focused("Brand color") and tab.count(css(".sheet")) == 0
}

test "the handoff is finished despite a disabled feature's problem, and the file is what was shown" {
  tab = open_tab("/")
  mend_example(tab)
  expect tab.count(css(".waiting")) == 1
  tab.click("Finish")

  // Of the 25 messages in use, the eight with a count have six lines each, and the rest have two.
  expect tab.texts(css(".cover dd")) == [
    "Ordering, Delivery, Loyalty stamps, Coupons",
    "Polish, English",
    "82 lines of wording, 12 color pairs at 4.5:1",
  ]
  expect tab.texts(css(".swatches code"))[..3] == ["#B65139", "#FFFFFF", "#2D6A4F"]
  expect tab.texts(css(".contrast tbody tr:first-child td")) == ["Brand", "Background", "4.52:1"]
  expect tab.count(css(".wording tbody tr")) == 49
  expect tab.texts(css(".wording mark")) == [
    `Smacznego, {customer}!`,
    `{count} pieróg`,
    `{count} pierogi`,
    `{count} pierogów`,
    `{count} pieroga`,
  ]

  tab.click("Download branding.json")
  [download] = tab.downloads() else panic("there should be one file")
  file = json.parse(download.text())
  expect file.at("colors").at("brand").text() == "#B65139"
  expect file.at("messages").at("pl").at("dish_count").at("many").text() == `{count} pierogów`
  expect download.text().contains("pay_button") and not download.text().contains("book_button")
}

test "README.md's example runs as shown" {
  tab = open_tab("/")
  for offered in [
    "Keep Brand #EE6C4D and outline it",
    "Make Button text #000000",
    `Use “{count} pierogów”`,
    "Use “Dodaj”",
    `Use “Będziemy o {time}”`,
  ] {
    expect repairs_of(tab, 1)[0].starts_with(offered)
    take_first_repair(tab)
  }

  expect verdict(tab) == "No problems"
  file = handed_over(tab)
  expect file.at("app_name").text() == "Pierogarnia Zosi"
  expect file.at("colors").decode<Map<Text, Text>>().values()[..3]
    == ["#EE6C4D", "#000000", "#B65139"]
  expect file.at("messages").at("pl").at("dish_count").decode<Map<Text, Text>>().values()
    == [`{count} pieróg`, `{count} pierogi`, `{count} pierogów`, `{count} pieroga`]
}

test "switching off the one feature that has problems lets the client finish" {
  (feature, problems) = each((Feature.delivery, 11), (:loyalty, 11), (:coupons, 12), (:booking, 10))
  var intake = Intake { ..Intake.blank(), name: "Bar Miś", extras: Feature.all }
  if feature == :loyalty { intake.scheme.stamp = intake.scheme.stamp_card }
  for message in Message.all.filter(message => message.feature == feature) {
    intake.type_in(message.lines(:polish)[0], `{oops}`)
  }

  tab = open_tab("/")
  tab.store(:local, "intake", json.encode(intake))
  tab.reload()
  tab.click("Finish")
  expect tab.is_visible("Fix {problems} problems to finish. Start with this one.")
  open_step(tab, "App")
  tab.click(feature.title)
  expect tab.texts(css(".waiting")) == ["{problems} problems set aside while this is off."]
  tab.click("Finish")
  tab.click("Download branding.json")
  file = tab.downloads()[0].text()
  expect file.contains("pay_button") and not file.contains("oops")
  expect file.contains(`"stamp_card"`) == (feature != :loyalty)
}

test "undoing a repair takes the handoff away, and it doesn't come back by itself" {
  tab = open_tab("/")
  mend_example(tab)
  tab.click("See the handoff")
  expect tab.count(css(".sheet")) == 1
  tab.click("Undo")
  expect tab.count(css(".sheet")) == 0
  tab.click("Redo")
  expect tab.count(css(".sheet")) == 0
  tab.click("Finish")
  tab.click("Keep editing")
  expect tab.is_visible("No problems")
}

test "the handoff has a column for each language, and a screen for each feature" {
  tab = open_tab("/")
  for choice in ["Offer German", "Offer Ukrainian", "Coupons"] { tab.click(choice) }
  mend_example(tab)
  tab.click("Finish")
  expect tab.texts(css(".wording th"))
    == ["Message", "Form", "Polish", "English", "Ukrainian", "German"]
  expect tab.texts(css(".wording tbody tr:nth-child(3) td")) == [
    "Dishes on the menu",
    "one",
    `{count} pieróg`,
    `{count} dish`,
    `{count} страва`,
    `{count} Gericht`,
  ]
  expect tab.count(css(".language:not(.print-only) .gallery > svg")) == 4
  expect tab.count(css(".gallery [aria-label='Coupons screen']")) == 0
}

test "the handoff highlights only wording that isn't the standard, and has a dash for no form" {
  tab = reopen_form("App")
  tab.click("Offer English")
  open_step(tab, "Wording")
  for (language, typed) in [("Polish", "Dodaj"), ("English", "Buy")] {
    write_wording_in(tab, language)
    tab.type("Add button", typed)
  }

  tab.click("Finish")
  expect tab.texts(css(".wording mark")) == ["Buy"]
  expect tab.texts(css(".wording th")) == ["Message", "Form", "Polish", "English"]
  expect tab.texts(css(".wording tbody tr:nth-child(4) td"))
    == ["Dishes on the menu", "few", `{count} dania`, "—"]
}

test "a kept yellow is handed over with its ink and its outline" {
  tab = open_yellow()
  take_first_repair(tab)
  file = handed_over(tab)
  for (name, color) in [("brand", "#FFC72C"), ("on_brand", "#27251F"), ("brand_ink", "#896A13")] {
    expect file.at("colors").at(name).text() == color
  }

  expect not tab.downloads()[0].text().contains("accent_ink")
  expect file.at("outlined").decode<List<Text>>() == ["brand"]
  expect file.at("locked").decode<List<Text>>() == []
  pairs = contrast_rows(file)
  expect pairs.size == 10
  expect pairs.filter(pair => pair.contains("brand"))
    == ["brand_ink background 4.57:1", "on_brand brand 9.81:1", "brand_ink card 5.07:1"]

  expect tab.texts(css(".swatches b"))[..4] == ["Brand", "Button text", "Brand ink", "Accent"]
  expect tab.texts(css(".swatches .badge")) == ["Outlined"]
  expect tab.count(css(".swatches .outlined[style*='137, 106, 19']")) == 1
  expect tab.count(css(".gallery g[style*='137, 106, 19'] > rect")) == 5
}

test "a lock is handed over, and shows on the sheet" {
  tab = open_dark_theme()
  take_first_repair(tab)
  expect handed_over(tab).at("locked").decode<List<Text>>() == ["brand"]
  expect tab.texts(css(".swatches li:first-child .badge")) == ["Outlined", "Locked"]
  expect tab.count(css(".swatches .badge")) == 2
}

test "an ink that nothing draws has no problems and isn't handed over, even if it's locked" {
  tab = open_form("Colors")
  tab.type("Accent ink color", "#FF9EBD")
  tab.click("Lock Accent ink")
  _ = handed_over(tab)
  expect not tab.downloads()[0].text().contains("accent_ink")
  tab.click("Keep editing")
  (on_cards, on_background) = ("Accent ink on Cards 1.93:1", "Accent ink on Background 1.73:1")
  for (step, choice, expected) in [
    ("App", "Coupons", on_cards),
    ("App", "Table booking", on_background),
    ("Colors", "Outline Accent", "{on_cards}, {on_background}"),
  ] {
    open_step(tab, step)
    tab.click(choice)
    expect faint_pairs(tab).join(", ") == expected
    tab.click(choice)
  }
}

test "however many screens there are, they stand together in even rows, in a window and on paper" {
  set_time_limit(120s)
  extras = ["Delivery", "Loyalty stamps", "Coupons", "Table booking"][..each(0..=4)]
  tab = open_form("App", choices: extras)
  tab.click("Finish")
  for (width, is_printing) in [(1440, false), (800, false), (390, false), (720, true)] {
    tab.resize(width, 900)
    tab.set_printing(is_printing)
    boxes = tab.bounding_boxes(css(".gallery > svg"))
    across = boxes.count(box => box.y == boxes[0].y)
    expect boxes.size == 2 + extras.size and boxes.size % across == 0
    for row in boxes.chunks(across) {
      expect row.all(box => box.y == row[0].y and box.width > 120.0)
      for index in 1..across { expect row[index].x - row[index - 1].x - row[0].width < 13.0 }
    }

    expect boxes.all(box => box.x >= 0.0 and box.x + box.width <= F64(width))
  }
}

test "the sheet shows its screens in one language, and prints them in each that's chosen" {
  tab = open_form("App", choices: ["Offer German", "Offer English"])
  tab.click("Finish")
  show_screens_in(tab, "English")
  titles = css(".gallery [aria-label='Basket screen'] text[font-size='16']")
  expect tab.texts(titles) == ["Basket"] and tab.texts(css(".language h4")) == []
  tab.set_printing(true)
  expect tab.texts(css(".language h4")) == ["Polish", "English", "German"]
  expect tab.texts(titles) == ["Koszyk", "Basket", "Warenkorb"]
}
