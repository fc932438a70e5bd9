import json
import test_tabs { BrowserTab, css, open_tab, role }
import ./rules/catalog { Feature, Message }
import ./rules/intake { Intake }

with test_tabs

fn repair_all(tab: BrowserTab) {
  tab.click(css("#problem-1 .repair:last-child"))
  for _ in 0..3 { tab.click(css(".problem:first-child .repair:first-child")) }
}

test "Finish leads to the first problem while there is one" {
  tab = open_tab("/")
  tab.click("Finish")
  expect tab.is_visible("Fix 6 problems to finish. Start with this one.")
  expect tab.is_focused("Brand color") and tab.count(css(".sheet")) == 0
}

test "the handoff is finished despite a disabled feature's problem, and the file is what was shown" {
  tab = open_tab("/")
  repair_all(tab)
  expect tab.count(css(".waiting")) == 1
  tab.click("Finish")

  // Of the 25 messages in use, the eight with a count have six lines each, and the rest have two.
  expect tab.texts(css(".cover dd")) == [
    "Ordering, Delivery, Loyalty stamps, Coupons",
    "Polish, English",
    "82 lines of wording, 12 color pairs at 4.5:1",
  ]
  expect tab.texts(css(".swatches code"))[..3] == ["#B65139", "#FFFFFF", "#2D6A4F"]
  expect tab.texts(css(".contrast tbody tr:first-child td")) == ["Brand", "Background", "4.52:1"]
  expect tab.count(css(".wording tbody tr")) == 49
  expect tab.texts(css(".wording mark")) == [
    `Smacznego, {customer}!`,
    `{count} pieróg`,
    `{count} pierogi`,
    `{count} pierogów`,
    `{count} pieroga`,
  ]

  tab.click("Download branding.json")
  [download] = tab.downloads() else panic("there should be one file")
  file = json.parse(download.text())
  expect file.at("colors").at("brand").text() == "#B65139"
  expect file.at("messages").at("pl").at("dish_count").at("many").text() == `{count} pierogów`
  expect download.text().contains("pay_button") and not download.text().contains("book_button")
}

test "switching off the one feature that has problems lets the client finish" {
  (feature, problems) = each((Feature.delivery, 11), (:loyalty, 11), (:coupons, 12), (:booking, 10))
  var intake = Intake { ..Intake.blank(), name: "Bar Miś", extras: Feature.all }
  if feature == :loyalty { intake.scheme.stamp = intake.scheme.stamp_card }
  for message in Message.all.filter(message => message.feature == feature) {
    intake.type_in(message.lines(:polish)[0], `{oops}`)
  }

  tab = open_tab("/")
  tab.store(:local, "intake", json.encode(intake))
  tab.reload()
  tab.click("Finish")
  expect tab.is_visible("Fix {problems} problems to finish. Start with this one.")
  tab.click(role(:tab, "App"))
  tab.click(feature.title)
  expect tab.texts(css(".waiting")) == ["{problems} problems set aside while this is off."]
  tab.click("Finish")
  tab.click("Download branding.json")
  file = tab.downloads()[0].text()
  expect file.contains("pay_button") and not file.contains("oops")
  expect file.contains(`"stamp_card"`) == (feature != :loyalty)
}

test "undoing a repair takes the handoff away, and it doesn't come back by itself" {
  tab = open_tab("/")
  repair_all(tab)
  tab.click("See the handoff")
  expect tab.count(css(".sheet")) == 1
  tab.click("Undo")
  expect tab.count(css(".sheet")) == 0
  tab.click("Redo")
  expect tab.count(css(".sheet")) == 0
  tab.click("Finish")
  tab.click("Keep editing")
  expect tab.is_visible("No problems")
}

test "the handoff has a column for each language, and a screen for each feature" {
  tab = open_tab("/")
  for choice in ["Offer German", "Offer Ukrainian", "Coupons"] { tab.click(choice) }
  repair_all(tab)
  tab.click("Finish")
  expect tab.texts(css(".wording th"))
    == ["Message", "Form", "Polish", "English", "Ukrainian", "German"]
  expect tab.texts(css(".wording tbody tr:nth-child(3) td")) == [
    "Dishes on the menu",
    "one",
    `{count} pieróg`,
    `{count} dish`,
    `{count} страва`,
    `{count} Gericht`,
  ]
  expect tab.count(css(".gallery > svg")) == 4
  expect tab.count(css(".gallery [aria-label='Coupons screen']")) == 0
}
