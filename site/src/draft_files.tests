import test_tabs { css, open_tab }
import ./page_helpers { choose_in_draft_menu, headlines, open_file, reopen_form, verdict }
import ./rules/catalog { Feature, Message }
import ./rules/language { Language }
import ./rules/scheme { Role }

with test_tabs

test "a saved draft opens in another browser, with the problems that were set aside" {
  client = open_tab("/")
  client.type("App name", "Bar Miś")
  choose_in_draft_menu(client, "Save the draft as a file")
  agency = open_tab("/", browser: "agency")
  agency.click("Start your own")
  open_file(agency, "draft.json", client.downloads()[0].body)
  expect agency.value("App name") == "Bar Miś"
  expect verdict(agency) == "6 problems to fix" and agency.count(css(".waiting")) == 1
}

test "a file that isn't a draft changes nothing" {
  tab = open_tab("/")
  open_file(tab, "menu.json", `{"name": "Bar"}`)
  expect tab.is_visible("menu.json isn’t a draft that was saved from this page.")
  expect tab.value("App name") == "Pierogarnia Zosi"
}

test "a file with a name that no field could hold is refused" {
  tab = open_tab("/")
  open_file(tab, "draft.json", json.encode(Intake { ..Intake.blank(), name: "ab ".repeat(300) }))
  expect tab.is_visible("draft.json isn’t a draft that was saved from this page.")
  expect tab.value("App name") == "Pierogarnia Zosi"
}

test "a file of 1,000,000 bytes opens, and one that's a byte larger is refused" {
  (size, name) = each((1_000_000, "Klient D"), (1_000_001, "Bar Miś"))
  tab = reopen_form("App")
  saved = json.encode(Intake { ..Intake.blank(), name: "Klient D" })
  open_file(tab, "draft.json", saved + " ".repeat(size - saved.size))
  expect tab.value("App name") == name
  expect tab.is_visible("draft.json isn’t a draft that was saved from this page.")
    == (name == "Bar Miś")
}

test "no part of a file can be much larger than the form could make it" {
  var intake = Intake.blank()
  match each("name", "wording", "unused wording", "features", "locks", "languages") {
    "name" => intake.name = "a".repeat(300)
    "wording" => intake.type_in(Message.greeting.lines(:polish)[0], "a".repeat(300))
    "unused wording" => intake.type_in(Message.party.lines(:german)[0], "a".repeat(300))
    "features" => intake.extras = List.filled(300, Feature.coupons)
    "locks" => intake.locked = List.filled(300, Role.brand)
    else => intake.languages = List.filled(300, Language.german)
  }

  tab = open_tab("/")
  open_file(tab, "draft.json", json.encode(intake))
  expect tab.value("App name") == "Pierogarnia Zosi"
}

test "a draft with everything switched on and its fields full still opens" {
  full = "ż".repeat(200)
  var intake = Intake { ..Intake.blank(), name: full, extras: Feature.all, languages: Language.all }
  intake.type_in(Message.greeting.lines(:polish)[0], full)

  // A repair can add placeholders to a full field, if what's in it takes no room.
  intake.type_in(Message.party.lines(:polish)[0], "\u{200b}".repeat(200) + ` {count} {time}`)
  tab = open_tab("/")
  open_file(tab, "draft.json", json.encode(intake))
  expect tab.value("App name") == full and tab.attribute("App name", "maxlength") == "200"
}

test "a draft that was saved with a doubled currency opens, and has that problem" {
  tab = open_tab("/")
  draft = `{"name":"Bar Miś","extras":[],"languages":["polish"],"limit":"standard",`
    + `"scheme":{"brand":"#1f4a8a","on_brand":"#ffffff","accent":"#8f2450","on_accent":"#ffffff",`
    + `"background":"#f1f3f7","card":"#ffffff","text":"#171b24","muted":"#494f5c",`
    + `"stamp_card":"#14284b","stamp":"#ffd772"},`
    + `"typed":[[{"message":"pay_button","language":"polish","form":"other"},"Daj {total} zł"]]}`
  open_file(tab, "draft.json", draft)
  expect tab.value("App name") == "Bar Miś"
  expect headlines(tab) == ["The currency is doubled"]
}
