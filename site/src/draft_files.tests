import test_tabs { BrowserTab, css, open_tab }
import ./reading { labels_on }
import ./rules/catalog { Feature, Message }
import ./rules/language { Language }

with test_tabs

fn open_file(tab: BrowserTab, name: Str, contents: [u8]) {
  tab.add_file(name, "application/json", contents)
  tab.click("Draft")
  tab.type(css("input[type=file]"), name)
}

test "a blank form needs only a name" {
  tab = open_tab("/")
  tab.click("Start your own")
  expect tab.is_focused("App name") and tab.texts(css("aside h2")) == ["1 problem to fix"]
  tab.type("App name", "Bar Miś")
  tab.click("Finish")
  expect tab.texts(css(".cover h2")) == ["Bar Miś"]
}

test "an example replaces the draft, and the keyboard can take that back" {
  tab = open_tab("/")
  tab.type("App name", "Bar Miś")
  tab.click("Draft")
  tab.click("Nocny Ramen")
  expect labels_on(tab, "menu")[1] == "Nocny Ramen"
  tab.press("ctrl+z")
  expect labels_on(tab, "menu")[1] == "Bar Miś"
  tab.press("ctrl+shift+z")
  expect labels_on(tab, "menu")[1] == "Nocny Ramen"
}

test "a saved draft opens in another browser, with the problems that were set aside" {
  client = open_tab("/")
  client.type("App name", "Bar Miś")
  client.click("Draft")
  client.click("Save the draft as a file")
  agency = open_tab("/", browser: "agency")
  agency.click("Start your own")
  open_file(agency, "draft.json", client.downloads()[0].body)
  expect agency.value("App name") == "Bar Miś"
  expect agency.texts(css("aside h2")) == ["6 problems to fix"]
    and agency.count(css(".waiting")) == 1
}

test "a file that isn't a draft changes nothing" {
  tab = open_tab("/")
  open_file(tab, "menu.json", `{"name": "Bar"}`)
  expect tab.is_visible("menu.json isn’t a draft that was saved from this page.")
  expect tab.value("App name") == "Pierogarnia Zosi"
}

test "a file with a name that no field could hold is refused" {
  tab = open_tab("/")
  open_file(tab, "draft.json", json.encode(Intake { ..Intake.blank(), name: "ab ".repeat(300) }))
  expect tab.is_visible("draft.json isn’t a draft that was saved from this page.")
  expect tab.value("App name") == "Pierogarnia Zosi"
}

test "no part of a file can be much larger than the form could make it" {
  var intake = Intake.blank()
  match each("name", "wording", "unused wording", "features", "languages") {
    "name" => intake.name = "a".repeat(300)
    "wording" => intake.type_in(Message.greeting.lines(:polish)[0], "a".repeat(300))
    "unused wording" => intake.type_in(Message.party.lines(:german)[0], "a".repeat(300))
    "features" => intake.extras = List.filled(300, Feature.coupons)
    else => intake.languages = List.filled(300, Language.german)
  }

  tab = open_tab("/")
  open_file(tab, "draft.json", json.encode(intake))
  expect tab.value("App name") == "Pierogarnia Zosi"
}

test "a draft with everything switched on and its fields full still opens" {
  full = "ż".repeat(200)
  var intake = Intake { ..Intake.blank(), name: full, extras: Feature.all, languages: Language.all }
  intake.type_in(Message.greeting.lines(:polish)[0], full)

  // A repair can add placeholders to a full field, if what's in it takes no room.
  intake.type_in(Message.party.lines(:polish)[0], "\u{200b}".repeat(200) + ` {count} {time}`)
  tab = open_tab("/")
  open_file(tab, "draft.json", json.encode(intake))
  expect tab.value("App name") == full and tab.attribute("App name", "maxlength") == "200"
}

test "a draft that was saved with a doubled currency opens, and has that problem" {
  tab = open_tab("/")
  draft = `{"name":"Bar Miś","extras":[],"languages":["polish"],"limit":"standard",`
    + `"scheme":{"brand":"#1f4a8a","on_brand":"#ffffff","accent":"#8f2450","on_accent":"#ffffff",`
    + `"background":"#f1f3f7","card":"#ffffff","text":"#171b24","muted":"#494f5c",`
    + `"stamp_card":"#14284b","stamp":"#ffd772"},`
    + `"typed":[[{"message":"pay_button","language":"polish","form":"other"},"Daj {total} zł"]]}`
  open_file(tab, "draft.json", draft)
  expect tab.value("App name") == "Bar Miś"
  expect tab.texts(css(".problem h3 span:last-child")) == ["The currency is doubled"]
}

test "a client who looks at an example, and comes back another day, still has their draft" {
  tab = open_tab("/")
  tab.type("App name", "Bar Miś")
  tab.click("Draft")
  tab.click("Nocny Ramen")
  tab.reload()
  tab.click("Draft")
  tab.click("Bring back Bar Miś")
  expect tab.value("App name") == "Bar Miś"
}

type Replacement = blank | example | file
type Interruption = reload | other_tab | two_more_replacements | undone_return

fn replace_draft(tab: BrowserTab, replacement: Replacement) {
  if replacement == :file {
    return open_file(tab, "draft.json", json.encode(Intake { ..Intake.blank(), name: "Cudzy bar" }))
  }

  tab.click("Draft")
  tab.click(if replacement == :blank { "Start a blank form" } else { "Nocny Ramen" })
}

fn bring_back(tab: BrowserTab, name: Str) {
  tab.click("Draft")
  tab.click("Bring back {name}")
}

test "however a draft is replaced, and whatever comes next, all of it can be brought back" {
  set_time_limit(120s)
  tab = open_tab("/")
  tab.type("App name", "Bar Miś")
  tab.click("Offer German")
  written = tab.stored(:local, "intake")
  replace_draft(tab, each(Replacement.all))
  expect tab.value("App name") != "Bar Miś"
  match each(Interruption.all) {
    :reload => tab.reload()
    :other_tab => {
      other = open_tab("/")
      other.type("App name", "Inny bar")
      replace_draft(other, :blank)
    }
    :two_more_replacements => {
      for name in ["Drugi bar", "Trzeci bar"] {
        tab.type("App name", name)
        replace_draft(tab, :example)
      }

      tab.reload()
    }
    :undone_return => {
      bring_back(tab, "Bar Miś")
      tab.click("Undo")
      tab.reload()
    }
  }

  bring_back(tab, "Bar Miś")
  expect tab.stored(:local, "intake") == written
}
