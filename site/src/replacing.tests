import json
import random
import test_tabs { BrowserTab, css, open_tab }
import ./page_helpers {
  choose_in_draft_menu, labels_on, open_dark_theme, open_file, open_step, stored_draft, stored_text,
  take_first_repair, verdict,
}
import ./rules/earlier_drafts { EarlierDrafts }
import ./rules/scheme { rgb }

with test_tabs

test "a blank form needs only a name" {
  tab = open_tab("/")
  tab.click("Start your own")
  expect tab.is_focused("App name") and verdict(tab) == "1 problem to fix"
  tab.type("App name", "Bar Miś")
  tab.click("Finish")
  expect tab.texts(css(".cover h2")) == ["Bar Miś"]
}

test "an example replaces the draft, and the keyboard can take that back" {
  tab = open_tab("/")
  tab.type("App name", "Bar Miś")
  choose_in_draft_menu(tab, "Nocny Ramen")
  expect labels_on(tab, "menu")[1] == "Nocny Ramen"
  tab.press("ctrl+z")
  expect labels_on(tab, "menu")[1] == "Bar Miś"
  tab.press("ctrl+shift+z")
  expect labels_on(tab, "menu")[1] == "Nocny Ramen"
}

test "a client who looks at an example, and comes back another day, still has their draft" {
  tab = open_tab("/")
  tab.type("App name", "Bar Miś")
  choose_in_draft_menu(tab, "Nocny Ramen")
  tab.reload()
  choose_in_draft_menu(tab, "Bring back Bar Miś")
  expect tab.value("App name") == "Bar Miś"
}

type Replacement = blank | example | file
type Interruption = reload | other_tab | two_more_replacements | undone_return

fn replace_draft(tab: BrowserTab, replacement: Replacement) {
  if replacement == :file {
    return open_file(tab, "draft.json", json.encode(Intake { ..Intake.blank(), name: "Cudzy bar" }))
  }

  choose_in_draft_menu(
    tab,
    if replacement == :blank { "Start a blank form" } else { "Nocny Ramen" },
  )
}

fn bring_back(tab: BrowserTab, name: Str) { choose_in_draft_menu(tab, "Bring back {name}") }

test "however a draft is replaced, and whatever comes next, all of it can be brought back" {
  set_time_limit(120s)
  tab = open_tab("/")
  tab.type("App name", "Bar Miś")
  tab.click("Offer German")
  written = stored_text(tab)
  replace_draft(tab, each(Replacement.all))
  expect tab.value("App name") != "Bar Miś"
  match each(Interruption.all) {
    :reload => tab.reload()
    :other_tab => {
      other = open_tab("/")
      other.type("App name", "Inny bar")
      replace_draft(other, :blank)
    }
    :two_more_replacements => {
      for name in ["Drugi bar", "Trzeci bar"] {
        tab.type("App name", name)
        replace_draft(tab, :example)
      }

      tab.reload()
    }
    :undone_return => {
      bring_back(tab, "Bar Miś")
      tab.click("Undo")
      tab.reload()
    }
  }

  bring_back(tab, "Bar Miś")
  expect stored_text(tab) == written
}

test "an ink, an outline and a lock outlast a reload, a file and a replacement" {
  var tab = open_dark_theme()
  take_first_repair(tab)
  match each("reload", "file", "replacement") {
    "reload" => tab.reload()
    "file" => {
      choose_in_draft_menu(tab, "Save the draft as a file")
      saved = tab.downloads()[0].body
      tab = open_tab("/", browser: "agency")
      open_file(tab, "draft.json", saved)
    }
    else => {
      replace_draft(tab, :blank)
      bring_back(tab, "Bar Miś")
    }
  }

  open_step(tab, "Colors")
  expect tab.value("Brand ink color") == "#718DB8" and tab.is_checked("Outline Brand")
  expect tab.attribute("Lock Brand", "aria-pressed") == "true" and verdict(tab) == "No problems"
}

test "a draft from before inks, outlines and locks opens with none, and with its problems" {
  old_draft = `{"name":"Pierogarnia Zosi","extras":["delivery","loyalty","coupons"],`
    + `"languages":["polish","english"],"limit":"standard","scheme":{"brand":"#ee6c4d",`
    + `"on_brand":"#ffffff","accent":"#2d6a4f","on_accent":"#ffffff",`
    + `"background":"#fdf3e3","card":"#ffffff","text":"#33231b","muted":"#7a6558",`
    + `"stamp_card":"#4a2c1d","stamp":"#ffcf5c"},"typed":[[{"message":"greeting",`
    + `"language":"polish","form":"other"},"Smacznego, {customer}!"],`
    + `[{"message":"dish_count","language":"polish","form":"one"},"{count} pieróg"],`
    + `[{"message":"dish_count","language":"polish","form":"few"},"{count} pierogi"],`
    + `[{"message":"dish_count","language":"polish","form":"other"},"{count} pieroga"],`
    + `[{"message":"add_button","language":"polish","form":"other"},"Dodaj do koszyka"],`
    + `[{"message":"arrival","language":"polish","form":"other"},"Będziemy o {godzina}"],`
    + `[{"message":"book_button","language":"polish","form":"other"},`
    + `"Zarezerwuj stolik u Babci Zosi już teraz"]]}`
  tab = open_tab("/")
  tab.click("Start your own")
  match each("stored", "earlier", "file") {
    "stored" => {
      tab.store(:local, "intake", old_draft)
      tab.reload()
    }
    "earlier" => {
      tab.store(:local, "earlier_drafts", `{"drafts":[` + old_draft + "]}")
      bring_back(tab, "Pierogarnia Zosi")
    }
    else => open_file(tab, "draft.json", old_draft)
  }

  expect tab.value("App name") == "Pierogarnia Zosi" and verdict(tab) == "6 problems to fix"
  expect not tab.screen().contains("be read")
  open_step(tab, "Colors")
  for fill in ["Brand", "Accent"] {
    expect tab.is_checked("Follow {fill}") and not tab.is_checked("Outline {fill}")
  }

  expect tab.count(css(".lock[aria-pressed='false']")) == 12
}

fn start_client(tab: BrowserTab, label: Str) {
  replace_draft(tab, :blank)
  tab.type("App name", "Klient {label}")
}

fn start_clients(labels: [Text]) -> BrowserTab {
  tab = open_tab("/")
  for label in labels { start_client(tab, label) }
  tab
}

// The names that Draft offers to bring back, in order.
fn offered(tab: BrowserTab) -> List<Text> {
  tab.click("Draft")
  choices = tab.texts(css(".choices button"))
  tab.press("escape")
  choices.filter_map(choice => choice.strip_prefix("Bring back ").map(name => Text(name)))
}

fn set_brand(tab: BrowserTab, code: Str) {
  open_step(tab, "Colors")
  tab.type("Brand color", code)
}

test "switching between two drafts keeps a third, and each of the two as it was last left" {
  set_time_limit(120s)
  tab = start_clients(["C", "A", "B"])
  for turn in 1..=12 {
    bring_back(tab, if turn % 2 == 1 { "Klient A" } else { "Klient B" })
    set_brand(tab, "#1F4A{turn.zero_pad(2)}")
  }

  expect offered(tab) == ["Klient A", "Klient C"]
  tab.reload()
  expect tab.value("App name") == "Klient B" and offered(tab) == ["Klient A", "Klient C"]
  bring_back(tab, "Klient A")
  open_step(tab, "Colors")
  expect tab.value("Brand color") == "#1F4A11"
}

test "bringing back the oldest of ten drafts, and undoing that, keeps them all" {
  set_time_limit(120s)
  labels = List.filled_by(11, index => (index + 1).zero_pad(2))
  newest_first = labels.reversed().map(label => "Klient {label}")
  tab = start_clients(labels)
  bring_back(tab, "Klient 01")
  expect offered(tab) == newest_first[..10]
  tab.click("Undo")
  tab.reload()
  expect tab.value("App name") == "Klient 11" and offered(tab) == newest_first[1..]
}

test "Undo brings back the draft that a blank form pushed out, and Redo pushes it out again" {
  set_time_limit(120s)
  labels = List.filled_by(11, index => (index + 1).zero_pad(2))
  newest_first = labels.reversed().map(label => "Klient {label}")
  tab = start_clients(labels)
  replace_draft(tab, :blank)
  expect offered(tab) == newest_first[..10]
  tab.click("Undo")
  expect tab.value("App name") == "Klient 11" and offered(tab) == newest_first[1..]
  tab.click("Redo")
  expect offered(tab) == newest_first[..10]
}

test "a file that's just like an earlier draft brings that one back" {
  tab = start_clients(["A"])
  choose_in_draft_menu(tab, "Save the draft as a file")
  [saved] = tab.downloads() else panic("there should be one file")
  expect saved.name == "branding-draft.json"
  for label in ["B", "C"] { start_client(tab, label) }
  open_file(tab, saved.name, saved.body)
  expect tab.value("App name") == "Klient A" and offered(tab) == ["Klient C", "Klient B"]

  // It has left the list, and isn't just hidden while it's like the open draft.
  tab.type("App name", "Klient D")
  expect offered(tab) == ["Klient C", "Klient B"]
}

test "a draft with no name can be brought back" {
  tab = open_tab("/")
  replace_draft(tab, :blank)
  tab.click("Delivery")
  replace_draft(tab, :example)
  expect offered(tab) == ["a draft with no name"]
  bring_back(tab, "a draft with no name")
  expect tab.value("App name") == "" and tab.is_checked("Delivery") and offered(tab) == []
}

type Move = switch | switch_with_storage_full | recolor | undo | redo | reload | glance_at_example

test "however drafts are switched, each is open or offered, just once, and as it was last left" {
  set_time_limit(120s)
  (count, seed) = each((3, u64(1)), (3, 2), (11, 3), (11, 4))
  var rng = random.new(seed)
  names = List.filled_by(count, index => "Klient {index.zero_pad(2)}")
  drafts = names.map(name => Intake { ..Intake.blank(), name })
  var last_left = Map.of(drafts, it => (it.name, it)), open = names[0]
  tab = open_tab("/")
  tab.store(:local, "intake", json.encode(drafts[0]))
  tab.store(:local, "earlier_drafts", json.encode(EarlierDrafts { drafts: drafts[1..] }))
  for turn in 0..30 {
    move = Move.all[rng.below(Move.all.size)]
    match move {
      :switch | :switch_with_storage_full => {
        tab.set_storage_full(move == :switch_with_storage_full)
        open = names.filter(name => name != open)[rng.below(count - 1)]
        bring_back(tab, open)
        tab.set_storage_full(false)
      }
      :undo => if tab.is_enabled("Undo") { tab.click("Undo") }
      :redo => if tab.is_enabled("Redo") { tab.click("Redo") }
      :reload => tab.reload()
      :glance_at_example if count <= 10 => {
        replace_draft(tab, :example)
        tab.click("Undo")
      }
      :glance_at_example | :recolor => {}
    }

    // A change also saves what a full storage had refused, and leaves nothing to redo.
    if move is :recolor | :switch_with_storage_full | :glance_at_example {
      set_brand(tab, "#{turn.hex(6)}")
      last_left[open].scheme.brand = rgb(u32(turn))
    }

    now = stored_draft(tab)
    if move is :undo | :redo and now.name == open { last_left[open] = now }
    if move is :undo | :redo { open = now.name }
    expect now == last_left[open]
    expect (offered(tab) + [open]).sorted() == names
  }
}

test "typing a name that an earlier draft has, on the way to another, doesn't lose that draft" {
  tab = start_clients(["1", "1"])
  expect offered(tab) == []
  tab.type("App name", "Klient 10")
  tab.reload()
  expect offered(tab) == ["Klient 1"]
}
