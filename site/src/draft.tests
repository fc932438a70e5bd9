import test_tabs { BrowserTab, open_tab, wait }
import ./page_helpers {
  choose_in_draft_menu, labels_on, open_form, open_step, reopen_form, stored_text,
}

with test_tabs

test "typing in a field is one step to undo" {
  tab = open_tab("/")
  tab.click("Delivery")
  tab.type("App name", "B")
  tab.type("App name", "Bar")
  tab.click("Undo")
  expect tab.value("App name") == "Pierogarnia Zosi" and not tab.is_checked("Delivery")
  tab.click("Undo")
  expect tab.is_checked("Delivery") and tab.is_disabled("Undo")
  tab.click("Redo")
  tab.click("Redo")
  expect tab.value("App name") == "Bar" and tab.is_disabled("Redo")
}

test "Undo goes back 200 steps" {
  set_time_limit(120s)
  tab = reopen_form("App")
  for _ in 0..201 { tab.click("Delivery") }
  for _ in 0..200 { tab.click("Undo") }
  expect tab.is_disabled("Undo") and tab.is_checked("Delivery")
}

test "two tabs share the draft, and one can't undo the other's work" {
  first = open_tab("/")
  second = open_tab("/")
  first.type("App name", "Bar Miś")
  second.click("Offer German")
  expect second.value("App name") == "Bar Miś"
  expect first.is_checked("Offer German") and first.is_disabled("Undo")
}

test "typing still works when nothing can be saved" {
  tab = open_tab("/")
  tab.set_storage_full(true)
  tab.type("App name", "Bar Miś")
  expect labels_on(tab, "menu")[1] == "Bar Miś"
}

fn has_notice(tab: BrowserTab) -> Bool {
  tab.is_visible("Your saved draft couldn’t be read, so this is an example.")
}

// Cuts the end off the stored draft, and returns what's left.
fn reload_damaged(tab: BrowserTab) -> Text {
  whole = stored_text(tab)
  damaged = whole.first_chars(whole.char_count() - 20)
  tab.store(:local, "intake", damaged)
  tab.reload()
  damaged
}

test "a client is told that their draft couldn't be read, until they dismiss that" {
  tab = open_form("App")
  damaged = reload_damaged(tab)
  expect tab.value("App name") == "Pierogarnia Zosi" and has_notice(tab)
  wait(1m)
  expect has_notice(tab) and stored_text(tab) == damaged
  tab.click(each("Dismiss", "OK"))
  expect not has_notice(tab) and stored_text(tab) == damaged
}

test "a first visit has no notice, and nor has a draft that can be read" {
  expect not has_notice(open_tab("/"))
  tab = open_form("App")
  tab.reload()
  expect tab.value("App name") == "Bar Miś" and not has_notice(tab)
}

test "whatever is stored, and however it's damaged, the client is told and it isn't erased" {
  set_time_limit(120s)
  key = each("intake", "earlier_drafts")
  tab = open_form("App")
  choose_in_draft_menu(tab, "Nocny Ramen")
  whole = stored_text(tab, key: key)
  for text in ["", "null", "[", whole.replace("polish", "czech"), whole.replace("#", "?"), whole] {
    tab.store(:local, key, text)
    tab.reload()
    expect has_notice(tab) == (key == "intake" and text != whole)
    tab.click("Draft")
    expect tab.is_visible("Your earlier drafts couldn’t be read.")
      == (key == "earlier_drafts" and text != whole)
    expect tab.stored(:local, key) == text
  }
}

type Change = typing | unsaved_typing | blank_form | other_tab

test "the notice outlasts looking around, and goes with any change to the draft" {
  tab = open_form("App")
  damaged = reload_damaged(tab)
  tab.click("Finish")
  open_step(tab, "App")
  expect has_notice(tab) and stored_text(tab) == damaged
  match each(Change.all) {
    :typing => {
      tab.type("App name", "Bar")
      tab.click("Undo")
    }
    :unsaved_typing => {
      tab.set_storage_full(true)
      tab.type("App name", "Bar")
    }
    :blank_form => {
      tab.click("Start your own")
      expect tab.stored(:local, "intake.unread") == damaged
    }
    :other_tab => open_tab("/").type("App name", "Bar")
  }

  expect not has_notice(tab)
}
