import test_tabs { BrowserTab, open_tab, role, wait }
import ./reading { open_form }

with test_tabs

fn has_notice(tab: BrowserTab) -> Bool {
  tab.is_visible("Your saved draft couldn’t be read, so this is an example.")
}

fn stored_draft(tab: BrowserTab) -> Text {
  tab.stored(:local, "intake") else panic("nothing is stored")
}

// Cuts the end off the stored draft, and returns what's left.
fn reload_damaged(tab: BrowserTab) -> Text {
  whole = stored_draft(tab)
  damaged = whole.first_chars(whole.char_count() - 20)
  tab.store(:local, "intake", damaged)
  tab.reload()
  damaged
}

test "a client is told that their draft couldn't be read, until they dismiss that" {
  tab = open_form("App")
  damaged = reload_damaged(tab)
  expect tab.value("App name") == "Pierogarnia Zosi" and has_notice(tab)
  wait(1m)
  expect has_notice(tab) and stored_draft(tab) == damaged
  tab.click(each("Dismiss", "OK"))
  expect not has_notice(tab) and stored_draft(tab) == damaged
}

test "a first visit has no notice, and nor has a draft that can be read" {
  expect not has_notice(open_tab("/"))
  tab = open_form("App")
  tab.reload()
  expect tab.value("App name") == "Bar Miś" and not has_notice(tab)
}

test "whatever is stored, and however it's damaged, the client is told and it isn't erased" {
  set_time_limit(120s)
  key = each("intake", "earlier_drafts")
  tab = open_form("App")
  tab.click("Draft")
  tab.click("Nocny Ramen")
  whole = tab.stored(:local, key) else panic("nothing is stored")
  for text in ["", "null", "[", whole.replace("polish", "czech"), whole.replace("#", "?"), whole] {
    tab.store(:local, key, text)
    tab.reload()
    expect has_notice(tab) == (key == "intake" and text != whole)
    tab.click("Draft")
    expect tab.is_visible("Your earlier drafts couldn’t be read.")
      == (key == "earlier_drafts" and text != whole)
    expect tab.stored(:local, key) == text
  }
}

type Change = typing | unsaved_typing | blank_form | other_tab

test "the notice outlasts looking around, and goes with any change to the draft" {
  tab = open_form("App")
  damaged = reload_damaged(tab)
  tab.click("Finish")
  tab.click(role(:tab, "App"))
  expect has_notice(tab) and stored_draft(tab) == damaged
  match each(Change.all) {
    :typing => {
      tab.type("App name", "Bar")
      tab.click("Undo")
    }
    :unsaved_typing => {
      tab.set_storage_full(true)
      tab.type("App name", "Bar")
    }
    :blank_form => {
      tab.click("Start your own")
      expect tab.stored(:local, "intake.unread") == damaged
    }
    :other_tab => open_tab("/").type("App name", "Bar")
  }

  expect not has_notice(tab)
}
