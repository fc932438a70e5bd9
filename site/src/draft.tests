import test_tabs { BrowserTab, open_tab, wait }
import ./reading { open_form }

with test_tabs

fn has_notice(tab: BrowserTab) -> Bool {
  tab.is_visible("Your saved draft couldn’t be read, so this is an example.")
}

fn stored_draft(tab: BrowserTab) -> Text {
  tab.stored(:local, "intake") else panic("nothing is stored")
}

// Cuts the end off the stored draft, and returns what's left.
fn reload_damaged(tab: BrowserTab) -> Text {
  whole = stored_draft(tab)
  damaged = whole.first_chars(whole.char_count() - 20)
  tab.store(:local, "intake", damaged)
  tab.reload()
  damaged
}

test "a client is told that their draft couldn't be read, until they dismiss that" {
  tab = open_form("App")
  damaged = reload_damaged(tab)
  expect tab.value("App name") == "Pierogarnia Zosi" and has_notice(tab)
  wait(1m)
  expect has_notice(tab) and stored_draft(tab) == damaged
  tab.click("Dismiss")
  expect not has_notice(tab) and stored_draft(tab) == damaged
}

test "a first visit has no notice, and nor has a draft that can be read" {
  expect not has_notice(open_tab("/"))
  tab = open_form("App")
  tab.reload()
  expect tab.value("App name") == "Bar Miś" and not has_notice(tab)
}
