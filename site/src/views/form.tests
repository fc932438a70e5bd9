import test_tabs { css, open_tab }

with test_tabs

test "a step that has a problem has a dot" {
  tab = open_tab("/")
  expect tab.texts(css(".steps [role=tab]")) == ["App", "Colors", "Wording"]
  expect tab.texts(css(".steps [role=tab]:has(.dot)")) == ["Colors", "Wording"]
}

test "Next leads through the steps, and then to the first problem" {
  tab = open_tab("/")
  for step in ["Colors", "Wording"] {
    tab.click("Next: {step}")
    expect tab.texts(css("#form h2")) == [step]
  }

  tab.click("Next: Handoff")
  expect tab.is_visible("Fix 6 problems to finish. Start with this one.")
  expect tab.is_focused("Brand color")
}
