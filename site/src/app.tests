import test_tabs { css, open_tab }
import ./page_helpers { open_example }

with test_tabs

test "whatever has a tooltip can take the keyboard's focus" {
  tab = open_example(each("App", "Colors", "Wording"))
  expect tab.count(css("[data-tip]")) > 0
  expect tab.count(css("[data-tip]:not(button):not(input):not([tabindex='0'])")) == 0
}

test "pressing and typing at random breaks nothing" {
  set_time_limit(120s)
  open_tab("/").run_random_steps(80)
}
