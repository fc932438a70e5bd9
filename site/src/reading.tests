// Ways for the page tests to open the page and read it.
import json
import test_tabs { BrowserTab, css, open_tab, role }
import ./rules/intake { Intake }

// A blank form with a name, open at one of its steps.
pub fn open_form(step: Str, choices: [Str] = []) -> BrowserTab {
  tab = open_tab("/")
  tab.click("Start your own")
  tab.type("App name", "Bar Miś")
  for choice in choices { tab.click(choice) }
  tab.click(role(:tab, step))
  tab
}

// The form's colors, with a yellow brand that has dark words on it.
pub fn open_yellow(choices: [Str] = []) -> BrowserTab {
  tab = open_form("Colors", choices: choices)
  tab.type("Brand color", "#FFC72C")
  tab.type("Button text color", "#27251F")
  tab
}

// A dark theme whose brand is a locked blue that's too faint on it.
pub fn open_dark_theme() -> BrowserTab {
  tab = open_form("Colors")
  for (title, color) in [
    ("Background", "#12121C"), ("Cards", "#232336"), ("Text", "#F4F1FF"),
    ("Quiet text", "#C9C5E0"), ("Accent", "#FF9EBD"), ("Badge text", "#14060B"),
  ] {
    tab.type("{title} color", color)
  }

  tab.click("Lock Brand")
  tab
}

// Each problem's headline, with the ratio that its card gives.
pub fn faint_pairs(tab: BrowserTab) -> List<Text> {
  details = tab.texts(css(".problem > p"))
  var found = List<Text>()
  for index, headline in tab.texts(css(".problem h3 span:last-child")) {
    ratio = details[index].words().list().first_where(word => word.ends_with(":1,")) else ""
    found.push("{headline.replace(" is too faint", "")} {ratio.replace(",", "")}")
  }

  found
}

pub fn labels_on(tab: BrowserTab, screen: Str) -> List<Text> {
  tab.texts(css("#screen-{screen} text:not(.photo)"))
}

pub fn verdict(tab: BrowserTab) -> Text { tab.texts(css("aside h2"))[0] }

pub fn stored_draft(tab: BrowserTab) -> Intake {
  json.decode<Intake>(tab.stored(:local, "intake") else panic("nothing is stored"))
}

// Finishes, and downloads branding.json.
pub fn handed_over(tab: BrowserTab) -> json.Doc {
  tab.click("Finish")
  tab.click("Download branding.json")
  json.parse(tab.downloads()[0].text())
}
