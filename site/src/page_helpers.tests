// What the page tests share: ways to open the page, to work it and to read it.
import json
import test_tabs { BrowserTab, css, open_tab, role }
import ./rules/intake { Intake }

// The example that a first visit shows, open at one of its steps.
pub fn open_example(step: Str) -> BrowserTab {
  tab = open_tab("/")
  open_step(tab, step)
  tab
}

// A blank form with a name, open at one of its steps.
pub fn open_form(step: Str, choices: [Str] = []) -> BrowserTab {
  tab = open_tab("/")
  tab.click("Start your own")
  tab.type("App name", "Bar Miś")
  for choice in choices { tab.click(choice) }
  open_step(tab, step)
  tab
}

// The same just after a reload, so that there's nothing to undo and no notice on show.
pub fn reopen_form(step: Str) -> BrowserTab {
  tab = open_form("App")
  tab.reload()
  open_step(tab, step)
  tab
}

// The form's colors, with a yellow brand that has dark words on it.
pub fn open_yellow(choices: [Str] = []) -> BrowserTab {
  tab = open_form("Colors", choices: choices)
  tab.type("Brand color", "#FFC72C")
  tab.type("Button text color", "#27251F")
  tab
}

// A dark theme whose brand is a locked blue that's too faint on it.
pub fn open_dark_theme() -> BrowserTab {
  tab = open_form("Colors")
  for (title, color) in [
    ("Background", "#12121C"), ("Cards", "#232336"), ("Text", "#F4F1FF"),
    ("Quiet text", "#C9C5E0"), ("Accent", "#FF9EBD"), ("Badge text", "#14060B"),
  ] {
    tab.type("{title} color", color)
  }

  tab.click("Lock Brand")
  tab
}

pub fn open_step(tab: BrowserTab, step: Str) { tab.click(role(:tab, step)) }

pub fn choose_in_draft_menu(tab: BrowserTab, choice: Str) {
  tab.click("Draft")
  tab.click(choice)
}

pub fn open_file(tab: BrowserTab, name: Str, contents: [u8]) {
  tab.add_file(name, "application/json", contents)
  tab.click("Draft")
  tab.type(css("input[type=file]"), name)
}

pub fn choose_strict_limit(tab: BrowserTab) {
  tab.click(css(".limits button", text: "7:1 WCAG AAA"))
}

pub fn show_screens_in(tab: BrowserTab, language: Str) {
  tab.click(css("[aria-label='Language of the screens'] button", text: language))
}

pub fn write_wording_in(tab: BrowserTab, language: Str) {
  tab.click(css("[aria-label='Language of the wording'] button", text: language))
}

// Problems are numbered from 1, and so are the repairs on a problem's card.
pub fn take_repair(tab: BrowserTab, problem: Int, repair: Int) {
  tab.click(css("#problem-{problem} .repair:nth-child({repair})"))
}

pub fn take_first_repair(tab: BrowserTab) { take_repair(tab, problem: 1, repair: 1) }

pub fn take_last_repair(tab: BrowserTab, problem: Int) {
  tab.click(css("#problem-{problem} .repair:last-child"))
}

pub fn labels_on(tab: BrowserTab, screen: Str) -> List<Text> {
  tab.texts(css("#screen-{screen} text:not(.photo)"))
}

pub fn verdict(tab: BrowserTab) -> Text {
  [heading] = tab.texts(css("aside h2")) else panic("the list of problems has one heading")
  heading
}

pub fn headlines(tab: BrowserTab) -> List<Text> { tab.texts(css(".problem h3 span:last-child")) }

// What each problem's card says under its headline.
pub fn details(tab: BrowserTab) -> List<Text> { tab.texts(css(".problem > p")) }

// What the buttons on a problem's card say that they do.
pub fn repairs_of(tab: BrowserTab, problem: Int) -> List<Text> {
  tab.texts(css("#problem-{problem} .what > span"))
}

// Each problem's headline, with the ratio that its card gives.
pub fn faint_pairs(tab: BrowserTab) -> List<Text> {
  said = details(tab)
  var found = List<Text>()
  for index, headline in headlines(tab) {
    ratio = said[index].words().list().first_where(word => word.ends_with(":1,")) else ""
    found.push("{headline.replace(" is too faint", "")} {ratio.replace(",", "")}")
  }

  found
}

pub fn stored_text(tab: BrowserTab, key: Str = "intake") -> Text {
  tab.stored(:local, key) else panic("nothing is stored")
}

pub fn stored_draft(tab: BrowserTab) -> Intake { json.decode<Intake>(stored_text(tab)) }

// Finishes, and downloads branding.json.
pub fn handed_over(tab: BrowserTab) -> json.Doc {
  tab.click("Finish")
  tab.click("Download branding.json")
  json.parse(tab.downloads()[0].text())
}

// Each row of branding.json's contrast report, such as "text card 17.23:1".
pub fn contrast_rows(file: json.Doc) -> List<Text> {
  file.at("contrast").decode<List<Map<Text, Text>>>().map(row => row.values().join(" "))
}
