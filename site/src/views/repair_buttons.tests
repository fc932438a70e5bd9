import test_tabs { BrowserTab, css, open_tab }
import ../page_helpers {
  choose_strict_limit, contrast_rows, details, faint_pairs, handed_over, headlines, labels_on,
  open_dark_theme, open_form, open_step, open_yellow, repairs_of, take_first_repair, take_repair,
  verdict, write_wording_in,
}

with test_tabs

// What one repair's button says that it does, without the sample letters.
fn lines_of(tab: BrowserTab, number: Int, repair: Int) -> List<Text> {
  lines = tab.texts(css("#problem-{number} .repair:nth-child({repair}) .what > span"))
  lines.map(line => Text(line.replace("Aa", "").trim()))
}

fn notes_under(tab: BrowserTab, number: Int, repair: Int) -> List<Text> {
  tab.texts(css("#problem-{number} .repair:nth-child({repair}) small"))
}

test "a written amount gives way to the placeholder, currency and all" {
  tab = open_form("Wording")
  tab.type("Pay button", "Zapłać 49,99 zł")
  expect repairs_of(tab, 1)[0] == `Use “Zapłać {total}”`
  take_first_repair(tab)
  expect labels_on(tab, "basket").last() == "Zapłać 104,50 zł"
  expect verdict(tab) == "No problems"
}

test "a currency that's typed after the total is a problem like any other" {
  tab = open_form("Wording")
  tab.type("Pay button", `Płacę {total} zł!`)
  expect verdict(tab) == "1 problem to fix"
  expect headlines(tab) == ["The currency is doubled"]
  expect details(tab) == [`{total} already has its currency, so this reads “Płacę 104,50 zł zł!”.`]
  expect tab.texts(css(".pin")) == ["1"]
  tab.click("Finish")
  expect tab.count(css(".sheet")) == 0
  open_step(tab, "App")
  tab.click("Problem 1 on Basket")
  expect tab.is_focused("Pay button")
  expect tab.count(css("#screen-basket .problem-ring")) == 1
  expect repairs_of(tab, 1)[0] == `Use “Płacę {total}!”`
  tab.type("Pay button", `{total} złóż zamówienie`)
  expect verdict(tab) == "No problems"
}

test "a doubled currency on a coupon blocks finishing only while Coupons is on" {
  tab = open_form("Wording", choices: ["Coupons"])
  tab.type("Discount", `Rabat {total}pln`)
  expect verdict(tab) == "1 problem to fix"
  expect repairs_of(tab, 1)[0] == `Use “Rabat {total}”`
  open_step(tab, "App")
  tab.click("Coupons")
  tab.click("Finish")
  expect tab.texts(css(".cover h2")) == ["Bar Miś"]
}

test "a bright fill with dark words goes only as dark as it must, and its words follow" {
  (fill, words) = each(("Brand", "Button text"), ("Accent", "Badge text"))
  tab = open_form("Colors")
  tab.type("{fill} color", "#FFC72C")
  tab.type("{words} color", "#111111")
  [first, second] = lines_of(tab, 1, 2) else panic("two colors should change")
  expect first == "Make {fill} #896A13" and second.starts_with("Make {words} #")
  take_repair(tab, problem: 1, repair: 2)
  expect verdict(tab) == "No problems"
}

test "a bright brand goes only as dark as it must at the strict limit too" {
  tab = open_form("Colors")
  choose_strict_limit(tab)
  tab.type("Brand color", "#00CCBC")
  tab.type("Button text color", "#111111")
  [first, second] = lines_of(tab, 1, 2) else panic("two colors should change")
  expect first == "Make Brand #005C55" and second.starts_with("Make Button text #")
  take_repair(tab, problem: 1, repair: 2)
  expect verdict(tab) == "No problems"
}

test "a shortening keeps the thing that's counted" {
  tab = open_form("Wording", choices: ["Loyalty stamps"])
  tab.type("Stamps collected, many", `Masz już {count} złotych gwiazdek`)
  expect repairs_of(tab, 3)[0] == `Use “Masz {count} złotych gwiazdek”`
  take_repair(tab, problem: 3, repair: 1)
  expect tab.texts(css("#message-stamp_count .room")) == ["185 of 188 px"]
  expect labels_on(tab, "stamps").has("Masz 5 złotych gwiazdek")
}

test "if only words after the count could go, just the standard wording is offered" {
  tab = open_form("Wording")
  tab.type("Dishes on the menu, many", `{count} pierogów prosto z pieca`)
  expect headlines(tab)[2] == "A label doesn’t fit"
  expect repairs_of(tab, 3) == [`Use the standard “{count} dań”`]
}

test "a rewording is marked as a guess and shows how it will read, unlike the standard" {
  tab = open_form("Wording", choices: ["Loyalty stamps"])
  tab.type("Stamps collected, one", "Masz jedną gwiazdkę")
  expect repairs_of(tab, 1)
    == [`Use “Masz jedną {count} gwiazdkę”`, `Use the standard “Masz {count} pieczątkę”`]
  expect notes_under(tab, 1, 1)
    == ["It will read “Masz jedną 1 gwiazdkę”.", "A guess. Check that it says what you mean."]
  expect notes_under(tab, 1, 2) == ["This resets all of the message’s forms."]
}

test "whatever it mends, a rewording is a guess, and reads with a count of its own form" {
  (language, field, typed, number, reading) = each(
    ("Polish", "Pay button", `Daj {total} zł`, 1, "Daj 104,50 zł"),
    ("Polish", "Greeting", `Hej, {imię}!`, 1, "Hej, Małgorzata!"),
    ("Polish", "Add button", "Dodaj do koszyka", 1, ""),
    ("Polish", "Add button", `Kup {count}`, 1, ""),
    ("Polish", "Dishes on the menu, few", `{count pizze`, 2, "2 pizze"),
    ("Polish", "Dishes on the menu, many", `Aż {count} {count} pizz`, 3, "Aż 5 pizz"),
    ("Polish", "Dishes on the menu, other", "pizzy", 4, "1,5 pizzy"),
    ("Polish", "Dishes on the menu, one", `{count} pieróg`, 2, "5 pierogów"),
    ("English", "Dishes on the menu, other", "pies", 2, "2 pies"),
    ("English", "Pay button", "Send 9.99 PLN", 1, "Send 104.50 zł"),
  )
  tab = open_form("Wording", choices: ["Offer English"])
  write_wording_in(tab, language)
  tab.type(field, typed)
  notes = notes_under(tab, number, 1)
  expect notes.count(note => note.starts_with("A guess")) == 1
  expect notes.filter(note => not note.starts_with("A guess"))
    == if reading.is_empty() { [] } else { ["It will read “{reading}”."] }
  expect not notes_under(tab, number, 2).any(note => note.contains("guess"))
}

test "a shorter name has no dash at either end, and is marked as a guess" {
  (name, first, second) = each(
    ("Pierogarnia Staropolska – Kraków", "Kraków", "Pierogarnia"),
    ("Kuchnia Staropolska - Pod Lipami", "Pod Lipami", "Kuchnia Staropolska"),
    ("Smaczne Pierogi & Naleśniki", "Pierogi & Naleśniki", "Smaczne Pierogi"),
  )
  tab = open_form("App")
  tab.type("App name", name)
  expect repairs_of(tab, 1) == ["Use “{first}”", "Use “{second}”"]
  for repair in [1, 2] {
    expect notes_under(tab, 1, repair) == ["A guess. Check that it says what you mean."]
  }

  take_first_repair(tab)
  expect labels_on(tab, "menu")[1] == first and verdict(tab) == "No problems"
}

const outline_yellow = "Keep Brand #FFC72C and outline it"

test "a yellow brand is kept by an outline and a darker ink, which one Undo takes back" {
  tab = open_yellow()
  for number in [1, 2] {
    expect lines_of(tab, number, 1) == [outline_yellow, "Make Brand ink #896A13"]
    expect lines_of(tab, number, 2)[0] == "Make Brand #896A13"
  }

  (yellow, olive) = ("255, 199, 44", "137, 106, 19")
  expect tab.count(css("#problem-1 .keeping b[style*='{yellow}'][style*='{olive}']")) == 1
  take_repair(tab, problem: each(1, 2), repair: 1)
  expect verdict(tab) == "No problems" and tab.value("Button text color") == "#27251F"

  // The menu has a header and two buttons.
  expect tab.count(css("#screen-menu g[style*='{yellow}'] > rect")) == 3
  expect tab.count(css("#screen-menu g[style*='{olive}'] > rect")) == 3
  expect tab.texts(css("#screen-menu g[style*='{olive}'] text")) == ["34,50 zł", "35,00 zł", "Menu"]
  tab.click("Undo")
  expect faint_pairs(tab) == ["Brand on Background 1.40:1", "Brand on Cards 1.56:1"]
}

test "a client's own ink is kept if it passes, and the outline is no help once it follows again" {
  tab = open_yellow()
  tab.type("Brand ink color", "#27251F")
  expect lines_of(tab, 1, 1) == [outline_yellow]
  take_first_repair(tab)
  expect verdict(tab) == "No problems" and tab.value("Brand ink color") == "#27251F"
  tab.click("Follow Brand")
  expect faint_pairs(tab) == ["Brand on Background 1.40:1", "Brand on Cards 1.56:1"]
  expect lines_of(tab, 1, 1) == ["Keep Brand #FFC72C and its outline", "Make Brand ink #896A13"]
}

test "an ink that would fail as an outline gives way to the fill's nearest shade" {
  tab = open_yellow()
  tab.type("Brand ink color", "#937215")
  for number in [1, 2] {
    expect lines_of(tab, number, 1) == [outline_yellow, "Make Brand ink #896A13"]
  }
}

test "the outline isn't offered if it would change a locked ink" {
  tab = open_yellow()
  tab.type("Brand ink color", "#937215")
  tab.click("Lock Brand ink")
  expect tab.count(css(".keeping")) == 0 and lines_of(tab, 1, 1)[0] == "Make Brand #896A13"
  tab.type("Brand ink color", "#27251F")
  expect lines_of(tab, 1, 1) == [outline_yellow]
}

test "a repair changes the color that isn't locked, and with both locked the card links to them" {
  tab = open_form("Colors")
  tab.type("Quiet text color", "#767676")
  tab.click("Lock Quiet text")
  expect faint_pairs(tab) == ["Quiet text on Background 4.08:1"]
  expect repairs_of(tab, 1) == ["Make Background #FFFFFF"] and tab.count(css(".blocked")) == 0
  tab.click("Undo")
  tab.click("Lock Background")
  expect repairs_of(tab, 1) == ["Make Quiet text #6F6F6F"]
  for title in ["Quiet text", "Text"] { tab.click("Lock {title}") }
  expect tab.count(css(".repair")) == 0
  expect tab.is_visible("No repair was found that keeps your locked colors. To get one, unlock:")
  expect tab.texts(css(".blocked button")) == ["Background", "Quiet text"]
  tab.click("Finish")
  expect tab.count(css(".sheet")) == 0
  for title in ["Background", "Quiet text"] {
    open_step(tab, "App")
    tab.click(css(".blocked button", text: title))
    expect tab.is_focused("{title} color")
  }
}

test "a locked fill that no words can be read on has no repair until it's unlocked" {
  tab = open_form("Colors")
  choose_strict_limit(tab)
  tab.click("Lock Brand")
  tab.type("Brand color", "#EE6C4D")
  tab.click("Outline Brand")
  tab.type("Brand ink color", "#171B24")
  expect faint_pairs(tab) == ["Button text on Brand 3.04:1"]
  expect tab.count(css(".repair")) == 0 and tab.texts(css(".blocked button")) == ["Brand"]
  tab.click("Lock Brand")
  take_first_repair(tab)
  expect verdict(tab) == "No problems"
}

test "in a dark theme, a locked fill is outlined in a lighter ink" {
  tab = open_dark_theme()
  expect faint_pairs(tab) == ["Brand on Background 2.12:1", "Brand on Cards 1.76:1"]
  expect lines_of(tab, 1, 1) == ["Keep Brand #1F4A8A and outline it", "Make Brand ink #718DB8"]
  expect tab.is_disabled("Lock Brand ink")
  take_first_repair(tab)
  expect verdict(tab) == "No problems" and not tab.is_disabled("Lock Brand ink")
}

test "white words on yellow are first offered black, which one Undo takes back" {
  tab = open_form("Colors")
  tab.type("Brand color", "#FFC72C")
  before = faint_pairs(tab)
  expect before
    == ["Brand on Background 1.40:1", "Button text on Brand 1.56:1", "Brand on Cards 1.56:1"]
  expect repairs_of(tab, 2)
    == ["Make Button text #000000", "Make Brand #896A13", "Make Button text #585858"]
  expect notes_under(tab, 2, 1) == ["Passes 4.5:1 everywhere it’s used."]
  swatch = "#problem-2 .repair:first-child i"
  expect tab.count(css("{swatch}:first-of-type[style*='(255, 255, 255']")) == 1
  expect tab.count(css("{swatch}:last-of-type[style*='(0, 0, 0']")) == 1
  take_repair(tab, problem: 2, repair: 1)
  expect tab.value("Button text color") == "#000000" and tab.value("Brand color") == "#FFC72C"
  expect tab.texts(css("#role-on_brand .ratio")) == ["Brand 13.45:1"]
  expect faint_pairs(tab) == ["Brand on Background 1.40:1", "Brand on Cards 1.56:1"]
  tab.click("Undo")
  expect tab.value("Button text color") == "#FFFFFF" and faint_pairs(tab) == before
}

test "on the example, the first repairs keep the brand's color" {
  tab = open_tab("/")
  take_first_repair(tab)
  expect faint_pairs(tab)[0] == "Button text on Brand 3.04:1"
  take_first_repair(tab)
  open_step(tab, "Colors")
  expect tab.value("Brand color") == "#EE6C4D" and tab.is_checked("Outline Brand")
  expect tab.value("Brand ink color") == "#B65139" and tab.value("Button text color") == "#000000"
  expect headlines(tab)
    == ["The “many” form is missing", "A label doesn’t fit", `{godzina} isn’t a placeholder`]
}

test "faint badge text is first offered white, which is then handed over" {
  tab = open_form("Colors")
  tab.type("Badge text color", "#5A1030")
  expect faint_pairs(tab) == ["Badge text on Accent 1.63:1"]
  expect repairs_of(tab, 1) == ["Make Badge text #FFFFFF", "Make Badge text #D2B9C0"]
  take_first_repair(tab)
  file = handed_over(tab)
  expect file.at("colors").at("on_accent").text() == "#FFFFFF"
  pairs = contrast_rows(file)
  expect pairs.has("on_accent accent 8.28:1")
}

test "faint stamps are first offered white" {
  tab = open_form("Colors", choices: ["Loyalty stamps"])
  tab.type("Stamps color", "#3A5A9A")
  expect faint_pairs(tab) == ["Stamps on Stamp card 2.16:1"]
  expect repairs_of(tab, 1) == ["Make Stamps #FFFFFF", "Make Stamps #7890BD"]
}

test "where black and white both pass, the one with the higher ratio comes first" {
  (brand, plain, nearest) =
    each(("#757575", "#FFFFFF", "#FDFDFD"), ("#767676", "#000000", "#FFFFFF"))
  tab = open_form("Colors")
  tab.type("Background color", "#FFFFFF")
  tab.type("Button text color", "#999999")
  tab.type("Brand color", brand)
  expect repairs_of(tab, 1)
    == ["Make Button text {plain}", "Make Brand #323232", "Make Button text {nearest}"]
}

test "if the nearest shade that passes is plain white, it's shown just once, in first place" {
  tab = open_form("Colors")
  choose_strict_limit(tab)
  tab.type("Background color", "#FFFFFF")
  tab.type("Brand color", "#595959")
  tab.type("Button text color", "#CCCCCC")
  expect faint_pairs(tab) == ["Button text on Brand 4.36:1"]
  expect repairs_of(tab, 1) == ["Make Button text #FFFFFF", "Make Brand #3A3A3A"]
}

test "words that aren't on a fill are offered only the nearest shades" {
  tab = open_form("Colors")
  tab.type("Quiet text color", "#767676")
  expect faint_pairs(tab) == ["Quiet text on Background 4.08:1"]
  expect repairs_of(tab, 1) == ["Make Quiet text #6F6F6F", "Make Background #FFFFFF"]
}

test "black is offered on a locked fill, but not for locked words" {
  tab = open_form("Colors")
  tab.type("Brand color", "#FFC72C")
  tab.click("Lock Brand")
  expect repairs_of(tab, 2) == ["Make Button text #000000", "Make Button text #585858"]
  tab.click("Undo")
  tab.click("Lock Button text")
  expect repairs_of(tab, 2) == ["Make Brand #896A13"]
}

test "neither black nor white is offered if neither passes" {
  tab = open_form("Colors")
  choose_strict_limit(tab)
  tab.type("Brand color", "#EE6C4D")
  expect faint_pairs(tab)[1] == "Button text on Brand 3.04:1"
  expect repairs_of(tab, 2) == ["Make Brand #863A28"]
}
