// Made-up clients, with the mistakes that real ones make.
import ./catalog { Message }
import ./intake { Intake }
import ./language { Language }
import ./scheme { Scheme, rgb }

pub const all: List<Intake> = [pierogi_shop(), ramen_bar()]

fn write(edit intake: Intake, message: Message, language: Language, forms: [Str]) {
  lines = message.lines(language)
  for index, wording in forms { intake.type_in(lines[index], wording) }
}

pub fn pierogi_shop() -> Intake {
  var intake = Intake {
    ..Intake.blank(),
    name: "Pierogarnia Zosi",
    extras: [:delivery, :loyalty, :coupons],
    languages: [:polish, :english],
    scheme: Scheme {
      brand: rgb(0xee6c4d),
      on_brand: rgb(0xffffff),
      accent: rgb(0x2d6a4f),
      on_accent: rgb(0xffffff),
      background: rgb(0xfdf3e3),
      card: rgb(0xffffff),
      text: rgb(0x33231b),
      muted: rgb(0x7a6558),
      stamp_card: rgb(0x4a2c1d),
      stamp: rgb(0xffcf5c),
    },
  }

  write(edit intake, :greeting, :polish, [`Smacznego, {customer}!`])
  write(edit intake, :dish_count, :polish, [
    `{count} pieróg`,
    `{count} pierogi`,
    "",
    `{count} pieroga`,
  ])
  write(edit intake, :add_button, :polish, ["Dodaj do koszyka"])
  write(edit intake, :arrival, :polish, [`Będziemy o {godzina}`])
  write(edit intake, :book_button, :polish, ["Zarezerwuj stolik u Babci Zosi już teraz"])
  intake
}

pub fn ramen_bar() -> Intake {
  var intake = Intake {
    ..Intake.blank(),
    name: "Nocny Ramen",
    extras: [:delivery, :loyalty, :coupons, :booking],
    languages: [:polish, :english, :ukrainian, :german],
    limit: :strict,
    scheme: Scheme {
      brand: rgb(0xffc53d),
      on_brand: rgb(0x1a1405),
      accent: rgb(0xff9ebd),
      on_accent: rgb(0x14060b),
      background: rgb(0x12121c),
      card: rgb(0x232336),
      text: rgb(0xf4f1ff),
      muted: rgb(0x77739a),
      stamp_card: rgb(0x7ee8d0),
      stamp: rgb(0x08241e),
    },
  }

  write(edit intake, :stamp_count, :polish, [`Masz {count} miskę`, `Masz {count} miski`])
  write(edit intake, :add_button, :german, ["Hinzufügen"])
  write(edit intake, :pay_button, :english, ["Slurp now for"])
  intake
}
