import ./catalog { Feature, Line }
import ./language { Language }
import ./layout { screen_height }
import ./problems { problems_in }
import ./scheme { Role, rgb }

test "when every color is the same, the pins are still apart and on the screen" {
  var intake = Intake { ..Intake.blank(), extras: Feature.all }
  for role in Role.all { intake.scheme.color(role) = rgb(0x777777) }
  preview = Preview { language: each(Language.all), count: :whole(5) }
  pins = pins_on(each(Screen.all), intake, problems_in(intake), preview)
  expect pins.size >= 5
  for index, pin in pins {
    expect 0 <= pin.x <= screen_width and 0 <= pin.y <= screen_height
    expect pins[..index].all(
      other => max((pin.x - other.x).abs(), (pin.y - other.y).abs()) >= pin_size
    )
  }
}

test "pins that crowd the tab bar stay on the screen" {
  var intake = Intake { ..Intake.blank(), name: "Bar Miś" }
  intake.scheme.muted = rgb(0x999999)
  intake.type_in(
    Line { message: :basket_title, language: :polish, form: :other },
    "Twoje zamówienie",
  )
  intake.type_in(
    Line { message: :account_tab, language: :polish, form: :other },
    "Moje konto klienta",
  )
  preview = Preview { language: :polish, count: :whole(5) }
  pins = pins_on(:menu, intake, problems_in(intake), preview)
  expect pins.size == 4
  for pin in pins { expect pin.y <= screen_height }
}
