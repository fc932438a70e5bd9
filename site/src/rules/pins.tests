import random
import ./catalog { Feature, Line, Message }
import ./language { Language }
import ./layout { screen_height }
import ./problems { problems_in }
import ./scheme { Fill, Role, rgb }

fn expect_apart_and_on_screen(pins: [Pin]) {
  for index, pin in pins {
    expect 0 <= pin.x <= screen_width and 0 <= pin.y <= screen_height
    expect pins[..index].all(
      other => max((pin.x - other.x).abs(), (pin.y - other.y).abs()) >= pin_size
    )
  }
}

// If a pin hides words, then so would one at any other free place that touches what it marks.
fn expect_off_words_where_possible(pins: [Pin], screen: Screen, intake: Intake, preview: Preview) {
  words = words_on(screen, intake, preview)
  for index, pin in pins {
    if not words.any(area => area.overlaps(at(pin.x, pin.y, 0, 0).grown(reach))) { continue }
    spots = spoiled_spots(intake, pin.problem).filter(spot => spot.screen == screen)
    spot = clearest(spots) else panic("a pin marks something")
    around = extent(spot.piece(), intake, preview).grown(reach)
    for x in around.x..=around.right() {
      for y in around.y..=around.bottom() {
        if around.x < x < around.right() and around.y < y < around.bottom() { continue }
        expect not is_free((x, y), pins[..index])
          or words.any(area => area.overlaps(at(x, y, 0, 0).grown(reach)))
      }
    }
  }
}

test "when every color is the same, the pins are still apart and on the screen" {
  var intake = Intake { ..Intake.blank(), extras: Feature.all }
  for role in Role.all { intake.scheme.set_color(role, rgb(0x777777)) }
  preview = Preview { language: each(Language.all), count: :whole(5) }
  pins = pins_on(each(Screen.all), intake, problems_in(intake), preview)
  expect pins.size >= 5
  expect_apart_and_on_screen(pins)
}

test "pins that crowd the tab bar stay on the screen" {
  var intake = Intake { ..Intake.blank(), name: "Bar Miś" }
  intake.scheme.muted = rgb(0x999999)
  intake.type_in(
    Line { message: :basket_title, language: :polish, form: :other },
    "Twoje zamówienie",
  )
  intake.type_in(
    Line { message: :account_tab, language: :polish, form: :other },
    "Moje konto klienta",
  )
  preview = Preview { language: :polish, count: :whole(5) }
  pins = pins_on(:menu, intake, problems_in(intake), preview)
  expect pins.size == 4
  for pin in pins { expect pin.y <= screen_height }
}

test "whatever is wrong, each problem in view has a pin, on the screen and clear of the others" (
  seed: u64,
  preview: Preview,
) {
  var rng = random.new(seed)
  var intake = Intake { ..Intake.blank(), extras: Feature.all, languages: [preview.language] }
  for role in Role.all {
    if rng.below(4) > 0 { intake.scheme.set_color(role, rgb(0x777777)) }
  }

  for fill in Fill.all { intake.scheme.set_outlined(fill, rng.below(2) == 0) }
  for message in Message.all {
    intake.type_in(preview.line_of(message), "i".repeat(rng.below(80)) + "}".repeat(rng.below(2)))
  }

  found = problems_in(intake)
  for screen in Screen.all {
    pins = pins_on(screen, intake, found, preview)
    expect pins.map(pin => pin.problem) == found.filter(problem => {
      is_in_view(problem, preview)
        and spoiled_spots(intake, problem).any(spot => spot.screen == screen)
    })

    expect_apart_and_on_screen(pins)
    expect_off_words_where_possible(pins, screen, intake, preview)
  }
}
