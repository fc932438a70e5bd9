import random
import ./catalog { Feature, Line, Message }
import ./clients { polish }
import ./language { Language }
import ./layout { screen_height }
import ./problems { problems_in }
import ./scheme { Fill, Role, rgb }

fn expect_apart_and_on_screen(pins: [Pin]) {
  for index, pin in pins {
    expect 0 <= pin.x <= screen_width and 0 <= pin.y <= screen_height
    expect pins[..index].all(
      other => max((pin.x - other.x).abs(), (pin.y - other.y).abs()) >= pin_size
    )
  }
}

fn hides_any(x: Int, y: Int, areas: [Area]) -> Bool {
  areas.any(area => area.overlaps(at(x, y, 0, 0).grown(reach)))
}

// If the pin hides any of these areas, then so would one at any other free place that touches what
// it marks.
fn expect_off_where_possible(areas: [Area], pin: Pin, others: [Pin]) {
  if not hides_any(pin.x, pin.y, areas) { return }
  around = pin.marked.grown(reach)
  for x in around.x..=around.right() {
    for y in around.y..=around.bottom() {
      if around.x < x < around.right() and around.y < y < around.bottom() { continue }
      expect not is_free((x, y), others) or hides_any(x, y, areas)
    }
  }
}

fn expect_off_words_and_then_icons(
  screen: Screen,
  intake: Intake,
  found: [Problem],
  preview: Preview,
) {
  (words, icons) = (words_on(screen, intake, preview), icons_on(screen, intake))
  placed = placed_off(words, screen, intake, found, preview)
  pins = pins_on(screen, intake, found, preview)
  for index, pin in pins {
    spots = spoiled_spots(intake, pin.problem).filter(spot => spot.screen == screen)
    spot = clearest(spots) else panic("a pin marks something")
    expect pin.marked == extent(spot.piece(), intake, preview)

    // No pin hides more of any words than it would if there were no icons.
    first = placed[index]
    expect_off_where_possible(words, first, placed[..index])
    expect hidden_by((pin.x, pin.y), words) <= hidden_by((first.x, first.y), words)

    others = pins[..index] + pins[index + 1..]
    expect_off_where_possible(words, pin, others)
    expect_off_where_possible(words + icons, pin, others)
  }
}

test "when every color is the same, the pins are still apart and on the screen" {
  var intake = Intake { ..Intake.blank(), extras: Feature.all }
  for role in Role.all { intake.scheme.set_color(role, rgb(0x777777)) }
  preview = Preview { language: each(Language.all), count: :whole(5) }
  pins = pins_on(each(Screen.all), intake, problems_in(intake), preview)
  expect pins.size >= 5
  expect_apart_and_on_screen(pins)
}

test "pins that crowd the tab bar stay on the screen" {
  var intake = Intake { ..Intake.blank(), name: "Bar Miś" }
  intake.scheme.muted = rgb(0x999999)
  intake.type_in(polish(:basket_title), "Twoje zamówienie")
  intake.type_in(polish(:account_tab), "Moje konto klienta")
  preview = Preview { language: :polish, count: :whole(5) }
  pins = pins_on(:menu, intake, problems_in(intake), preview)
  expect pins.size == 4
  for pin in pins { expect pin.y <= screen_height }
}

// The only room off the words is on the icon, which is the lesser harm.
test "a pin stays on an icon if it would hide words anywhere else" {
  (marked, icon) = (at(100, 200, 40, 12), at(150, 198, 16, 16))
  words: List<Area> = [
    at(0, 0, 140, 440), at(176, 0, 64, 440), at(0, 0, 240, 188), at(0, 224, 240, 216),
  ]
  pin = Pin { number: 1, problem: :no_name, marked, x: 158, y: 206 }
  expect moved_off(Content { words, icons: [icon] }, [pin]) == [pin]
  [moved] = moved_off(Content { words: words[..3], icons: [icon] }, [pin]) else panic("there's one")
  expect not hides_any(moved.x, moved.y, words[..3] + [icon])
}

test "a pin that leaves the basket doesn't push a later one onto words" {
  var intake = Intake { ..Intake.blank(), name: "Bar {"n".repeat(14)}" }
  (intake.scheme.brand, intake.scheme.text) = (rgb(0x999999), rgb(0x999999))
  preview = Preview { language: :polish, count: :whole(5) }
  intake.type_in(preview.line_of(:greeting), "n".repeat(10))
  shown = words_on(:menu, intake, preview) + icons_on(:menu, intake)
  for pin in pins_on(:menu, intake, problems_in(intake), preview) {
    expect not hides_any(pin.x, pin.y, shown)
  }
}

test "whatever is wrong, each problem in view has a pin, on the screen and clear of the others" (
  seed: u64,
  preview: Preview,
) {
  var rng = random.new(seed)
  var intake = Intake { ..Intake.blank(), extras: Feature.all, languages: [preview.language] }
  for role in Role.all {
    if rng.below(4) > 0 { intake.scheme.set_color(role, rgb(0x777777)) }
  }

  for fill in Fill.all { intake.scheme.set_outlined(fill, rng.below(2) == 0) }
  for message in Message.all {
    intake.type_in(preview.line_of(message), "i".repeat(rng.below(80)) + "}".repeat(rng.below(2)))
  }

  found = problems_in(intake)
  for screen in Screen.all {
    pins = pins_on(screen, intake, found, preview)
    expect pins.map(pin => pin.problem) == found.filter(problem => {
      is_in_view(problem, preview)
        and spoiled_spots(intake, problem).any(spot => spot.screen == screen)
    })

    expect_apart_and_on_screen(pins)
    expect_off_words_and_then_icons(screen, intake, found, preview)
  }
}
