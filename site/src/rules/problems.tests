import ./clients { Entry, intake_of, polish }
import ./intake { Languages }
import ./scheme { rgb }

fn named() -> Intake { Intake { ..Intake.blank(), name: "Bar Mleczny" } }

test "only a name is needed, with every feature and language at the strictest limit" {
  everything = Intake { ..named(), extras: Feature.all, languages: Language.all, limit: :strict }
  expect problems_in(everything) == []
  expect problems_in(Intake { ..everything, name: " " }) == [:no_name]
  expect problems_in(Intake { ..everything, name: "Restauracja Staropolska" }) == [:long_name]
}

// This is `is_standard_sound`, which the claims about repairs suppose.
test "every line of the standard wording is sound" {
  message = each(Message.all)
  for language in Language.all {
    for line in message.lines(language) {
      expect wording_problem(line, standard.wording(line)) is none
    }
  }
}

test "a singular and a plural aren't enough for Polish" {
  var intake = named()
  intake.type_in(polish(:dish_count, :one), `{count} pieróg`)
  intake.type_in(polish(:dish_count, :few), `pierogi`)
  expect problems_in(intake) == [
    :faulty(polish(:dish_count, :few), :lacks(:count)),
    :faulty(polish(:dish_count, :many), :blank),
    :faulty(polish(:dish_count, :other), :blank),
  ]
}

test "a label has to fit its tightest place" {
  var intake = named()
  intake.type_in(polish(:basket_title), "Twoje zamówienie")  // It fits the header, but not the tab.
  expect problems_in(intake) == [:too_wide(polish(:basket_title))]
}

test "a label is measured with its placeholders filled, and not as it's typed" {
  var intake = named()
  intake.type_in(polish(:pay_button), `Zamawiam i opłacam: {total}`)
  expect fits(:message(:pay_button), `Zamawiam i opłacam: {total}`)
  expect problems_in(intake) == [:too_wide(polish(:pay_button))]
}

test "contrast is judged by the chosen limit" {
  var intake = named()
  intake.scheme.muted = rgb(0x767676)  // This has 4.54:1 on white, and less on the background.
  on_background = Problem.low_contrast(Pair { figure: :muted, ground: :background })
  on_card = Problem.low_contrast(Pair { figure: :muted, ground: :card })
  expect problems_in(Intake { ..intake, limit: :basic }) == []
  expect problems_in(intake) == [on_background]
  expect problems_in(Intake { ..intake, limit: :strict }) == [on_background, on_card]
}

test "colors that never meet may be the same" {
  var intake = named()
  intake.scheme.text = intake.scheme.brand
  expect problems_in(intake) == []
}

test "a disabled feature's problems wait until it's switched on" {
  var intake = named()
  intake.scheme.stamp = intake.scheme.stamp_card
  intake.type_in(polish(:reward_button), `{oops}`)
  expected: List<Problem> = [
    :low_contrast(Pair { figure: :stamp, ground: :stamp_card }),
    :faulty(polish(:reward_button), :unknown("oops")),
  ]

  expect problems_in(intake) == []
  expect waiting_in(intake, :loyalty) == expected
  expect waiting_in(intake, :coupons) == []
  intake.set_enabled(:loyalty, true)
  expect problems_in(intake) == expected
}

test "a language that isn't chosen has no problems" {
  var intake = named()
  intake.type_in(Line { message: :greeting, language: :german, form: :other }, "Hallo")
  expect problems_in(intake) == []
  intake.set_chosen(:german, true)
  expect problems_in(intake).size == 1
}

test "each problem is listed once, even if a draft repeats a feature or a language" (
  entries: List<Entry>,
) {
  intake = intake_of(entries)
  found = problems_in(intake)
  expect Set.of(found).size == found.size
  languages = Languages.of(intake.languages + intake.languages) else panic("there's a language")
  expect problems_in(Intake { ..intake, extras: intake.extras + intake.extras, languages }) == found
}
