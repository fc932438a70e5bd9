import ./clients { Entry, intake_of, polish }
import ./language { Count, Language }
import ./problems { problems_in }

test "a problem spoils something that's on show, and can be brought into view" (
  entries: List<Entry>,
  language: Language,
  count: Count,
) {
  intake = intake_of(entries)
  for problem in problems_in(intake) {
    spots = spoiled_spots(intake, problem)
    expect not spots.is_empty()
    expect spots.all(spot => intake.draws(spot.piece()))
    if field_of(problem) is :wording(line) {
      expect revealing(problem, Preview { language, count }).shows(line)
    }
  }
}

test "a label spoils only the places that are too small for it" {
  line = polish(:basket_title)
  var intake = Intake.blank()
  intake.type_in(line, "Twoje zamówienie")
  expect spots_showing(:message(:basket_title)).map(spot => spot.screen) == [:menu, :basket]
  expect spoiled_spots(intake, :too_wide(line)).map(spot => spot.screen) == [:menu]
}
