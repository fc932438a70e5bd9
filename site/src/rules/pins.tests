import ./catalog { Feature }
import ./language { Language }
import ./layout { screen_height }
import ./problems { problems_in }
import ./scheme { Role, rgb }

test "when every color is the same, the pins are still apart and on the screen" {
  var intake = Intake { ..Intake.blank(), extras: Feature.all }
  for role in Role.all { intake.scheme.color(role) = rgb(0x777777) }
  preview = Preview { language: each(Language.all), count: :whole(5) }
  pins = pins_on(each(Screen.all), intake, problems_in(intake), preview)
  expect pins.size >= 5
  for index, pin in pins {
    expect 0 <= pin.x <= screen_width and 0 <= pin.y <= screen_height
    expect pins[..index].all(
      other => max((pin.x - other.x).abs(), (pin.y - other.y).abs()) >= pin_size
    )
  }
}
