import ./catalog { Message }
import ./faults { fault_in }

test "the standard wording has every form, with exactly the required placeholders" {
  message = each(Message.all)
  for language in Language.all {
    for line in message.lines(language) {
      expect fault_in(wording(line), message.placeholders) is none
    }
  }
}

test "a counted message has four lines in Polish and two in English, and any other has one" {
  expect Message.dish_count.lines(:polish).map(line => line.form) == [:one, :few, :many, :other]
  expect Message.dish_count.lines(:english).map(line => line.form) == [:one, :other]
  expect Message.pay_button.lines(:polish).map(line => line.form) == [:other]
}

expect fill(`{count} o {time} za {total}`, :polish, :fraction) == "1,5 o 18:45 za 104,50 zł"
expect fill(`{count} for {total}`, :english, :whole(3)) == "3 for 104.50 zł"
