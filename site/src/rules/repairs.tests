import sim
import ./catalog { Feature }
import ./clients { Entry, intake_of, polish }
import ./language { Form, Language }
import ./problems { problems_in }
import ./standard

// What's offered in place of this wording, besides the standard.
fn offered(message: Message, wording: Str) -> List<Text> {
  line = polish(message)
  var intake = Intake.blank()
  intake.type_in(line, wording)
  rewordings(intake, line)
}

test "a misspelled placeholder is put right" {
  wording = each(
    `{liczba} dania`,
    `{count dania`,
    `count} dania`,
    `{ Count } dania`,
    `{{count}} dania`,
    `{total} dania`,
  )
  expect offered(:dish_count, wording) == [`{count} dania`]
}

test "a longer name for a placeholder leaves nothing behind" {
  expect offered(:greeting, `Cześć, {customer_name}!`) == [`Cześć, {customer}!`]
  expect offered(:greeting, `Cześć, {customer_name!`) == [`Cześć, {customer}!`]
  expect offered(:pay_button, `Zapłać {subtotal}`) == [`Zapłać {total}`]
}

test "whatever a placeholder is called, all of that name gives way to the right one" {
  line = Line { message: each(Message.all), language: each(Language.all), form: :other }
  right = standard.wording(line)
  for placeholder in line.message.placeholders {
    for start in ["", "sub", "order_", "user."] {
      for ending in ["", "er", "Name", "_name", ".value", ":d", "2"] {
        name = "\{{start}{placeholder.name}{ending}}"
        for wrong in [name, "\{{name}}"] {
          var intake = Intake.blank()
          intake.type_in(line, right.replace(placeholder.spelling(), wrong))
          expect rewordings(intake, line) == [right]
        }
      }
    }
  }
}

test "a missing placeholder goes where it most likely belongs" {
  expect offered(:basket_count, "Masz 5 dań w koszyku") == [`Masz {count} dań w koszyku`]
  expect offered(:stamp_count, "Masz gwiazdki") == [`Masz {count} gwiazdki`]
  expect offered(:party, "O 18:00, 2 osoby") == [`O {time}, {count} osoby`]
  expect offered(:greeting, "Dzień dobry!") == [`Dzień dobry {customer}!`]
  expect offered(:greeting, "Hej !") == [`Hej {customer}!`]
  expect offered(:pay_button, "Płacę") == [`Płacę {total}`]
}

test "a placeholder that doesn't belong is taken out" {
  expect offered(:add_button, `Kup {count}`) == ["Kup"]
  expect offered(:pay_button, `Płacę {total} {total}`) == [`Płacę {total}`]
  expect offered(:add_button, `{count}`) == []
}

test "however an amount and its currency are written, the first repair has just the total" {
  line = Line {
    message: each(Message.pay_button, :discount),
    language: each(Language.all),
    form: :other,
  }

  amount = each(`{total}`, `{kwota}`, `{ Total }`, "5", "49,99", "1 049,99", "1\u{a0}049.99")
  for gap in ["", " ", "  ", "\u{a0}", "\u{202f}", " \u{200b}"] {
    for currency in ["zł", "ZŁ", "Zł", "PLN", "pln", "pLn", "zł zł", "zł PLN"] {
      for ending in ["", " tu"] {
        var intake = Intake.blank()
        intake.type_in(line, "Za {amount}{gap}{currency}{ending}")
        problem = wording_problem(line, intake.wording(line))
        expect problem.map(found => repairs_for(intake, found)[0])
          == Repair.reword(line, "Za \{total}{ending}")
      }
    }
  }
}

test "only the currency goes, unless what's left is still too wide" {
  expect offered(:pay_button, `Płacę {total} zł, w PLN!`) == [`Płacę {total}, w PLN!`]
  expect offered(:pay_button, "Płacę 49,99 zł!") == [`Płacę {total}!`]
  expect offered(:pay_button, "Płacę 49 zł za 2") == [`Płacę {total} za 2`]
  expect offered(:pay_button, `Zamawiam i płacę od razu {total} zł`) == [`Zamawiam i płacę {total}`]
}

test "wording that's too wide loses the words that it can spare" {
  expect offered(:add_button, "Dodaj do koszyka") == ["Dodaj"]
  expect offered(:basket_title, "Twoje zamówienie") == ["Zamówienie"]
  expect offered(:pay_button, `Zamawiam i płacę od razu {total}`) == [`Zamawiam i płacę {total}`]
  expect offered(:dish_count, `{count} dania prosto z pieca`) == []
  expect offered(:dish_count, `Twoje {count} pyszne dania`) == [`{count} pyszne dania`]
  expect offered(:stamp_count, `Masz już teraz aż ({count}) gwiazdki,`)
    == [`Masz już ({count}) gwiazdki,`]
  expect offered(:add_button, "Konstantynopolitańczykowianeczka") == []
}

table Word   | text: Str {
  verb       | "Masz"
  adverb     | "już"
  possessive | "Twoje"
  short      | "z"
  adjective  | "złotych"
  noun       | "gwiazdek"
  clause     | "dzisiaj,"
  dash       | "–"
}

type Phrase = List<Word> where it.size <= 4

test "no rewording loses anything from the count on" (
  before: Phrase,
  after: Phrase,
  language: Language,
) {
  count = sim.one_of([`{count}`, `({count})`, `{count}×`, `{liczba}`, `{count`])
  start = before.map(word => "{word.text} ").join("")
  ending = after.map(word => " {word.text}").join("")
  kept = (if count.contains(`{count}`) { count } else { `{count}` }) + ending
  for message in Message.all.filter(message => message.placeholders == [:count]) {
    line = Line { message, language, form: :other }
    var intake = Intake.blank()
    intake.type_in(line, start + count + ending)
    for wording in rewordings(intake, line) { expect wording.ends_with(kept) }
  }
}

// The ways that a client might write so many of something.
fn countings_of(thing: Str) -> List<Text> {
  placeholders: List<Text> = [`{count}`, `{liczba}`, `{count`, `count}`, `{5}`]
  numbers: List<Text> = ["5", "1,5", "10-15", "3/10", "pięć"]
  var found: List<Text> = [thing]
  for gap in [" ", "\u{a0}", "-", ""] {
    found += (placeholders + numbers).map(count => count + gap + thing)
  }

  found
    + placeholders.map(count => "{count} \{{thing}}")
    + (numbers + ["count", "liczba"]).map(count => "\{{count} {thing}}")
}

// Here the test knows which word is counted, though the page can't.
test "however the count is written, or if it's left out, what's counted is in every rewording" {
  message = each(Message.all.filter(message => message.is_counted()))
  thing = each("ciast", "⭐")
  time = if message == :party { ` {time}` } else { "" }
  var offers = 0
  for counting in countings_of(thing) {
    for start in ["", "Masz ", "Masz już u nas aż "] {
      for ending in ["", " dziś", " na swojej nowej karcie"] {
        for wording in offered(message, start + counting + ending + time) {
          expect wording.contains(thing)
          offers += 1
        }
      }
    }
  }

  expect offers > 100
}

test "mending the count doesn't drop the thing that's counted" {
  expect offered(:minutes_left, "Zostało 15min") == [`Zostało {count}min`]
  expect offered(:stamp_count, "Masz 5\u{a0}gwiazdek") == ["Masz \{count}\u{a0}gwiazdek"]
  expect offered(:minutes_left, `Jeszcze {15 minut}`) == [`Jeszcze {count} minut`]
  expect offered(:minutes_left, `Jeszcze {count} {minut}`) == [`Jeszcze {count} minut`]
  expect offered(:stamp_count, "Masz gwiazdki w aplikacji") == []
}

test "a missing Polish form is guessed from another" {
  line = Line { message: :stamp_count, language: :polish, form: :one }
  var intake = Intake.blank()
  intake.type_in(line, `Masz {count} gwiazdkę`)
  many = Line { ..line, form: :many }
  expect repairs_for(intake, :faulty(many, :blank))
    == [:reword(many, `Masz {count} gwiazdek`), :use_standard(many)]
}

test "every repair mends its problem, and brings no other" (entries: List<Entry>, is_full: Bool) {
  var intake = intake_of(entries)
  if is_full {
    (intake.extras, intake.languages) = (Feature.all, Language.all)
  }

  before = problems_in(intake)
  for problem in before {
    for repair in repairs_for(intake, problem) {
      after = problems_in(repair.applied_to(intake))
      expect not after.has(problem)
      expect after.all(other => before.has(other))
    }
  }
}
