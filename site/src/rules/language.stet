// The app's languages, and the word form that each of them uses with a count. The forms and their
// rules are those of Unicode's CLDR, which Android, iOS and browsers all follow.
import json { Json }

pub table Language | code: Literal | title: Str  | decimal_mark: Str {
  polish           | "pl"          | "Polish"    | ","
  english          | "en"          | "English"   | "."
  ukrainian        | "uk"          | "Ukrainian" | ","
  german           | "de"          | "German"    | ","
}

pub Language is Json

// A message that has no count has just the form `other`.
pub type Form = one | few | many | other
pub Form is Json

// The app's counters have two digits.
pub const max_count = 99

pub type Whole = Int where 0 <= it <= max_count

// All fractions take the same form, so one and a half stands for them.
pub type Count = whole(Whole) | fraction

// CLDR's rules for a whole number of any size, as CLDR words them. Any fraction takes `other`. The
// code below is proved to agree with this, so keep the two apart.
pub spec fn cldr_form(language: Language, number: Size) -> Form {
  is_few = 2 <= number % 10 <= 4 and not (12 <= number % 100 <= 14)
  match language {
    :english | :german => if number == 1 { :one } else { :other }
    :polish => if number == 1 { :one } else if is_few { :few } else { :many }
    :ukrainian if number % 10 == 1 and number % 100 != 11 => :one
    :ukrainian => if is_few { :few } else { :many }
  }
}

fn Language.is_slavic(self) -> Bool { self is :polish | :ukrainian }

pub fn Language.has_form(self, form: Form) -> Bool {
  // A client is asked for a form exactly when some count takes it.
  claim result == (form == :other or any number: Size { cldr_form(self, number) == form })

  prove cldr_form(self, 1) == :one
  prove if @is_slavic() { cldr_form(self, 2) == :few and cldr_form(self, 5) == :many }
  form is :one | :other or @is_slavic()
}

pub fn Language.forms(self) -> List<Form> { Form.all.filter(form => @has_form(form)) }

pub fn Language.form_for(self, count: Count) -> Form {
  // The app never reaches for a form that the client wasn't asked for.
  claim @has_form(result)
  claim result == if count is :whole(number) { cldr_form(self, number) } else { :other }

  :whole(number) = count else return :other
  if number == 1 { return :one }
  if not @is_slavic() { return :other }
  if 11 <= number <= 14 { return :many }
  match number % 10 {
    1 if self == :ukrainian => :one
    2..=4 => :few
    else => :many
  }
}

pub fn Language.write(self, count: Count) -> Text {
  match count {
    :whole(number) => "{number}"
    :fraction => "1{@decimal_mark}5"
  }
}

// The first few counts that take this form, to show a client what it's for.
pub fn Language.examples(self, form: Form) -> List<Count> {
  counts: List<Count> = [
    :whole(1), :whole(2), :whole(4), :whole(5), :whole(12), :whole(21), :whole(22), :fraction,
  ]

  var found = counts.filter(count => @form_for(count) == form)
  found.truncate(3)
  found
}

// A count that takes this form, and that needs as much room as any other that does. Every digit is
// as wide as the next, and "1,5" is wider than two of them.
pub fn Language.widest_count(self, form: Form) -> Count {
  claim if @has_form(form) { @form_for(result) == form }

  match form {
    :one => :whole(if self == :ukrainian { 21 } else { 1 })
    :few => :whole(22)
    :many => :whole(25)
    :other => :fraction
  }
}
