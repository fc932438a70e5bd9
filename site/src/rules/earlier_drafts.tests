fn named(number: Int) -> Intake { Intake { ..Intake.blank(), name: "Bar {number}" } }

test "the ten that were replaced last are kept, once each and newest first" {
  var earlier = EarlierDrafts {}
  for number in 1..=11 { earlier.keep(named(number)) }
  for _ in 0..10 { earlier.keep(named(5)) }
  expect earlier.drafts == [5, 11, 10, 9, 8, 7, 6, 4, 3, 2].map(named)
}

test "a blank form or an example is kept only once it's been changed" {
  var earlier = EarlierDrafts {}
  var draft = each(Intake.blank(), examples.pierogi_shop(), examples.ramen_bar())
  earlier.keep(draft)
  expect earlier.drafts == []
  draft.limit = :basic
  earlier.keep(draft)
  expect earlier.drafts == [draft]
}
