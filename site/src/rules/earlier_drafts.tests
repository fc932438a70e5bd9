fn named(number: Int) -> Intake { Intake { ..Intake.blank(), name: "Bar {number}" } }

test "the ten that were replaced last are kept, once each and newest first" {
  var earlier = EarlierDrafts {}
  for number in 1..=11 { earlier.swap(named(number), Intake.blank()) }
  for _ in 0..10 { earlier.swap(named(5), Intake.blank()) }
  expect earlier.drafts == [5, 11, 10, 9, 8, 7, 6, 4, 3, 2].map(named)
}

test "a blank form or an example is kept only once it's been changed" {
  var earlier = EarlierDrafts {}
  var draft = each(Intake.blank(), examples.pierogi_shop(), examples.ramen_bar())
  earlier.swap(draft, named(1))
  expect earlier.drafts == []
  draft.limit = :basic
  earlier.swap(draft, named(1))
  expect earlier.drafts == [draft]
}
