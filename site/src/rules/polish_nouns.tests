expect guesses(`Masz {count} pieróg!`, :one, :many) == [`Masz {count} pierogów!`]
expect guesses(`{count} dania w koszyku`, :few, :many) == [`{count} dań w koszyku`]
expect guesses(`{count} gwiazdek`, :many, :one) == [`{count} gwiazdka`, `{count} gwiazdkę`]

test "nothing is guessed where more than the noun would have to change" {
  expect guesses(`Została {count} minuta`, :one, :few) == []
  expect guesses(`Stolik dla {count} osoby`, :few, :one) == []
  expect guesses(`{count} pyszne dania`, :few, :many) == []
}

test "every noun has four forms" {
  for row in declensions.lines() { expect row.words().list().size == 4 }
}
