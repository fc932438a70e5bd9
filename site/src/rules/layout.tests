const page = panel(:background, at(0, 0, 100, 100))
const card = panel(:card, at(10, 10, 50, 50))

fn grounds_of_last(pieces: [Piece]) -> List<Role> {
  pairs_at(pieces, pieces.size - 1).map(pair => pair.ground)
}

test "a piece on a card meets the card, and not the background that it hides" {
  expect grounds_of_last([page, card, icon(:pin, :text, 10, 10)]) == [:card]
}

test "a piece across a card's edge meets both" {
  expect grounds_of_last([page, card, icon(:pin, :text, 50, 50)]) == [:card, :background]
}

test "a piece beside a card doesn't meet it" {
  expect grounds_of_last([page, card, icon(:pin, :text, 60, 20)]) == [:background]
}

test "a card needn't stand out from the background, but a button must" {
  expect grounds_of_last([page, card]) == []
  expect grounds_of_last([page, panel(:brand, card.area)]) == [:background]
}

test "a panel that's flush with a card's edge touches the background too" {
  expect grounds_of_last([page, card, panel(:accent, at(10, 20, 20, 8))]) == [:card, :background]
  expect grounds_of_last([page, card, panel(:accent, at(11, 20, 20, 8))]) == [:card]
}

test "an icon in the cards' color is checked against the background" {
  expect grounds_of_last([page, icon(:pin, :card, 0, 0)]) == [:background]
}

expect grounds_of_last([page, photo("🥟", 0, 0, 20)]) == []
