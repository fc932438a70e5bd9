import ./catalog { Feature }
import ./clients { scattered }

const price = Pair { ink: :brand, ground: :card }

fn lowest_ratio(scheme: Scheme, intake: Intake, role: Role) -> F64 {
  var lowest = 21.0
  for pair in used_pairs(intake) {
    if pair.has(role) { lowest = min(lowest, scheme.contrast(pair)) }
  }

  lowest
}

test "an orange that's too pale stays orange, and goes only as dark as all of its uses need" {
  var intake = Intake.blank()
  intake.scheme.brand = rgb(0xf07020)
  [suggested] = suggest(intake, price) else panic("only the brand's color can mend this")
  expect changed_roles(intake.scheme, suggested) == [:brand]
  expect suggested.brand.red() > suggested.brand.green() > suggested.brand.blue()

  // The background is darker than the cards, so passing on the cards wouldn't be enough.
  expect 4.5 <= lowest_ratio(suggested, intake, :brand) < 4.6
  expect suggested.contrast(price) > 4.9
}

test "either color of a pair may be the one to change, and the smaller change comes first" {
  var intake = Intake { ..Intake.blank(), extras: [:loyalty] }
  intake.scheme.stamp = rgb(0x8a7a50)
  suggestions = suggest(intake, Pair { ink: :stamp, ground: :stamp_card })
  expect suggestions.map(suggested => changed_roles(intake.scheme, suggested))
    == [[:stamp], [:stamp_card]]
}

test "yellow with black words on it needs two colors to move" {
  var intake = Intake { ..Intake.blank(), limit: :strict }
  intake.scheme.brand = rgb(0xffc72c)
  intake.scheme.on_brand = black
  [suggested] = suggest(intake, price) else panic("there should be one suggestion")
  expect changed_roles(intake.scheme, suggested) == [:brand, :on_brand]
}

test "any colors can be rebalanced without falling back on the agency's" (
  seed: u32,
  limit: Limit,
  extras: List<Feature>,
) {
  var intake = Intake { ..Intake.blank(), limit, extras }
  for index, role in Role.all {
    intake.scheme.color(role) = scattered(seed +% u32(index) *% 7919)
  }

  rebalanced = rebalance(intake)
  expect rebalanced != plain_scheme
  if not intake.is_enabled(:loyalty) { expect rebalanced.stamp == intake.scheme.stamp }
}

test "ten identical grays can be rebalanced" {
  var intake = Intake { ..Intake.blank(), limit: :strict, extras: Feature.all }
  for role in Role.all { intake.scheme.color(role) = rgb(0x777777) }
  rebalanced = rebalance(intake)
  expect rebalanced != plain_scheme
  for role in Role.all { expect lowest_ratio(rebalanced, intake, role) >= 7.0 }
}
