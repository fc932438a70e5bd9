import ../catalog { Feature }
import ../clients { scattered_scheme }
import ../scheme { rgb }

test "any colors can be rebalanced without falling back on the agency's" (
  seed: u32,
  limit: Limit,
  extras: List<Feature>,
) {
  intake = Intake { ..Intake.blank(), limit, extras, scheme: scattered_scheme(seed) }
  rebalanced = rebalance(intake)
  expect rebalanced != plain_scheme
  if not intake.is_enabled(:loyalty) { expect rebalanced.stamp == intake.scheme.stamp }
}

test "ten identical grays can be rebalanced" {
  var intake = Intake { ..Intake.blank(), limit: :strict, extras: Feature.all }
  for role in plain_scheme.own_roles() { intake.scheme.set_color(role, rgb(0x777777)) }
  rebalanced = rebalance(intake)
  expect rebalanced != plain_scheme
  for pair in used_pairs(intake) { expect rebalanced.contrast(pair) >= 7.0 }
}

test "a rebalancing leaves a kept fill and its words alone" {
  var intake = Intake { ..Intake.blank(), limit: :strict }
  intake.scheme = Scheme {
    ..plain_scheme,
    brand: rgb(0xffc72c),
    on_brand: rgb(0x27251f),
    brand_ink: rgb(0x27251f),
    is_brand_outlined: true,
    accent: rgb(0x777777),
    background: rgb(0x999999),
    text: rgb(0x777777),
  }

  rebalanced = rebalance(intake)
  expect rebalanced.brand == intake.scheme.brand and rebalanced.on_brand == intake.scheme.on_brand
}
