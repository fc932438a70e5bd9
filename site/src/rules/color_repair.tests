import ./catalog { Feature }
import ./clients { palette_of, scattered, scattered_scheme }
import ./color_repair/outline { kept_fill }
import ./color_repair/shades { black, shades_of, white }
import ./examples
import ./scheme { Fill, Limit, Solid, changed_roles, contrast_between, plain_scheme, rgb }

const price = Pair { figure: :brand, ground: :card }

fn lowest_ratio(scheme: Scheme, intake: Intake, role: Role) -> F64 {
  var lowest = 21.0
  for pair in used_pairs(intake) {
    if pair.has(role) { lowest = min(lowest, scheme.contrast(pair)) }
  }

  lowest
}

test "an orange that's too pale stays orange, and goes only as dark as all of its uses need" {
  var intake = Intake.blank()
  intake.scheme.brand = rgb(0xf07020)
  [_, suggested] =
    suggest(intake, price) else panic("only an outline or the brand's color can mend this")
  expect changed_roles(intake.scheme, suggested) == [:brand]
  expect suggested.brand.red() > suggested.brand.green() > suggested.brand.blue()

  // The background is darker than the cards, so passing on the cards wouldn't be enough.
  expect 4.5 <= lowest_ratio(suggested, intake, :brand) < 4.6
  expect suggested.contrast(price) > 4.9
}

test "either color of a pair may be the one to change, and the smaller change comes first" {
  var intake = Intake { ..Intake.blank(), extras: [:loyalty] }
  intake.scheme.stamp = rgb(0x8a7a50)
  suggestions = suggest(intake, Pair { figure: :stamp, ground: :stamp_card })
  expect suggestions[0] == intake.scheme.with_color(:stamp, white)
  expect suggestions[1..].map(suggested => changed_roles(intake.scheme, suggested))
    == [[:stamp], [:stamp_card]]
}

test "yellow with black words on it needs two colors to move" {
  var intake = Intake { ..Intake.blank(), limit: :strict }
  intake.scheme.brand = rgb(0xffc72c)
  intake.scheme.on_brand = black
  [_, suggested] = suggest(intake, price) else panic("one should follow the outline")
  expect changed_roles(intake.scheme, suggested) == [:brand, :on_brand]
}

// Each color that has words on it, and what it lies on.
table Filled | role: Role  | words: Role | grounds: List<Role> {
  brand      | :brand      | :on_brand   | [:background, :card]
  accent     | :accent     | :on_accent  | [:background, :card]
  stamp_card | :stamp_card | :stamp      | [:background]
}

fn one_color_can_mend(intake: Intake, pair: Pair) -> Bool {
  [pair.figure, pair.ground].any(role => {
    own_pairs = used_pairs(intake).filter(other => other.has(role))
    shades_of(intake.scheme.color(role)).any(shade => {
      own_pairs.all(own => intake.scheme.with_color(role, shade).passes(own, intake.limit))
    })
  })
}

// Checks what's suggested for each of a fill's problems, and says how many needed its words to
// move.
fn check_suggestions(intake: Intake, fill: Filled) -> Int {
  (scheme, needed) = (intake.scheme, intake.limit.ratio)
  nearest = shades_of(scheme.color(fill.role)).first_where(shade => {
    fill.grounds.all(ground => contrast_between(shade, scheme.color(ground)) >= needed)
  })

  var checked = 0
  for pair in used_pairs(intake).filter(used => used.has(fill.role) and not intake.passes(used)) {
    suggestions = recolorings(intake, pair)
    if one_color_can_mend(intake, pair) {
      expect suggestions.all(suggested => changed_roles(scheme, suggested).size == 1)
    } else if nearest is some(shade) {
      first = suggestions[0]
      expect first.color(fill.role) == shade
      expect changed_roles(scheme, first) == [fill.role, fill.words]

      // The client loses no more of the color than the limit asks, give or take one shade.
      expect fill.grounds.any(ground => {
        first.contrast(Pair { figure: fill.role, ground }) < needed * 1.05
      })

      checked += 1
    }
  }

  checked
}

test "in either theme and at each limit, a fill takes its nearest shade and only its words follow" {
  theme = each(plain_scheme, examples.ramen_bar().scheme)
  var intake = Intake {
    ..Intake.blank(),
    extras: [:loyalty],
    limit: each(Limit.all),
    scheme: theme,
  }

  fill = each(Filled.all)
  var checked = 0
  for seed in 0..20 {
    for words in [rgb(0x111111), rgb(0x4a4a4a), rgb(0x777777), rgb(0xaaaaaa), white] {
      intake.scheme.set_color(fill.role, scattered(u32(seed)))
      intake.scheme.set_color(fill.words, words)
      checked += check_suggestions(intake, fill)
    }
  }

  expect checked > 0
}

test "among any colors, a fill takes its nearest shade and only its words follow" (
  seed: u32,
  limit: Limit,
) {
  intake = Intake { ..Intake.blank(), limit, extras: Feature.all, scheme: scattered_scheme(seed) }
  for fill in Filled.all { _ = check_suggestions(intake, fill) }
}

fn failing_pairs(intake: Intake) -> List<Pair> {
  used_pairs(intake).filter(pair => not intake.passes(pair))
}

// A plain model of the outline's ink, which doesn't use the table of meetings. The badge lies on
// Background and on Cards, and so do Brand's header and buttons, so the ink always meets just those
// two.
fn ink_that_keeps(intake: Intake, fill: Fill) -> Solid? {
  scheme = intake.scheme
  var inks = shades_of(scheme.color(fill.role))
  if scheme.own_color(fill.ink) is some(own) { inks.insert(0, own) }
  inks.first_where(ink => {
    [scheme.background, scheme.card].all(
      ground => contrast_between(ink, ground) >= intake.limit.ratio
    )
  })
}

// A plain model of black or white, which knows that these words lie on nothing but their fill.
fn plain_color_for(intake: Intake, pair: Pair) -> Solid? {
  if not Filled.all.any(fill => pair == Pair { figure: fill.words, ground: fill.role }) {
    return none
  }

  ground = intake.scheme.color(pair.ground)
  with_black = contrast_between(rgb(0x000000), ground)
  with_white = contrast_between(rgb(0xffffff), ground)
  if max(with_black, with_white) < intake.limit.ratio { return none }
  if with_white > with_black { rgb(0xffffff) } else { rgb(0x000000) }
}

test "a faint fill is first offered an outline, faint words on one black or white, and then the rest" (
  seed: u64,
) {
  intake = palette_of(seed)
  for pair in failing_pairs(intake) {
    var expected = recolorings(intake, pair)
    fill = Fill.all.first_where(it => it.role == pair.figure)
    if fill is some(faint) and ink_that_keeps(intake, faint) is some(ink) {
      var kept = intake.scheme.with_color(faint.ink, ink)
      kept.set_outlined(faint, true)
      expected.insert(0, kept)
    }

    expect expected.count(it => kept_fill(intake.scheme, it) is not none)
      == expected.size - recolorings(intake, pair).size
    if plain_color_for(intake, pair) is some(color) {
      plain = intake.scheme.with_color(pair.figure, color)
      expected = [plain] + expected.filter(other => other != plain)
    }

    expect suggest(intake, pair) == expected
  }
}

test "on a gray fill, black or white is left out only at 7:1, from #5A5A5A to #949494" {
  (fill, limit) = (each(Filled.all), each(Limit.all))
  var intake = Intake { ..Intake.blank(), extras: Feature.all, limit }
  for level in 0..=0xff {
    intake.scheme.set_color(fill.role, rgb(u32(level * 0x010101)))
    offered = with_plain_words(intake, Pair { figure: fill.words, ground: fill.role })
    expect offered.map(plain => plain.color(fill.words))
      == if limit == :strict and 0x5a <= level <= 0x94 {
        none
      } else if level <= 0x75 {
        some(white)
      } else {
        some(black)
      }
  }
}

test "no outline is offered if no shade passes on both Background and Cards" {
  var intake = Intake { ..Intake.blank(), limit: :strict }
  (intake.scheme.brand, intake.scheme.background) = (rgb(0xffc72c), black)
  expect suggest(intake, price).all(suggested => not suggested.is_brand_outlined)
}
