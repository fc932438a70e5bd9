import ./catalog { Message }
import ./language { Language }
import ./layout { panels_behind }
import ./scheme { Fill, Role, plain_scheme }
import ./standard

fn pairs_in(feature: Feature, scheme: Scheme = plain_scheme) -> List<Text> {
  names = meetings
    .filter(meeting => meeting.feature == feature)
    .filter_map(meeting => meeting.pair_in(scheme))
    .map(pair => "{pair.figure.name}/{pair.ground.name}")
  Set.of(names).keys().sorted()
}

test "these are the colors that meet in every app" {
  expect pairs_in(:ordering) == [
    "accent/background", "accent/card", "brand/background", "brand/card", "muted/background",
    "muted/card", "on_accent/accent", "on_brand/brand", "text/background", "text/card",
  ]
}

fn own_inks() -> Scheme {
  Scheme { ..plain_scheme, brand_ink: plain_scheme.text, accent_ink: plain_scheme.text }
}

test "a fill draws only shapes, and an ink only words, icons, the route and the progress bar" {
  for screen in Screen.all {
    for piece in screen.pieces().filter(piece => piece.outline_of is none) {
      is_shape = piece.shape is :panel(_) and min(piece.area.width, piece.area.height) > 8
      if piece.color is some(:brand | :accent) { expect is_shape }
      if piece.color is some(:brand_ink | :accent_ink) { expect not is_shape }
    }
  }
}

test "an ink of its own meets what it's drawn on, and never its fill" {
  (feature, expected) = each(
    (Feature.ordering, "brand_ink/card"),
    (:delivery, "accent_ink/background accent_ink/card"),
    (:loyalty, "accent_ink/card"),
    (:coupons, "accent_ink/card"),
    (:booking, "accent_ink/background brand_ink/card"),
  )
  expect pairs_in(feature, scheme: own_inks()).filter(it => it.contains("_ink")).join(" ")
    == expected
}

test "an outline meets just what its fill would have, and the fill then meets only its words" {
  (feature, fill) = (each(Feature.all), each(Fill.all))
  var scheme = own_inks()
  bare = pairs_in(feature, scheme: scheme)
  scheme.set_outlined(fill, true)
  renamed = bare.map(pair => {
    (figure, ground) = pair.cut('/')
    "{if figure == fill.role.name { fill.ink.name } else { figure }}/{ground else ""}"
  })

  expect pairs_in(feature, scheme: scheme) == Set.of(renamed).keys().sorted()
}

// Otherwise an outline would change which colors meet somewhere else.
test "an outline is 2 px wide, and nothing lies on it but its shape and what's within that" {
  pieces = each(Screen.all).pieces()
  for index, outline in pieces {
    if outline.outline_of is none { continue }
    shape = pieces[index + 1].area
    is_header = shape.y == 0
    expect outline.area
      == if is_header { layout.at(0, 0, 240, shape.height + 2) } else { shape.grown(2) }
    for above in pieces[index + 2..] {
      expect shape.covers(above.area) or not above.area.overlaps(outline.area.grown(1))
    }

    for below in pieces[..index].filter(piece => piece.shape is not :panel(_)) {
      expect not below.area.overlaps(outline.area.grown(1))
    }
  }
}

test "the stamp card's colors are used by loyalty alone" {
  for meeting in meetings {
    if meeting.pair.has(:stamp) or meeting.pair.has(:stamp_card) {
      expect meeting.feature == :loyalty
    }
  }

  expect pairs_in(:loyalty).has("stamp/stamp_card")
}

// So black or white passes everywhere if it passes on the fill.
test "the words on a fill meet nothing but that fill" {
  (figure, ground) = each((Role.on_brand, Role.brand), (:on_accent, :accent), (:stamp, :stamp_card))
  for meeting in meetings {
    if meeting.pair.has(figure) { expect meeting.pair == Pair { figure, ground } }
  }
}

test "a deep color only meets a pale one, and the agency's colors pass the strict limit" {
  for meeting in meetings {
    expect meeting.pair.figure.is_deep != meeting.pair.ground.is_deep
    expect plain_scheme.passes(meeting.pair, :strict)
  }

  for role in Role.all { expect meetings.any(meeting => meeting.pair.has(role)) }
}

// Otherwise switching a feature off would change which colors meet in another.
test "no piece lies on a panel that could be missing" {
  screen = each(Screen.all)
  for index, piece in screen.pieces() {
    for below in panels_behind(screen.pieces(), index) {
      expect below.feature == piece.feature or below.feature == :ordering
    }
  }
}

test "each message is on a screen, and only shows with its own feature" {
  for message in Message.all {
    places = slots.filter(slot => slot.words == :message(message))
    expect not places.is_empty()
    for slot in places { expect slot.spot.piece().feature == message.feature }
  }
}

test "the standard wording fits" {
  for slot in slots {
    :message(message) = slot.words else continue
    for language in Language.all {
      for line in message.lines(language) {
        text = standard.fill(standard.wording(line), language, language.widest_count(line.form))
        expect slot.font.cut_to(slot.room, text) == text
      }
    }
  }
}

test "no count needs more room than the widest of its form" {
  language = each(Language.all)
  for number in 0..=99 {
    widest = language.widest_count(language.form_for(:whole(number)))
    expect font.regular(100).width("{number}") <= font.regular(100).width(language.write(widest))
  }
}
