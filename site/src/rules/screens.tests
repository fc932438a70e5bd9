import ./catalog { Message }
import ./language { Language }
import ./layout { panels_behind }
import ./scheme { Role, plain_scheme }
import ./standard

fn pairs_in(feature: Feature) -> List<Text> {
  names = meetings
    .filter(meeting => meeting.feature == feature)
    .map(meeting => "{meeting.pair.ink.name}/{meeting.pair.ground.name}")
  Set.of(names).keys().sorted()
}

test "these are the colors that meet in every app" {
  expect pairs_in(:ordering) == [
    "accent/background", "accent/card", "brand/background", "brand/card", "muted/background",
    "muted/card", "on_accent/accent", "on_brand/brand", "text/background", "text/card",
  ]
}

test "the stamp card's colors are used by loyalty alone" {
  for meeting in meetings {
    if meeting.pair.has(:stamp) or meeting.pair.has(:stamp_card) {
      expect meeting.feature == :loyalty
    }
  }

  expect pairs_in(:loyalty).has("stamp/stamp_card")
}

test "a deep color only meets a pale one, and the agency's colors pass the strict limit" {
  for meeting in meetings {
    expect meeting.pair.ink.is_deep != meeting.pair.ground.is_deep
    expect plain_scheme.passes(meeting.pair, :strict)
  }

  for role in Role.all { expect meetings.any(meeting => meeting.pair.has(role)) }
}

// Otherwise switching a feature off would change which colors meet in another.
test "no piece lies on a panel that could be missing" {
  screen = each(Screen.all)
  for index, piece in screen.pieces() {
    for below in panels_behind(screen.pieces(), index) {
      expect below.feature == piece.feature or below.feature == :ordering
    }
  }
}

test "each message is on a screen, and only shows with its own feature" {
  for message in Message.all {
    places = slots.filter(slot => slot.words == :message(message))
    expect not places.is_empty()
    for slot in places { expect slot.spot.piece().feature == message.feature }
  }
}

test "the standard wording fits" {
  for slot in slots {
    :message(message) = slot.words else continue
    for language in Language.all {
      for line in message.lines(language) {
        text = standard.fill(standard.wording(line), language, language.widest_count(line.form))
        expect slot.font.cut_to(slot.room, text) == text
      }
    }
  }
}

test "no count needs more room than the widest of its form" {
  language = each(Language.all)
  for number in 0..=99 {
    widest = language.widest_count(language.form_for(:whole(number)))
    expect font.regular(100).width("{number}") <= font.regular(100).width(language.write(widest))
  }
}
