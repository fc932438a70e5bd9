// All that a client has entered. It may be full of mistakes, which problems.stet finds.
import json { Json }
import ./catalog { Feature, Line, Message }
import ./language { Language }
import ./layout { Piece }
import ./scheme { Fill, Limit, Pair, Role, Scheme, plain_scheme }
import ./standard
import ./unseen { looks_blank, tidy }

// How many characters a field takes.
pub const max_typed = 200

pub type Languages = List<Language> where not it.is_empty(), "must have a language"

pub data Intake is Json {
  name: Text,
  extras: List<Feature>,
  languages: Languages,
  limit: Limit,
  scheme: Scheme,
  // This is kept even for a feature or a language that's been switched off.
  typed: Map<Line, Text>,
  // The colors that no repair may change.
  locked: List<Role> = [],
}

pub fn Intake.blank() -> Intake {
  Intake {
    name: "",
    extras: [],
    languages: [:polish],
    limit: :standard,
    scheme: plain_scheme,
    typed: Map(),
  }
}

// A file can hold far more than the form can, and looking for its repairs would freeze the page.
pub fn Intake.could_be_entered(self) -> Bool {
  most = max_typed + 50  // A repair may add placeholders to a full field.
  @name.char_count() <= most
    and @typed.all((_, text) => text.char_count() <= most)
    and @extras.size <= Feature.all.size
    and @languages.size <= Language.all.size
    and @locked.size <= Role.all.size
    and @locked.all(role => not @scheme.follows(role))
}

pub fn Intake.is_enabled(self, feature: Feature) -> Bool {
  feature == :ordering or @extras.has(feature)
}

pub fn Intake.set_enabled(edit self, feature: Feature, is_enabled: Bool) {
  claim @is_enabled(feature) == (is_enabled or feature == :ordering)
  claim every other: Feature {
    other == feature or @is_enabled(other) == old @is_enabled(other)
  }

  claim identical(self, Intake { ..old self, extras: @extras })

  @extras.retain(other => other != feature)
  if is_enabled { @extras.push(feature) }
}

pub fn Intake.switched(self, feature: Feature, is_enabled: Bool) -> Intake {
  var changed = self
  changed.set_enabled(feature, is_enabled)
  changed
}

// The chosen languages, once each and in the usual order.
pub fn Intake.chosen_languages(self) -> List<Language> {
  Language.all.filter(language => @languages.has(language))
}

// The last language can't be removed.
pub fn Intake.set_chosen(edit self, language: Language, is_chosen: Bool) {
  var languages = @languages.filter(other => other != language)
  if is_chosen { languages.push(language) }
  @languages = Languages.of(languages) else return
}

pub fn Intake.is_locked(self, role: Role) -> Bool { @locked.has(role) }

// An ink that follows has no color to lock.
pub fn Intake.set_locked(edit self, role: Role, is_locked: Bool) {
  claim @is_locked(role) == (is_locked and not @scheme.follows(role))
  claim every other: Role { other == role or @is_locked(other) == old @is_locked(other) }
  claim identical(self, Intake { ..old self, locked: @locked })

  @locked.retain(other => other != role)
  if is_locked and not @scheme.follows(role) { @locked.push(role) }
}

pub fn Intake.set_following(edit self, fill: Fill) {
  claim @scheme.follows(fill.ink) and not @is_locked(fill.ink)

  @scheme.set_following(fill)
  @set_locked(fill.ink, false)
}

pub fn Intake.draws(self, piece: Piece) -> Bool {
  if piece.outline_of is some(fill) and not @scheme.is_outlined(fill.role) { return false }
  @is_enabled(piece.feature)
}

pub fn Intake.passes(self, pair: Pair) -> Bool { @scheme.passes(pair, @limit) }

pub fn Intake.app_name(self) -> Text { tidy(@name) }

pub fn Intake.typed_in(self, line: Line) -> Text { @typed.get(line) else "" }

pub fn Intake.type_in(edit self, line: Line, text: Str) {
  claim every other: Line {
    @typed_in(other) == if other == line { text } else { old @typed_in(other) }
  }

  claim identical(self, Intake { ..old self, typed: @typed })

  if text.is_empty() { _ = @typed.swap_remove(line) } else { @typed[line] = text }
}

// Typing in any one form makes the whole message the client's own. Falling back form by form would
// have the app say "1 gwiazdka" and then "2 pieczątki".
pub fn Intake.is_custom(self, message: Message, language: Language) -> Bool {
  message.lines(language).any(line => not looks_blank(@typed_in(line)))
}

// What the app would ship for this line.
pub fn Intake.wording(self, line: Line) -> Text {
  if @is_custom(line.message, line.language) {
    tidy(@typed_in(line))
  } else {
    standard.wording(line)
  }
}

pub fn Intake.copy_standard(edit self, message: Message, language: Language) {
  for line in message.lines(language) { @type_in(line, standard.wording(line)) }
}

pub fn Intake.use_standard(edit self, message: Message, language: Language) {
  claim every line: Line {
    @typed_in(line) == if message.lines(language).has(line) { "" } else { old @typed_in(line) }
  }

  claim identical(self, Intake { ..old self, typed: @typed })

  for line in message.lines(language) { @type_in(line, "") }
}
