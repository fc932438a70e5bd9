// What the tests of the rules share: generated clients, and ways to fill in and finish one.
import json
import random
import ./catalog { Feature, Line, Message }
import ./examples
import ./handoff { finish }
import ./handoff_file { write }
import ./intake { Intake }
import ./language { Form, Language }
import ./scheme { Fill, Limit, Role, Scheme, plain_scheme, rgb }
import ./template { Part }

// The values of a test's parameters lean toward small numbers, so they're scattered over the
// colors.
pub fn scattered(seed: u32) -> scheme.Solid { rgb((seed *% 2654435761) >> 8) }

// Every color is scattered, and both inks follow.
pub fn scattered_scheme(seed: u32) -> Scheme {
  var colors = plain_scheme
  for index, role in plain_scheme.own_roles() {
    colors.set_color(role, scattered(seed +% u32(index) *% 7919))
  }

  colors
}

pub type Entry =
  | name(Text)
  | feature(Feature, Bool)
  | language(Language, Bool)
  | limit(Limit)
  | color(Role, u32)
  | follow(Fill)
  | lock(Role, Bool)
  | outline(Fill, Bool)
  | wording(Line, List<Part>)
  | long_wording(Line)

pub fn intake_of(entries: [Entry]) -> Intake {
  var intake = Intake { ..Intake.blank(), name: "Bar Mleczny" }
  for entry in entries {
    match entry {
      :name(name) => intake.name = name
      :feature(feature, is_enabled) => intake.set_enabled(feature, is_enabled)
      :language(language, is_chosen) => intake.set_chosen(language, is_chosen)
      :limit(limit) => intake.limit = limit
      :color(role, seed) => intake.scheme.set_color(role, scattered(seed))
      :follow(fill) => intake.set_following(fill)
      :outline(fill, is_outlined) => intake.scheme.set_outlined(fill, is_outlined)
      :lock(role, is_locked) => intake.set_locked(role, is_locked)
      :wording(line, parts) => intake.type_in(line, template.spell(parts))
      :long_wording(line) => {
        intake.copy_standard(line.message, line.language)
        intake.type_in(line, "{intake.typed_in(line)} i jeszcze trochę więcej")
      }
    }
  }

  intake
}

// A light or a dark theme with a few colors or many gone astray, and any inks and outlines.
pub fn palette_of(seed: u64) -> Intake {
  var rng = random.new(seed)
  var intake = Intake { ..Intake.blank(), name: "Bar Mleczny", limit: Limit.all[rng.below(3)] }
  if rng.below(2) == 0 { intake.scheme = examples.ramen_bar().scheme }
  for feature in Feature.all { intake.set_enabled(feature, rng.below(2) == 0) }
  for fill in Fill.all { intake.scheme.set_outlined(fill, rng.below(2) == 0) }
  odds = 2 + rng.below(3)
  for role in Role.all {
    if rng.below(odds) == 0 { intake.scheme.set_color(role, rgb(u32(rng.below(1 << 24)))) }
  }

  intake
}

pub fn polish(message: Message, form: Form = :other) -> Line {
  Line { message, language: :polish, form }
}

// The client's branding.json.
pub fn file_for(intake: Intake) -> json.Doc {
  json.parse(write(finish(intake) else panic("the intake isn't ready")))
}

// The Polish wording that branding.json has for a message with no count.
pub fn polish_wording(file: json.Doc, message: Str) -> Text? {
  file.at("messages").at("pl").at(message).at("other").text()
}
