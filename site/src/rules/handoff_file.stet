// branding.json, the file that the agency builds the app from.
import json { Json }
import ./catalog { Line }
import ./handoff { Handoff }
import ./scheme { hex, write_ratio }

data Contrast is Json { color: Text, against: Text, ratio: Text }

// By language, then by message, and then by plural form.
type Messages = Map<Text, Map<Text, Map<Text, Text>>>

data Branding is Json {
  app_name: Text,
  features: List<Text>,
  languages: List<Text>,
  colors: Map<Text, Text>,
  outlined: List<Text>,
  locked: List<Text>,
  contrast_limit: Text,
  contrast: List<Contrast>,
  messages: Messages,
}

spec fn filed_under(messages: Messages, line: Line) -> Text? {
  in_language = try messages.get(line.language.code)
  forms = try in_language.get(line.message.name)
  try forms.get(line.form.name)
}

fn nested(wording: Map<Line, Text>) -> Messages {
  claim every line: Line { filed_under(result, line) == wording.get(line) }

  var messages = Messages()
  for line, text in wording {
    invariant every other: Line {
      filed_under(messages, other) == if _rest.has(other) { none } else { wording.get(other) }
    }

    edit in_language = messages.get_or_insert(line.language.code, Map())
    in_language.get_or_insert(line.message.name, Map())[line.form.name] = text
  }

  messages
}

pub fn write(handoff: Handoff) -> Text {
  branding = Branding {
    app_name: handoff.name,
    features: handoff.features.map(feature => Text(feature.name)),
    languages: handoff.languages.map(language => Text(language.code)),
    colors: Map.of(handoff.roles(), role => (Text(role.name), hex(handoff.scheme.color(role)))),
    outlined: handoff.outlined_roles().map(role => Text(role.name)),
    locked: handoff.locked_roles().map(role => Text(role.name)),
    contrast_limit: handoff.limit.title,
    contrast: handoff.pairs.map(pair => Contrast {
      color: pair.figure.name,
      against: pair.ground.name,
      ratio: write_ratio(handoff.scheme.contrast(pair)),
    }),
    messages: nested(handoff.wording),
  }

  json.pretty(json.encode(branding))
}
