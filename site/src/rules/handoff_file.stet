// branding.json, the file that the agency builds the app from.
import json { Json }
import ./handoff { Handoff }
import ./scheme { hex, write_ratio }

data Contrast is Json { color: Text, against: Text, ratio: Text }

data Branding is Json {
  app_name: Text,
  features: List<Text>,
  languages: List<Text>,
  colors: Map<Text, Text>,
  contrast_limit: Text,
  contrast: List<Contrast>,
  // By language, then by message, and then by plural form.
  messages: Map<Text, Map<Text, Map<Text, Text>>>,
}

pub fn write(handoff: Handoff) -> Text {
  var messages = Map<Text, Map<Text, Map<Text, Text>>>()
  for line, text in handoff.wording {
    edit in_language = messages.get_or_insert(line.language.code, Map())
    in_language.get_or_insert(line.message.name, Map())[line.form.name] = text
  }

  branding = Branding {
    app_name: handoff.name,
    features: handoff.features.map(feature => Text(feature.name)),
    languages: handoff.languages.map(language => Text(language.code)),
    colors: Map.of(handoff.roles(), role => (Text(role.name), hex(handoff.scheme.color(role)))),
    contrast_limit: handoff.limit.title,
    contrast: handoff.pairs.map(pair => Contrast {
      color: pair.ink.name,
      against: pair.ground.name,
      ratio: write_ratio(handoff.scheme.contrast(pair)),
    }),
    messages,
  }

  json.pretty(json.encode(branding))
}
