// Ties the form's fields to the places on the screens that they fill.
import ./catalog { Line }
import ./scheme { Role }

pub type Field = name | color(Role) | wording(Line)

// The id of the field's input.
pub fn Field.id(self) -> HtmlName {
  match self {
    :name => "app-name"
    :color(role) => "color-{role.name}"
    :wording(line) => "wording-{line.message.name}-{line.language.name}-{line.form.name}"
  }
}
