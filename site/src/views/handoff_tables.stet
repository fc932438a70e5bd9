// The handoff's contrast report and its wording, as tables.
import fields
import extra/data_table
import ../rules/catalog { Line, Message }
import ../rules/handoff { Handoff }
import ../rules/language { Form, Language }
import ../rules/scheme { write_ratio }
import ../rules/standard

data ContrastRow { color: Text, against: Text, ratio: F64 }
pub ContrastRow is fields.Fields

pub view ContrastTable(handoff: Handoff) {
  live rows = handoff.pairs.map(pair => ContrastRow {
    color: pair.figure.title,
    against: pair.ground.title,
    ratio: handoff.scheme.contrast(pair),
  })

  live columns = [
    data_table.column("color", "Color"),
    data_table.column("against", "Against"),
    data_table.column("ratio", "Contrast", numeric: true),
  ]

  live table =
    data_table.table(@rows, row => "{row.color} on {row.against}", @columns, default_sort: "ratio")

  <data_table.Table table={@table} label="Contrast" cards={false}>
    view cell(row, field) {
      if field == "ratio" { {write_ratio(row.ratio)} } else { {@table.cell_text(row, field)} }
    }
  </data_table.Table>
}

// There's a field for each language, which has its name. It's empty if the language lacks the form.
data WordingRow {
  message: Text,
  form: Text,
  polish: Text,
  english: Text,
  ukrainian: Text,
  german: Text,
}

pub WordingRow is fields.Fields

fn wording_rows(handoff: Handoff) -> List<WordingRow> {
  var rows = List<WordingRow>()
  for message in Message.all {
    for form in Form.all {
      texts =
        Language.all.map(language => handoff.wording.get(Line { message, language, form }) else "")
      if texts.all(text => text.is_empty()) { continue }
      [polish, english, ukrainian, german] = texts else panic("each language needs a field")
      form_name = if message.is_counted() { form.name } else { "" }
      rows.push(WordingRow {
        message: message.title,
        form: form_name,
        polish,
        english,
        ukrainian,
        german,
      })
    }
  }

  rows
}

// The cells whose wording isn't the standard, by their message, form and language.
fn own_cells(handoff: Handoff) -> Set<(Text, Text, Text)> {
  var cells = Set<(Text, Text, Text)>()
  for line, text in handoff.wording {
    form_name = if line.message.is_counted() { line.form.name } else { "" }
    if text != standard.wording(line) {
      cells.add((line.message.title, form_name, line.language.name))
    }
  }

  cells
}

pub view WordingTable(handoff: Handoff) {
  live rows = wording_rows(handoff)
  live own = own_cells(handoff)
  live columns = [data_table.column("message", "Message"), data_table.column("form", "Form")]
    + handoff.languages.map(language => data_table.column(language.name, language.title))

  live table = data_table.table(
    @rows,
    row => "{row.message} {row.form}",
    @columns,
    data_table.Query { page_size: 100 },
  )

  <data_table.Table table={@table} label="Wording">
    view cell(row, field) {
      text = @table.cell_text(row, field)
      if @own.has((row.message, row.form, Text(field))) {
        <mark>{text}</mark>
      } else if text.is_empty() {
        <span class="muted">"—"</span>
      } else {
        {text}
      }
    }
  </data_table.Table>
}
