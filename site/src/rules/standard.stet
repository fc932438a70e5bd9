// The wording that the app has until a client changes it, and the values that fill its placeholders
// on the sample screens.
import ./catalog { Line }
import ./language { Count, Language }
import ./standard/english
import ./standard/german
import ./standard/polish
import ./standard/ukrainian
import ./template { Placeholder }

pub fn wording(line: Line) -> Text {
  match line.language {
    :polish => polish.wording(line.message, line.form)
    :english => english.wording(line.message, line.form)
    :ukrainian => ukrainian.wording(line.message, line.form)
    :german => german.wording(line.message, line.form)
  }
}

// These are on the long side, since labels are measured with them.
pub fn sample_value(placeholder: Placeholder, language: Language, count: Count) -> Text {
  match placeholder {
    :count => language.write(count)
    :customer => if language == :ukrainian { "Олександра" } else { "Małgorzata" }
    :total => "104{language.decimal_mark}50 zł"
    :time => "18:45"
    :code => "SMACZNEGO"
  }
}

pub fn fill(text: Str, language: Language, count: Count) -> Text {
  template.fill(text, placeholder => sample_value(placeholder, language, count))
}
