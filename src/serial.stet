// A cylinder's serial, which means nothing outside its own lab.
import error
import unicode

// It's kept in capitals, so each serial has one spelling.
pub type Serial = Text
  where 1 <= it.size <= 40 and it.bytes.all(c => c is 'A'..='Z' | '0'..='9' | '-')

// Reads a serial from a form, a path or a query.
pub fn parse(text: Str) -> Serial {
  error.check_field(
    "cylinder",
    Serial.of(unicode.trim(text).upper_ascii()),
    "must be 1 to 40 ASCII letters, digits and hyphens",
  )
}
