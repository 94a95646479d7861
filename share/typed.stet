// The kinds of text that people type. A form shows the message that follows each `where`.
import unicode

pub type Name = Text
  where is_filled(it) and it.char_count() <= 100, "Enter a name of up to 100 characters."

pub type Remark = Text where it.char_count() <= 500, "Keep this to 500 characters."

pub fn is_filled(text: Str) -> Bool { not unicode.trim(text).is_empty() }
