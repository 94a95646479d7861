// The kinds of text that people type. A form shows the message that follows each `where`.
import unicode

pub type Name = Text
  where is_filled(it) and it.char_count() <= 100, "Enter a name of up to 100 characters."

pub type Remark = Text where it.char_count() <= 500, "Keep this to 500 characters."

pub fn is_filled(text: Str) -> Bool { not unicode.trim(text).is_empty() }

// Leaves out what a screen doesn't show, such as a soft hyphen that came with a paste, or a second
// space. Otherwise two texts could look alike and still be taken to differ.
pub fn as_shown(typed: Str) -> Text {
  visible = unicode.split_where(typed, unicode.is_default_ignorable).join("")
  unicode.words(visible).join(" ")
}
