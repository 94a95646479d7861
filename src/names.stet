// Tidies the name of a song, a composer, a printing or a choir.
import calls
import ../share/typed { as_shown, Name }

// `field` is where it was typed.
pub fn tidy(typed: Name, field: Str) -> Name {
  Name.of(as_shown(typed)) else fail calls.invalid("Enter a name.", field: field)
}
