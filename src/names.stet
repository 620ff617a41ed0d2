// Which spellings are the same name, or the same unit.
import unicode

// Names are compared by this key. It ignores case, the width of each space, and invisible
// characters such as a soft hyphen, which come along unseen when a name is pasted.
pub fn key_of(name: Str) -> Text {
  visible = unicode.split_where(name, c => unicode.is_default_ignorable(c)).join("")
  unicode.name_key(unicode.words(visible).join(" "))
}

// Units are compared by this key, in which a Greek mu is a micro sign. Case still matters.
pub fn unit_key(unit: Str) -> Text { unit.replace("\u{3bc}", "\u{b5}") }
