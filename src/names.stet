// Which spellings are the same name.
import unicode

// Names are compared by this key. It ignores case, the width of each space, and invisible
// characters such as a soft hyphen, which come along unseen when a name is pasted.
pub fn key_of(name: Str) -> Text {
  visible = unicode.split_where(name, c => unicode.is_default_ignorable(c)).join("")
  unicode.name_key(unicode.words(visible).join(" "))
}
