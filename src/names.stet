// Which spellings are the same name or the same unit, and how a shopper reads a name.
import unicode
import ./problems { Place }

// A use of the name of a nutrient or a food. Names are compared by `key`.
pub data Mention { name: Text, key: Text, place: Place }

pub fn Mention.new(name: Str, place: Place) -> Mention {
  Mention { name, key: key_of(name), place }
}

// Names are matched and put in order by this key. It ignores case, the width of each space,
// invisible characters and the differences that `without_variants` takes out.
pub fn key_of(name: Str) -> Text {
  key = unicode.name_key(unicode.words(visible(name)).join(" "))
  if key.is_ascii() { key } else { without_variants(key) }
}

// Leaves out characters such as a soft hyphen, which come along unseen when text is pasted.
pub fn visible(text: Str) -> Text {
  unicode.split_where(text, c => unicode.is_default_ignorable(c)).join("")
}

// Takes text whose case is already folded, so an İ has become an i and a separate dot.
fn without_variants(folded: Str) -> Text {
  var plain = "", base: Char = ' '
  for c in unicode.nfd(folded).chars {
    if not is_accent(c) {
      base = counts_as(c)
      plain.push_char(base)
    } else if not is_ignored_on(base, c) {
      plain.push_char(c)
    }
  }

  unicode.nfc(plain)
}

table counts_as(c: Char) -> Char {
  '\u{131}'                              => 'i'  // the Turkish i with no dot
  '\u{2018}' or '\u{2019}' or '\u{2bc}'  => '\''
  '\u{2010}' or '\u{2011}' or '\u{2013}' => '-'
  else                                   => c
}

fn is_accent(c: Char) -> Bool { unicode.category(c) is :nonspacing_mark }

const dot_above: Char = '\u{307}'

fn is_ignored_on(base: Char, accent: Char) -> Bool {
  (base == 'i' and accent == dot_above)
    or (unicode.script(base) is :greek and unicode.is_letter(base))
}

// Counts the capital letters that directly follow another, as those that mark an allergen do. An
// accent or an invisible character doesn't separate two letters.
pub fn emphasis_of(name: Str) -> Int {
  var count = 0, follows_capital = false
  for c in unicode.nfd(visible(name)).chars {
    if is_accent(c) { continue }
    is_capital = unicode.category(c) is :uppercase_letter
    if is_capital and follows_capital { count += 1 }
    follows_capital = is_capital
  }

  count
}

// The full-width, ideographic and Arabic commas count too.
pub fn has_comma(name: Str) -> Bool {
  name.chars.any(c => c is ',' | '\u{ff0c}' | '\u{3001}' | '\u{60c}')
}

// The Greek question mark counts too, as do the full-width and Arabic semicolons.
pub fn has_semicolon(name: Str) -> Bool {
  name.chars.any(c => c is ';' | '\u{37e}' | '\u{ff1b}' | '\u{61b}')
}

// Units are compared by this key, in which a Greek mu is a micro sign. Case still matters.
pub fn unit_key(unit: Str) -> Text { unit.replace("\u{3bc}", "\u{b5}") }
