// Splits a file into sections. Each has a heading at the margin, and indented lines below it.
import unicode
import ./problems { Place, Problem }

// In `text`, each run of whitespace has become one space, and there's none at either end.
pub data Line { place: Place, text: Text }

pub data Section { heading: Line, body: List<Line> }

pub fn split(file: Str, contents: Str, edit problems: List<Problem>) -> List<Section> {
  var sections = List<Section>()
  for index, written in contents.trim_prefix("\u{feff}").lines() {
    line = Line { place: Place { file, line: index + 1 }, text: unicode.words(written).join(" ") }
    if line.text.is_empty() or line.text.starts_with("#") { continue }

    // This looks at the line as written, since a stray carriage return counts as whitespace, and
    // would join what an editor shows as two lines.
    if written.chars.any(c => c != '\t' and c.is_unsafe_to_print()) {
      problems.push(line.place.problem("this line has a control character"))
    }

    is_indented = written.chars.first() is some(first) and first.is_space()
    if not is_indented {
      sections.push(Section { heading: line, body: [] })
    } else if edit sections.last() is some(section) {
      section.body.push(line)
    } else {
      problems.push(line.place.problem("this line is indented, but there's no heading above it"))
    }
  }

  sections
}
