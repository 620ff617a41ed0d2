// Splits a file into sections. Each has a heading at the margin, and indented lines below it.
import unicode
import ./names { visible }
import ./problems { Place, Problem }

// In `text`, each run of whitespace has become one space, and there's none at either end.
pub data Line { place: Place, text: Text }

pub data Section { heading: Line, body: List<Line> }

pub fn split(file: Str, contents: Str, edit problems: List<Problem>) -> List<Section> {
  var sections = List<Section>(), is_in_section = false
  for index, written in contents.trim_prefix("\u{feff}").lines() {
    var line = Line {
      place: Place { file, line: index + 1 },
      text: unicode.words(written).join(" "),
    }

    if line.text.is_empty() { continue }

    is_comment = line.text.starts_with("#")
    if written.chars.any(c => is_line_break(c) or (not is_comment and is_control(c))) {
      problems.push(line.place.problem("this line has a control character"))
    }

    if not is_comment and before_note(line.text) is some(meant) {
      problems.push(line.place.problem(misplaced_note))
      line.text = meant  // Left in, the note would be reported again as some other mistake.
    }

    is_indented = written.chars.first() is some(first) and first.is_space()
    if is_comment {
      if not is_indented and is_former_heading(line.text) { is_in_section = false }
    } else if not is_indented {
      sections.push(Section { heading: line, body: [] })
      is_in_section = true
    } else if is_in_section and edit sections.last() is some(section) {
      section.body.push(line)
    } else {
      problems.push(line.place.problem("this line is indented, but there's no heading above it"))
    }
  }

  sections
}

const misplaced_note =
  "a comment needs its own line; if the # is part of the text, join it to a word"

// A note starts at a word that's made only of # signs. Returns none if the line has no note.
fn before_note(text: Str) -> Text? {
  if not text.contains("#") { return none }
  words = unicode.words(text)
  at = try words.find_where(word => word.contains("#") and visible(word).chars.all(c => c == '#'))
  words[..at].join(" ")
}

// A heading that's commented out still ends the section above, which would otherwise get its lines.
fn is_former_heading(comment: Str) -> Bool {
  (first_word, _) = comment.trim_start_chars(ascii_set("# ")).cut(' ')
  first_word is "nutrient" | "ingredient" | "recipe"
}

fn is_control(c: Char) -> Bool { c != '\t' and c.is_unsafe_to_print() }

// An editor may start a new line at one of these, such as a bare CR. Taking it for a space would
// join two lines, and in a comment that would hide the second.
fn is_line_break(c: Char) -> Bool { is_control(c) and c.is_space() }
