fn outline(contents: Str) -> Text {
  var problems = List<Problem>()
  sections = split("f", contents, edit problems)
  if not problems.is_empty() { return problems.map(problem => problem.text()).join("\n") }
  sections
    .map(section => "{section.heading.text}[{section.body.map(line => line.text).join("|")}]")
    .join(" ")
}

expect outline("") == ""
expect outline("a\n  b\n\n\tc   d \ne\n") == "a[b|c d] e[]"
expect outline("# note\na\n  # note\n# note\n  Red #40") == "a[Red #40]"
expect outline("\u{feff}a\r\n\u{a0}b\r\n") == "a[b]"
expect outline("\n  b") == "f:2: this line is indented, but there's no heading above it"
expect outline("a\n  \u{1b}[2J") == "f:2: this line has a control character"

test "a control character or a direction mark is refused, even if it's whitespace" {
  mark = each("\r", "\u{b}", "\u{c}", "\u{85}", "\u{2028}", "\u{0}", "\u{202e}")
  expect outline("recipe toast{mark}  5 g butter") == "f:1: this line has a control character"
}

test "a comment may have a control character, unless it could end a line" {
  expect outline("# a{each("\u{0}", "\u{202e}")}b\nc") == "c[]"
  expect outline("# a{each(line_ends[2..])}b\nc") == "f:1: this line has a control character"
}

// All that Unicode counts as the end of a line.
const line_ends: [Str] = ["\n", "\r\n", "\r", "\u{b}", "\u{c}", "\u{85}", "\u{2028}", "\u{2029}"]
const kinds_of_line: [Str] = ["heading", "  body", "# comment", "  # comment", ""]

test "each line that an editor shows is read by itself, or else the file is refused" {
  shown = [each(kinds_of_line), each(kinds_of_line), each(kinds_of_line)]
  ends = [each(line_ends), each(line_ends)]
  var problems = List<Problem>()
  sections = split("f", "top\n{shown[0]}{ends[0]}{shown[1]}{ends[1]}{shown[2]}", edit problems)

  if ends.all(end => end.ends_with("\n")) { expect problems == [] }
  if problems.is_empty() {
    found = sections.flat_map(section => {
      [section.heading.text] + section.body.map(line => "  {line.text}")
    })

    meant = shown.filter(line => line != "" and not line.contains("#"))
    expect found[1..].join("|") == meant.join("|")
  }
}

type Kind = nutrient | ingredient | recipe

table Hashes | text: Str {
  one        | "#"
  spaced     | "# "
  several    | "###"
  wide       | "##\t\u{a0} "
  twice      | "# # "
}

// Lines that neither end a section nor belong to one.
table Aside | text: Str {
  blank     | ""
  note      | "# my recipe"
  bare      | "#"
  food      | "#  10 g oil"
  longer    | "# recipes"
  labeled   | "# recipe: Ann's"
  capital   | "# Recipe X"
  indented  | "  # recipe X"
}

type Drawn = heading(Kind) | commented_out(Hashes, Kind, is_named: Bool) | body | aside(Aside)

test "an indented line is read under its own heading, or refused if that's commented out" (
  drawn: List<Drawn>,
) {
  var text = "", own_heading: Int? = none, meant = List<(Int?, Int)>()
  for index, line in drawn {
    match line {
      :heading(kind) => {
        text += "{kind.name} X\n"
        own_heading = index + 1
      }
      :commented_out(hashes, kind, is_named) => {
        text += "{hashes.text}{kind.name}{if is_named { "\tX" } else { "" }}\n"
        own_heading = none
      }
      :body => {
        text += "  1 g oil\n"
        meant.push((own_heading, index + 1))
      }
      :aside(aside) => text += "{aside.text}\n"
    }
  }

  var problems = List<Problem>(), found = List<(Int?, Int)>()
  for section in split("f", text, edit problems) {
    for line in section.body { found.push((section.heading.place.line, line.place.line)) }
  }

  for problem in problems { found.push((none, problem.place.line)) }
  expect found.sorted_by(((_, line)) => line) == meant
}
