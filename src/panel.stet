// Lays a label out as plain text.
import big { Nat }
import unicode
import unicode/wrapping
import ./label { Label, Row }
import ./names { has_comma }
import ./numbers { Numeral, round_to }
import ./ratio { Ratio }

const min_width = 40

// The panel widens to fit its longest row, so no name or amount is ever cut short.
pub fn draw(label: Label) -> Text {
  servings = serving_lines(label)
  rows = if label.columns.is_empty() { plain_rows(label) } else { rows_in_columns(label) }
  var width = min_width
  for line in servings { width = max(width, least_width(line)) }
  for row in rows { width = max(width, least_width(row)) }

  // With commas between them, a name such as "flour, wheat" would read as two ingredients.
  separator = if label.ingredients.any(item => has_comma(item.name)) { "; " } else { ", " }
  names = label.ingredients.map(item => item.name).join(separator)
  var lines = wrap(label.title, width)
  lines.append(["=".repeat(width), "Nutrition Facts"])
  lines.append(servings.map(line => spread(line, width)))
  lines.push("-".repeat(width))
  if label.columns.is_empty() {
    lines.push("Amount per serving")
    lines.append(rows.map(row => spread(row, width)))
  } else {
    // The last cells may be blank.
    lines.append(rows.map(row => "{spread(row, width).trim_end()}"))
  }

  lines.push("=".repeat(width))
  lines.append(wrap("Ingredients: {names}", width))
  lines.join("\n") + "\n"
}

// What goes at the left of a line, and what goes at the panel's right edge.
type Sides = (Text, Text)

fn serving_lines(label: Label) -> List<Sides> {
  size = label.measure.map(measure => "{measure} ({label.serving})") else label.serving
  var lines: List<Sides> = [("Serving size", size)]
  if label.servings_per_pack is some(count) { lines.push(("Servings per pack", count)) }
  lines
}

fn plain_rows(label: Label) -> List<Sides> {
  label.rows.map(row => (indented_name(row), row.printed))
}

// Returns the headings and then the rows. Their right sides are all as wide as each other.
fn rows_in_columns(label: Label) -> List<Sides> {
  headings: List<Text> = label.columns.map(column => column.heading)
  var widths = headings.map(heading => unicode.display_width(heading))
  for row in label.rows {
    for at, cell in row.cells { widths[at] = max(widths[at], unicode.display_width(cell)) }
  }

  var rows: List<Sides> = [("", aligned(headings, widths))]
  for row in label.rows { rows.push((indented_name(row), aligned(row.cells, widths))) }
  rows
}

fn aligned(cells: [Text], widths: [Int]) -> Text {
  List.filled_by(cells.size, at => unicode.pad_start(cells[at], widths[at])).join("  ")
}

fn indented_name(row: Row) -> Text { "  ".repeat(row.depth) + row.name }

fn least_width(row: Sides) -> Int {
  unicode.display_width(row.0) + 2 + unicode.display_width(row.1)
}

fn spread(row: Sides, width: Int) -> Text {
  unicode.pad_end(row.0, width - unicode.display_width(row.1)) + row.1
}

fn wrap(text: Str, width: Int) -> List<Text> {
  wrapping.at_spaces(text, F64(width), words => F64(unicode.display_width(words)))
}

// The figures behind a label, so that its maker can check a band or a ranking.
pub fn draw_working(label: Label) -> Text {
  amounts: List<List<Text>> = label.rows.map(row => ["  {row.name}", figure(row.amount), row.unit])
  weights: List<List<Text>> =
    label.ingredients.map(item => ["  {item.name}", figure(item.grams), "g"])
  "\nIn a serving, before rounding:\n{unicode.format_table(amounts, [:left, :right])}"
    + "\nWeight going into a serving:\n{unicode.format_table(weights, [:left, :right])}"
}

// Shows four places, after a ~ if they aren't the whole of it.
fn figure(amount: Ratio) -> Text {
  shown = round_to(amount, Numeral { digits: Nat.from_u64(1), places: 4 })
  if shown.ratio() == amount { shown.text() } else { "~{shown.text()}" }
}
