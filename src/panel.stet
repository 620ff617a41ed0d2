// Lays a label out as plain text.
import big { Nat }
import unicode
import unicode/wrapping
import ./columns { Column }
import ./label { Label }
import ./names { has_comma }
import ./numbers { Numeral, round_to }
import ./ratio { Ratio }
import ./row { Row }

const min_width = 40

// The panel widens to fit its longest row, so no name or amount is ever cut short.
pub fn draw(label: Label) -> Text {
  servings = serving_lines(label)
  least = width_for(servings, at_least: min_width)
  (width, body) = match label.layout {
    :plain => plain_body(label.rows, least)
    :table(columns) => table_body(label.rows, columns, least)
  }

  // With commas between them, a name such as "flour, wheat" would read as two ingredients.
  separator = if label.ingredients.any(item => has_comma(item.name)) { "; " } else { ", " }
  names = label.ingredients.map(item => item.name).join(separator)
  var lines = wrap(label.title, width)
  lines.append(["=".repeat(width), "Nutrition Facts"])
  lines.append(servings.map(line => spread(line, width)))
  lines.push("-".repeat(width))
  lines.append(body)
  lines.push("=".repeat(width))
  lines.append(wrap("Ingredients: {names}", width))
  lines.join("\n") + "\n"
}

// What goes at the left of a line, and what goes at the panel's right edge.
type Sides = (Text, Text)

fn serving_lines(label: Label) -> List<Sides> {
  size = label.measure.map(measure => "{measure} ({label.serving})") else label.serving
  var lines: List<Sides> = [("Serving size", size)]
  if label.servings_per_pack is some(count) { lines.push(("Servings per pack", count)) }
  lines
}

// The panel's width, and its lines about nutrients.
type Body = (Int, List<Text>)

fn plain_body(rows: [Row], at_least: Int) -> Body {
  sides: List<Sides> = rows.map(row => (indented_name(row), row.cells[0]))
  width = width_for(sides, at_least)
  var lines: List<Text> = ["Amount per serving"]
  for line in sides { lines.push(spread(line, width)) }
  (width, lines)
}

fn table_body(rows: [Row], columns: [Column], at_least: Int) -> Body {
  sides = rows_in_columns(rows, columns)
  width = width_for(sides, at_least)

  // The last cells may be blank.
  (width, sides.map(line => "{spread(line, width).trim_end()}"))
}

// Returns the headings and then the rows. Their right sides are all as wide as each other.
fn rows_in_columns(rows: [Row], columns: [Column]) -> List<Sides> {
  headings: List<Text> = columns.map(column => column.heading)
  var widths = headings.map(heading => unicode.display_width(heading))
  for row in rows {
    for at, cell in row.cells { widths[at] = max(widths[at], unicode.display_width(cell)) }
  }

  var lines: List<Sides> = [("", aligned(headings, widths))]
  for row in rows { lines.push((indented_name(row), aligned(row.cells, widths))) }
  lines
}

fn aligned(cells: [Text], widths: [Int]) -> Text {
  List.filled_by(cells.size, at => unicode.pad_start(cells[at], widths[at])).join("  ")
}

fn indented_name(row: Row) -> Text { "  ".repeat(row.depth) + row.name }

// Returns a width that leaves two spaces or more between the sides of each line.
fn width_for(lines: [Sides], at_least: Int) -> Int {
  var width = at_least
  for (left, right) in lines {
    width = max(width, unicode.display_width(left) + 2 + unicode.display_width(right))
  }

  width
}

fn spread(row: Sides, width: Int) -> Text {
  unicode.pad_end(row.0, width - unicode.display_width(row.1)) + row.1
}

fn wrap(text: Str, width: Int) -> List<Text> {
  wrapping.at_spaces(text, F64(width), words => F64(unicode.display_width(words)))
}

// The figures behind a label, so that its maker can check a band or a ranking.
pub fn draw_working(label: Label) -> Text {
  amounts: List<List<Text>> = label.rows.map(row => ["  {row.name}", figure(row.amount), row.unit])
  weights: List<List<Text>> =
    label.ingredients.map(item => ["  {item.name}", figure(item.grams), "g"])
  "\nIn a serving, before rounding:\n{unicode.format_table(amounts, [:left, :right])}"
    + "\nWeight going into a serving:\n{unicode.format_table(weights, [:left, :right])}"
}

// Shows four places, after a ~ if they aren't the whole of it.
fn figure(amount: Ratio) -> Text {
  shown = round_to(amount, Numeral { digits: Nat.from_u64(1), places: 4 })
  if shown.ratio() == amount { shown.text() } else { "~{shown.text()}" }
}
