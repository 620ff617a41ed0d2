// What a panel says of each nutrient.
import ./book { Book, Entry }
import ./columns { Layout, Portions, is_cell }
import ./nutrient { Nutrient }
import ./ratio { Fraction, Ratio }

// One nutrient on the panel. `depth` is how many wholes it's inside, and `amount` is what's in a
// serving, unrounded. `cells` are what's printed: one on a plain panel, or else one for each
// column.
pub data Row { name: Text, depth: Size, unit: Text, amount: Ratio, cells: List<Text> }

// Makes the rows from the amount of each nutrient in a gram of the finished dish.
pub fn rows_for(book: Book, per_gram: [Ratio], portions: Portions, layout: Layout) -> List<Row> {
  require per_gram.size == book.nutrients.size
  claim are_rows(result, book, per_gram, portions, layout)

  var rows = List<Row>()
  for position, amount in per_gram {
    depth: Size = if book.whole_of(position) is some(whole) { rows[whole].depth + 1 } else { 0 }
    rows.push(row_for(book.nutrients.value_at(position), depth, amount, portions, layout))
  }

  rows
}

fn row_for(
  nutrient: Entry<Nutrient>,
  depth: Size,
  per_gram: Ratio,
  portions: Portions,
  layout: Layout,
) -> Row {
  claim is_row(result, nutrient, per_gram.value().times(portions.serving.value()))
  claim has_cells(result, nutrient.definition, per_gram, portions, layout)

  unit = nutrient.definition.unit
  amount = per_gram.times(portions.serving)
  cells: List<Text> = match layout {
    :plain => [nutrient.definition.bands.describe(amount, unit)]
    :table(columns) => columns.map(column => column.cell(nutrient.definition, per_gram, portions))
  }

  Row { name: nutrient.name, depth, unit, amount, cells }
}

// There's a row for each nutrient, in order, which comes from that nutrient's amount in a gram.
pub spec fn are_rows(
  rows: [Row],
  book: Book,
  per_gram: [Ratio],
  portions: Portions,
  layout: Layout,
) -> Bool {
  rows.size == book.nutrients.size
    and per_gram.size == rows.size
    and every at, nutrient in book.nutrients.entry_list() {
      is_row(rows[at], nutrient.value, per_gram[at].value().times(portions.serving.value()))
        and has_cells(rows[at], nutrient.value.definition, per_gram[at], portions, layout)
    }
}

// The row has this nutrient's name and unit, and this exact amount.
pub spec fn is_row(row: Row, nutrient: Entry<Nutrient>, exact: Fraction) -> Bool {
  row.name == nutrient.name
    and row.unit == nutrient.definition.unit
    and row.amount.value().equals(exact)
}

// A plain row prints its unrounded amount by its nutrient's own bands and unit. In a table, each
// cell comes straight from the amount in a gram of the food.
pub spec fn has_cells(
  row: Row,
  nutrient: Nutrient,
  per_gram: Ratio,
  portions: Portions,
  layout: Layout,
) -> Bool {
  match layout {
    :plain =>
      row.cells.size == 1 and nutrient.bands.is_printed_as(row.amount, nutrient.unit, row.cells[0])
    :table(columns) => row.cells.size == columns.size and every at, column in columns {
      is_cell(row.cells[at], column, nutrient, per_gram.value(), portions)
    }
  }
}
