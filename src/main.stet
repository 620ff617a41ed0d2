// The command itself, which is the only module that reads files or prints.
import cli
import io
import printf
import ./book { Book, SourceFile }
import ./columns { Layout }
import ./label
import ./panel
import ./problems { Missing, Problems }

const program = "nutrition-panel"

// Prints a nutrition panel and an ingredient list for each recipe that has a serving size. The
// files define the nutrients, ingredients and recipes, in any order.
data Options {
  files: Files,
  recipes: List<Text>,  // print only this recipe's label
  columns: Text?,       // print these columns, separated by commas: serving, 100g, pack, daily
  working: Bool,        // also show the unrounded amounts and the ingredients' weights
}

type Files = List<cli.File> where it.size > 0

Options is cli.Cli {
  files as "FILE", recipes as "-r --recipe NAME", columns as "--columns LIST"
}

const expected_columns =
  "--columns takes serving, 100g, pack or daily, once each and separated by commas"

fn chosen_layout(options: Options) -> Layout {
  list = options.columns else return :plain
  chosen = columns.parse_list(list) else fail cli.invalid(program, expected_columns)
  :table(chosen)
}

fn labels_text(options: Options, layout: Layout) -> Text {
  files =
    options.files.map(file => SourceFile { name: file.text(), contents: io.read_text(file.path()) })
  labels = label.labels_for(Book.parse(files), options.recipes, layout)
  labels
    .map(one => panel.draw(one) + if options.working { panel.draw_working(one) } else { "" })
    .join("\n")
}

fn report(exit_code: u8, messages: [Text]) -> u8 {
  io.print_error(messages.map(message => printf.replace_control_chars(message)).join("\n"))
  exit_code
}

fn main() -> u8 {
  options = cli.read<Options>(program) catch e { return cli.report(e) }
  layout = chosen_layout(options) catch e { return cli.report(e) }
  text = labels_text(options, layout) catch failure {
    return match failure {
      Problems(found) => report(1, found.all.map(problem => problem.text()))
      Missing(missing) => report(1, ["{program}: {missing.message}"])
      io.Error(e) => report(2, ["{program}: {e.unquoted()}"])
    }
  }

  io.with_stdout(print => print(text)) catch e {
    return report(3, ["{program}: the output is incomplete: {e.text()}"])
  }

  0
}
