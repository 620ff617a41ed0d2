// These tests run the real main on a simulated machine. They try the command as a whole, and those
// in end_to_end/ try its rules, by subject.
import tasks
import server/scenarios { CommandResult, run_command, start_command, write_file }
import ./columns { Column }
import ./end_to_end/outcomes { label_text }
import ./helpers { book_of }

const porridge: Str = embed "../examples/first/porridge.txt"
const nutrients: Str = embed "../examples/nutrients.txt"
const pantry: Str = embed "../examples/pantry.txt"
const lasagna: Str = embed "../examples/lasagna.txt"
pub const chili: Str = embed "../examples/pack/chili.txt"

fn with_examples(scene: fn()) {
  files = [("nutrients", nutrients), ("pantry", pantry), ("lasagna", lasagna)]
  scenarios.run(main, autostart: false, files: files.map(x => (x.0, x.1.bytes)), scene)
}

// Runs the tool on one file, named book.txt.
pub fn run_on(book: Str, options: Str = "") -> CommandResult {
  var outcome: CommandResult? = none
  scenarios.run(main, autostart: false, files: [("book.txt", book.bytes)], () => {
    outcome = run_command("{options} book.txt".trim())
  })

  outcome else panic("the command has run")
}

test "the README's first example prints the label that it shows" with scenarios {
  printed = label_text("Porridge", "200 g", ("Fat", "10.0 g"), "milk, oats")
  expect run_on(porridge) == CommandResult { stdout: printed }
}

// Worked out apart from the program. Butter only outweighs parmesan when both sauces are counted.
const lasagna_label = """
  Lasagna
  ========================================
  Nutrition Facts
  Serving size                       250 g
  ----------------------------------------
  Amount per serving
  Energy                          520 kcal
  Fat                                 27 g
  Protein                             24 g
  Sodium                            740 mg
  Vitamin C                        11.8 mg
  ========================================
  Ingredients: tomatoes, milk, ground
  beef, pasta sheets, butter, parmesan,
  flour, salt

  """

test "the lasagna's label, whatever the order of the files" with scenarios {
  with_examples(() => {
    expect run_command("nutrients pantry lasagna") == CommandResult { stdout: lasagna_label }
    expect run_command("lasagna pantry nutrients -r lasagna")
      == CommandResult { stdout: lasagna_label }
  })
}

test "--working shows the figures behind the label" with scenarios {
  working = """

    In a serving, before rounding:
      Energy     ~522.7254  kcal
      Fat         ~26.5817  g
      Protein     ~24.3574  g
      Sodium     ~742.8418  mg
      Vitamin C    11.7600  mg

    Weight going into a serving:
      tomatoes      150.0000  g
      milk          ~83.3333  g
      ground beef    62.5000  g
      pasta sheets  ~41.6667  g
      butter        ~11.6667  g
      parmesan       10.0000  g
      flour          ~6.6667  g
      salt           ~1.3333  g

    """
  with_examples(() => {
    expect run_command("nutrients pantry lasagna --working")
      == CommandResult { stdout: lasagna_label + working }
  })
}

test "one faulty recipe stops every label, unless it's left out" with scenarios {
  with_examples(() => {
    write_file("pie", "recipe pie\n  5 g lard\n  serving: 5 g\n")
    expect run_command("nutrients pantry lasagna pie") == CommandResult {
      exit_code: 1,
      stderr: "pie:1: 'pie' needs 'cooked weight:', with a weight or 'unchanged'\n"
        + "pie:2: there's no ingredient or recipe named 'lard'\n",
    }

    expect run_command("nutrients pantry lasagna pie --recipe Lasagna")
      == CommandResult { stdout: lasagna_label }
  })
}

test "a line that can't be read stops even a label that doesn't use it" with scenarios {
  with_examples(() => {
    write_file("pie", "recipe pie\n  serves: 4\n")
    expect run_command("nutrients pantry lasagna pie --recipe Lasagna") == CommandResult {
      exit_code: 1,
      stderr: "pie:2: expected 'cooked weight:', 'keeps NUTRIENT:', 'serving:', 'measure:' or 'pack:'\n",
    }
  })
}

test "a comment that ends in a bare CR doesn't hide the ingredient below it" with scenarios {
  with_examples(() => {
    rest = "  cooked weight: unchanged\n  serving: 5 g\n"
    write_file("roux", "recipe roux\n  5 g butter\n  # sifted\r  5 g flour\n{rest}")
    expect run_command("nutrients pantry roux")
      == CommandResult { exit_code: 1, stderr: "roux:3: this line has a control character\n" }
  })
}

test "several labels are printed whole and in order, with a blank line between them"
    with scenarios {
  with_examples(() => {
    write_file("pinch", "recipe pinch\n  1 g salt\n  cooked weight: unchanged\n  serving: 1 g\n")
    pinch_label = run_command("nutrients pantry pinch").stdout
    expect pinch_label.starts_with("pinch\n") and pinch_label.ends_with("\nIngredients: salt\n")
    expect run_command("nutrients pantry lasagna pinch")
      == CommandResult { stdout: "{lasagna_label}\n{pinch_label}" }
    expect run_command("nutrients pantry lasagna pinch -r pinch -r lasagna")
      == CommandResult { stdout: "{pinch_label}\n{lasagna_label}" }
  })
}

test "no nutrient exits with 1, no file with 2, and --help with 0" with scenarios {
  with_examples(() => {
    expect run_command("pantry lasagna")
      == CommandResult { exit_code: 1, stderr: "nutrition-panel: the files define no nutrient\n" }
    expect run_command("x")
      == CommandResult { exit_code: 2, stderr: "nutrition-panel: x: no such file or folder\n" }
    expect run_command("").exit_code == 2
    expect run_command("--help").stdout.contains("usage")
  })
}

test "a reader that goes away ends the tool with 141" with scenarios {
  with_examples(() => {
    process = start_command("nutrients pantry lasagna")
    process.close_output()
    expect process.wait_for_exit(1m) == 141
  })
}

// Changes one byte of the examples, or truncates them there.
test "damaged input gives labels or problems, and never a panic or a hang" (
  position: u16,
  new_byte: u8?,
) {
  is_full = each(false, true)
  var input = if is_full { copy chili.bytes } else { concat([nutrients, pantry, lasagna]) }
  layout: Layout = if is_full { :table(Column.all) } else { :plain }
  index = Int(position) % input.size
  if new_byte is some(byte) { input[index] = byte } else { input.truncate(index) }
  text = input.utf8_lossy()
  answers = tasks.isolated(limits: tasks.Limits { cpu: :total(1s), memory: 1 << 28 }, () => {
    label.labels_for(book_of(text), [], layout).map(one => panel.draw(one)).size catch failure {
      match failure {
        Problems(found) => found.all.size
        Missing(_) => 1
      }
    }
  })

  expect answers > 0
}

test "columns leave the ingredients and the working as they are" with scenarios {
  with_examples(() => {
    plain = run_command("nutrients pantry lasagna --working").stdout
    full = run_command("nutrients pantry lasagna --working --columns 100g").stdout
    expect full.contains("Per 100 g\nEnergy                          210 kcal\n")
    expect full.cut_text("Ingredients:").1 == plain.cut_text("Ingredients:").1
  })
}
