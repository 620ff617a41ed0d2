// Which recipes get a label.
import server/scenarios { CommandResult }
import /src/helpers { fat_section }
import /src/main { run_on }
import ./outcomes { label_text, refused }

const oats_and_a_circle = """
  {fat_section(step: "0.1")}
  ingredient oats
    Fat: 7 g
  ingredient butter
    per: 1 oz
    Fat: 23 g
  recipe Porridge
    100 g oats
    cooked weight: 400 g
    serving: 200 g
  recipe Flapjack
    1 lb oats
    8 oz butter
    cooked weight: unchanged
    serving: 3 oz
  recipe stock
    10 g gravy
    cooked weight: unchanged
    serving: 10 g
  recipe gravy
    10 g stock
    cooked weight: unchanged
  """

test "recipes are chosen by name in any case, and a circle elsewhere doesn't stop them"
    with scenarios {
  labels = [
    label_text("Flapjack", "3 oz", ("Fat", "27.0 g"), "oats, butter"),
    label_text("Porridge", "200 g", ("Fat", "3.5 g"), "oats"),
  ]
  expect run_on(oats_and_a_circle, "--recipe FLAPJACK -r porridge")
    == CommandResult { stdout: labels.join("\n") }
}

test "if no recipe is chosen, a circle behind one label stops them all" with scenarios {
  expect run_on(oats_and_a_circle)
    == refused("book.txt:22: circular recipe: gravy -> stock -> gravy")
}
