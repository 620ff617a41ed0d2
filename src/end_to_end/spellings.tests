// One name that's typed in several ways, and which of them is printed.
import server/scenarios { CommandResult }
import /src/helpers { fat_section }
import /src/main { run_on }
import ./outcomes { label_text }

test "a Turkish or a Greek name is listed once, in capitals or not" with scenarios {
  book = """
    {fat_section()}
    recipe Kek
      30 g a
      30 g b
      40 g un
      cooked weight: unchanged
      serving: 100 g
    recipe Pudding
      30 g c
      30 g d
      40 g ρύζι
      cooked weight: unchanged
      serving: 100 g
    recipe Kurabiye
      30 g f
      30 g e
      40 g un
      cooked weight: unchanged
      serving: 100 g
    ingredient a
      listed as: İncir
      Fat: 1 g
    ingredient b
      listed as: incir
      Fat: 1 g
    ingredient un
      Fat: 1 g
    ingredient c
      listed as: γάλα
      Fat: 4 g
    ingredient d
      listed as: ΓΑΛΑ
      Fat: 4 g
    ingredient ρύζι
      Fat: 0 g
    ingredient e
      listed as: FINDIK
      Fat: 50 g
    ingredient f
      listed as: Fındık
      Fat: 50 g
    """
  labels = [
    label_text("Kek", "100 g", ("Fat", "1 g"), "incir, un"),
    label_text("Pudding", "100 g", ("Fat", "2 g"), "ΓΑΛΑ, ρύζι"),
    label_text("Kurabiye", "100 g", ("Fat", "30 g"), "FINDIK, un"),
  ]
  expect run_on(book) == CommandResult { stdout: labels.join("\n") }
}

test "the kind of apostrophe or hyphen doesn't tell names apart, but a Latin accent does"
    with scenarios {
  book = """
    {fat_section()}
    recipe Pie
      30 g cow\u{2019}s milk
      30 g b
      28 g c
      28 g d
      44 g pâte
      40 g pâté
      cooked weight: unchanged
      serving: 100 g
    ingredient cow's milk
      Fat: 4 g
    ingredient b
      listed as: cow\u{2019}s milk
      Fat: 4 g
    ingredient c
      listed as: all\u{2011}purpose flour
      Fat: 0 g
    ingredient d
      listed as: all-purpose flour
      Fat: 0 g
    ingredient pâte
      Fat: 20 g
    ingredient pâté
      Fat: 30 g
    """
  printed =
    label_text("Pie", "100 g", ("Fat", "12 g"), "cow's milk, all-purpose\nflour, pâte, pâté")
  expect run_on(book) == CommandResult { stdout: printed }
}

test "a second supplier's spelling doesn't take the capitals off an allergen" with scenarios {
  book = """
    {fat_section()}
    recipe Custard
      50 g a
      10 g b
      8 g c
      30 g d
      1 g salt
      1 g e
      cooked weight: unchanged
      serving: 100 g
    recipe Drink
      100 g a
      cooked weight: unchanged
      serving: 100 g
    ingredient a
      listed as: Skimmed milk
      Fat: 0 g
    ingredient b
      listed as: skimmed MILK
      Fat: 0 g
    ingredient c
      listed as: free range EGG
      Fat: 10 g
    ingredient d
      listed as: Free Range Egg
      Fat: 10 g
    ingredient salt
      Fat: 0 g
    ingredient e
      listed as: Salt
      Fat: 0 g
    """
  labels = [
    label_text("Custard", "100 g", ("Fat", "4 g"), "skimmed MILK, free range\nEGG, Salt"),
    label_text("Drink", "100 g", ("Fat", "0 g"), "Skimmed milk"),
  ]
  expect run_on(book) == CommandResult { stdout: labels.join("\n") }
}
