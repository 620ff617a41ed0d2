// What the tests in this folder expect of a run.
import server/scenarios { CommandResult }

pub fn refused(message: Str) -> CommandResult {
  CommandResult { exit_code: 1, stderr: "{message}\n" }
}

// A label with one row, on a panel of the least width.
pub fn label_text(title: Str, serving: Str, row: (Str, Str), ingredients: Str) -> Text {
  (nutrient, amount) = row
  """
    {title}
    ========================================
    Nutrition Facts
    Serving size{serving.pad_start(28)}
    ----------------------------------------
    Amount per serving
    {nutrient.pad_end(20)}{amount.pad_start(20)}
    ========================================
    Ingredients: {ingredients}

    """
}
