// Compares paid hours with the hours that are funded for each week, Monday to Sunday.
import ./clock { length_text }

pub type Funded = Int where 0 <= it <= 10_000 * 60  // In minutes.

// A week's funding, and the minutes that are already paid for out of it.
pub data Budget { funded: Funded?, used: Int }

// What's left once `paid` more minutes are used, which is negative if that's too many.
fn Budget.left_after(self, paid: Int) -> Int? { (try @funded) - @used - paid }

pub fn Budget.is_exceeded_by(self, paid: Int) -> Bool {
  claim result == (@funded is some(funded) and @used + paid > funded)

  @left_after(paid) is some(left) and left < 0
}

pub fn Budget.text_after(self, paid: Int) -> Text {
  claim match @funded {
    none => result == "No funded hours are set."
    some(funded) if @used + paid > funded =>
      result == "OVER the week's funding by {length_text(@used + paid - funded)}."
    some(funded) => result == "Leaves {length_text(funded - @used - paid)} of the week's funding."
  }

  left = @left_after(paid) else return "No funded hours are set."
  if left < 0 { return "OVER the week's funding by {length_text(-left)}." }
  "Leaves {length_text(left)} of the week's funding."
}

test "using exactly the funded hours isn't over" {
  budget = Budget { funded: 600, used: 480 }
  expect budget.text_after(120) == "Leaves 0m of the week's funding."
  expect budget.text_after(121) == "OVER the week's funding by 1m."
  expect not budget.is_exceeded_by(120) and budget.is_exceeded_by(121)
}
