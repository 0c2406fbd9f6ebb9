// The assistants: what they can help with, when they can work, and how their shifts are paid.
import time
import ./clock { Length, Span }
import ./codes { CodeHash }
import ./funding { Funded }
import ./words { Name }

// An id is never used again, so a new assistant can't inherit anything from one of the same name.
pub type AssistantId = distinct Int

pub data Terms {
  skills: List<Name> = [],  // In lower case.
  minimum: Length = 60,     // A shorter shift is paid as if it were this long.
  travel: Length = 0,       // Paid on the way to each shift, and again on the way back.
  longest: Length = 12 * 60,
  weekly: Funded? = none,  // The most that they may be paid for from Monday to Sunday.
}

// A span for each part of a day in which someone can work, in order and not touching.
pub type Hours = List<Span>

pub data Assistant {
  id: AssistantId,
  name: Name,
  code: CodeHash? = none,
  terms: Terms = Terms {},
  usual_hours: [Hours; 7] = [[], [], [], [], [], [], []],  // From Monday to Sunday.
}

pub const weekday_names = ["mon", "tue", "wed", "thu", "fri", "sat", "sun"]

pub type Weekday = Int where 0 <= it < 7

pub fn weekday_of(date: time.Date) -> Weekday { date.weekday() - 1 }
