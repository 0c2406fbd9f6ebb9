// Why a command was refused, in words for the person who typed it. A refused command changes
// nothing.
pub data Refusal { message: Text }

pub fn because(message: Str) -> Refusal { Refusal { message } }

// For a command that the employer may insist on. `outcome` says what it would come to.
pub fn needs_anyway(outcome: Str, command: Str) -> Refusal {
  because("{outcome} To accept that, type {command} anyway.")
}

pub fn busy() -> Refusal { because("The server is busy. Try again later.") }
