// Why a command was refused, in words for the person who typed it. A refused command changes
// nothing.
pub data Refusal { message: Text }

pub fn because(message: Str) -> Refusal { Refusal { message } }

pub fn busy() -> Refusal { because("The server is busy. Try again later.") }
