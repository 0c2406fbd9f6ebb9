// Counts the connections that each assistant's code has open, so that none can fill the server.
import ./codes { CodeHash }
import ./refusal { because }

const max_per_code = 4

pub shared port Connections = Open { add, remove }

pub type Open { codes: Map<Int, CodeHash> = Map(), added: Int = 0 }

pub fn Open.new() -> Open { Open {} }

// A connection's place, which is given up when it's dropped, however the connection ends.
pub unique type Place { id: Int } cleanup Connections.remove(id)

pub fn Open.add(edit self, code: CodeHash) -> Place? {
  if @codes.count((_, other) => other == code) >= max_per_code { return none }
  @added += 1
  @codes[@added] = code
  Place { id: @added }
}

pub fn Open.remove(edit self, id: Int) { @codes.swap_remove(id) }

pub fn take_place(code: CodeHash) -> Place {
  Connections.add(code) else fail because(
    "Your code already has {max_per_code} connections, which is the most. Close one first."
  )
}
