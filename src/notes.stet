// The employer's notes for a day. A note is private until it's shared with someone by name.
import ./refusal { because }
import ./team { AssistantId }

const max_notes = 50

pub data Note { number: Int, text: Text, readers: List<AssistantId> = [] }

// A number isn't used again, so a command that names a deleted note can't share a newer one.
pub data Notes { all: List<Note> = [], added: Int = 0 }

// Returns the new note's number.
pub fn Notes.add(edit self, text: Str) -> Int {
  // **Private by default.** Nobody can read a new note, and the other notes are left as they were.
  claim if succeeds {
    @all == old @all + [Note { number: result, text, readers: [] }]
  }

  if @all.size >= max_notes { fail because("A day has at most {max_notes} notes.") }
  @added += 1
  @all.push(Note { number: @added, text })
  @added
}

pub fn Notes.position(self, number: Int) -> Size {
  @all.find_where(note => note.number == number) else fail because("This day has no note {number}.")
}
