// The commands about a day's notes.
import time
import ./notes { Note, Notes }
import ./protocol { NoteCommand }
import ./reply { Reply }
import ./state { State }
import ./team { AssistantId }

pub fn run(edit state: State, date: time.Date, command: NoteCommand) -> Reply {
  // **Shared on purpose.** A note only gets a reader from a `share` of that note that names them.
  claim if succeeds {
    every note in state.notes(date).all {
      every reader in note.readers {
        could_read((old state).notes(date), note, reader)
          or (command is :share(number, names)
            and number == note.number
            and any name in names { (old state).find_assistant(name)?.id == reader })
      }
    }
  }

  // **Unshared.** Nobody that an `unshare` names can still read that note.
  claim if succeeds
      and command is :unshare(number, names)
      and state.notes(date).all.first_where(each => each.number == number) is some(note) {
    every name in names {
      if (old state).find_assistant(name) returns some(assistant) {
        not note.readers.has(assistant.id)
      }
    }
  }

  var notes = state.notes(date)
  summary = match command {
    :add(text) => {
      number = notes.add(text)
      "Note {number} is private. To share it, type share {number} and a name."
    }
    :share(number, names) => {
      edit note = notes.all[notes.position(number)]
      for name in names { note.readers.push_unique(state.assistant(name).id) }
      note_text(state, note)
    }
    :unshare(number, names) => {
      ids = names.map(name => state.assistant(name).id)
      edit note = notes.all[notes.position(number)]
      note.readers.retain(id => not ids.has(id))
      note_text(state, note)
    }
    :delete(number) => {
      _ = notes.all.remove(notes.position(number))
      "Note {number} is deleted."
    }
  }

  state.set_notes(date, notes)
  Reply { summary }
}

spec fn could_read(notes: Notes, note: Note, reader: AssistantId) -> Bool {
  any earlier in notes.all {
    earlier.number == note.number and earlier.text == note.text and earlier.readers.has(reader)
  }
}

pub fn list(state: State, date: time.Date) -> Reply {
  lines = state.notes(date).all.map(note => note_text(state, note))
  Reply { lines, summary: "{lines.size.with_noun("note", "notes")}." }
}

fn note_text(state: State, note: Note) -> Text {
  readers = state.team().filter(assistant => note.readers.has(assistant.id))
  audience = if readers.is_empty() {
    "private"
  } else {
    "shared with {readers.map(assistant => "{assistant.name}").join(" and ")}"
  }

  "Note {note.number}, {audience}: {note.text}"
}
