// The commands about a day's notes.
import time
import ./notes { Note }
import ./protocol { NoteCommand }
import ./reply { Reply }
import ./state { State }

pub fn run(edit state: State, date: time.Date, command: NoteCommand) -> Reply {
  var notes = state.notes(date)
  summary = match command {
    :add(text) => {
      number = notes.add(text)
      "Note {number} is private. To share it, type share {number} and a name."
    }
    :share(number, names) => {
      edit note = notes.all[notes.position(number)]
      for name in names { note.readers.push_unique(state.assistant(name).id) }
      note_text(state, note)
    }
    :unshare(number, names) => {
      ids = names.map(name => state.assistant(name).id)
      edit note = notes.all[notes.position(number)]
      note.readers.retain(id => not ids.has(id))
      note_text(state, note)
    }
    :delete(number) => {
      _ = notes.all.remove(notes.position(number))
      "Note {number} is deleted."
    }
  }

  state.set_notes(date, notes)
  Reply { summary }
}

pub fn list(state: State, date: time.Date) -> Reply {
  lines = state.notes(date).all.map(note => note_text(state, note))
  Reply { lines, summary: "{lines.size.with_noun("note", "notes")}." }
}

fn note_text(state: State, note: Note) -> Text {
  readers = state.team().filter(assistant => note.readers.has(assistant.id))
  audience = if readers.is_empty() {
    "private"
  } else {
    "shared with {readers.map(assistant => "{assistant.name}").join(" and ")}"
  }

  "Note {note.number}, {audience}: {note.text}"
}
