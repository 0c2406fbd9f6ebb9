// The saved data. Each change runs on a draft, which is discarded if the change is refused.
import server/saved_state
import server/store
import ./refusal { because }
import ./team { Assistant, AssistantId }
import ./words { is_same_name, Name }

const max_assistants = 16

pub type State {
  assistants: store.Table<AssistantId, Assistant> = store.Table(max_rows: max_assistants),
  assistants_added: Int = 0,
}

pub State is store.Tables

pub State is saved_state.Stored {
  fn rules(_before: State, _after: State, edit _tx: saved_state.Tx) {}
}

pub const database = saved_state.Database<State>.new()

// ## The team

pub fn State.team(self) -> List<Assistant> { @assistants.all().values() }

pub fn State.find_assistant(self, name: Str) -> Assistant? {
  @team().first_where(assistant => is_same_name(assistant.name, name))
}

pub fn State.add_assistant(edit self, name: Name) -> Assistant {
  if @assistants.size() >= max_assistants {
    fail because("A team has at most {max_assistants} assistants.")
  }

  @assistants_added += 1
  assistant = Assistant { id: AssistantId(@assistants_added), name }
  @assistants.insert(assistant.id, assistant)
  assistant
}
