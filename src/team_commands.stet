// The commands about assistants.
import ./protocol { TeamCommand }
import ./reply { Reply }
import ./state { State }

pub fn run(edit state: State, command: TeamCommand) -> Reply {
  match command {
    :set_terms(name) => {
      assistant = state.find_assistant(name) else state.add_assistant(name)
      Reply { summary: "{assistant.name} is on the team." }
    }
  }
}

pub fn list(state: State) -> Reply {
  team = state.team()
  Reply {
    lines: team.map(assistant => "{assistant.name}"),
    summary: "{team.size.with_noun("assistant", "assistants")}.",
  }
}
