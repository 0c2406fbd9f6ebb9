// The employer's console. A change is answered once it's on disk.
import server/rules
import ./protocol { Request }
import ./refusal { Refusal }
import ./reply { Reply }
import ./state { database, State }
import ./team_commands

pub fn respond(request: Request) -> Reply {
  match request {
    :help => Reply { lines: protocol.help, summary: "Those are the commands." }
    :team(command) => change(state => team_commands.run(edit state, command))
    :list_team(on) => team_commands.list(database.state(), on)
  }
}

fn change(apply: pure fn(edit State) -> Reply fails Refusal uses nothing) -> Reply {
  database.change(rules.no_caller(), (state, _) => apply(edit state))
}
