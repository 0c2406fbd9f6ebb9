// shifts --listen HOST:PORT
//
// A console where a disabled employer describes a day, and gets the assistants' shifts for it.
// EMPLOYER_CODE is what the employer signs in with, and DATA is the folder for the saved data.
import cli
import net
import system
import tasks
import server/config
import server/listener
import server/saved_state
import ./connections { Connections }
import ./employer
import ./giving
import ./note_commands
import ./review
import ./state { database }
import ./talk
import ./week_review

// Every plan that's saved meets the claims of a `confirm`, or of `give`. The rest only try plans
// in a draft.
claim never uses state.State.set_plan except [
  giving.give,
  review.Review.confirm,
  week_review.WeekReview.confirm,
  week_review.WeekReview.new,
  week_review.WeekReview.show,
]

// And every change to who may read a note meets those of note_commands.run.
claim never uses state.State.set_notes except [note_commands.run]

// No change skips the step that says whom to tell about work that has come back.
claim never uses saved_state.Database.change except [employer.change]

data Options is cli.Cli {
  listen: net.Address,  // where the employer and the assistants connect
}

fn run_listener(address: net.Address, tokens: config.Tokens) {
  has_listened = listener.serve(
    address.host,
    address.port,
    talk.options,
    port => Console.line("listening on {address.line_with_port(port)}"),
    connection => talk.handle_connection(edit connection, tokens),
    talk.send_goodbye,
  )
  if not has_listened { tasks.quit(1) }
}

// The exit code is 2 for a bad setting, 3 if the data is in use, 4 if it's damaged, and 1 for any
// other failure.
fn main() {
  system.private_file_modes()  // so that this machine's other users can't read what it saves
  options = cli.read<Options>("shifts")
  tokens = config.token_from_env("EMPLOYER_CODE", "employer")
  with saved_state.Store = database.open(), Connections = connections.Open() {
    database.upkeep().run(() => run_listener(options.listen, tokens))
  }
}
