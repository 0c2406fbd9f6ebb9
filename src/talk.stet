// Handles one connection: signs the caller in, and then answers each line.
import error
import net
import server/auth_throttle
import server/config
import server/listener
import ./assistant
import ./codes { CodeHash }
import ./connections
import ./employer
import ./protocol
import ./refusal { because, Refusal }
import ./reply { error_text, Reply }
import ./state { database }
import ./words { Words }

const max_line_size = 2_000

// Some people type slowly, or with a switch or their eyes, so only a stranger is hurried.
const signed_in_timeout = 2h

pub const options: listener.Options = listener.Options { idle_timeout: 5m, shutdown_timeout: 4s }

type Caller = employer(employer.Session) | assistant(CodeHash, connections.Place)

fn Caller.has_access(self) -> Bool {
  match self {
    :employer(_) => true
    :assistant(code, _) => database.state().assistant_with(code) is not none
  }
}

pub fn handle_connection(edit connection: listener.Connection, tokens: config.Tokens) {
  connection.send("OK Shifts Around My Day. Type login and your code.\n")
  connection.mark_idle()
  line = connection.read_line(max_line_size)

  // The caller may be speaking another protocol, so a bad first line closes the connection.
  caller = sign_in(connection.socket, line, tokens) catch e {
    return connection.send(error_text(e.message))
  }

  // Otherwise the connections of codes that have been withdrawn could leave no room for the
  // employer.
  if caller is :assistant(_, _) { connection.evict_when_full = :any_idle }

  connection.idle_timeout = signed_in_timeout
  connection.send("OK Welcome. Type help for the commands.\n")
  answer_lines(edit connection, caller)
}

fn sign_in(socket: net.Conn, line: [u8], tokens: config.Tokens) -> Caller {
  // **Signing in.** Only the employer's code opens the employer's console.
  claim if succeeds and result is :employer(_) {
    auth_throttle.verify_token_text returned :valid(_)
  }

  var words = Words(line)
  if words.keyword() != "login" { fail because("Begin with login and your code.") }
  code = words.need("your code")
  words.finish()

  // An assistant's code is too long to guess, so it needs no throttle.
  hash = codes.hash(code)
  if database.state().assistant_with(hash) is not none {
    return :assistant(hash, connections.take_place(hash))
  }

  match auth_throttle.verify_token_text(socket, code, tokens) {
    :valid(_) => :employer(employer.Session())
    :invalid => fail because("That code isn't right.")
    :try_later => fail because("There have been too many wrong codes. Try again later.")
  }
}

fn answer_lines(edit connection: listener.Connection, take caller: Caller) {
  while caller.has_access() {
    connection.mark_idle()  // A shutdown doesn't wait for a connection that is between requests.
    line = connection.read_line(max_line_size) catch :too_long {
      connection.skip_line()
      connection.send(error_text("A line has at most {max_line_size} bytes."))
      continue
    }

    answer = respond(edit caller, line) catch e {
      Answer.text(match e {
        Refusal(refusal) => error_text(refusal.message)
        error.Error(failure) => describe_failure(failure)
      })
    }

    match answer {
      :text(text) => connection.send(text)
      :silence => {}
      :goodbye => return connection.send("OK Goodbye.\n")
    }
  }
}

type Answer = text(Text) | silence | goodbye

fn respond(edit caller: Caller, line: [u8]) -> Answer {
  // An assistant stays who they are, and gets only what their own console answers.
  claim if old caller is :assistant(code, _) {
    caller is :assistant(same, _) and same == code and employer.Session.respond never called
  }

  claim before assistant.respond(code, _, _) { old caller is :assistant(own, _) and own == code }
  claim if succeeds and old caller is :assistant(_, _) and result is :text(text) {
    last assistant.respond returned reply and text == reply.text()
  }

  var words = Words(line)
  verb = words.keyword() else return :silence
  if verb == "quit" { return :goodbye }
  reply = match edit caller {
    :employer(session) => session.respond(protocol.parse(verb, words))
    :assistant(code, _) => assistant.respond(code, verb, words)
  }

  :text(reply.text())
}

fn describe_failure(failure: error.Error) -> Text {
  Log.line("can't save a change: {failure}")
  if failure.had_no_effect() {
    return error_text("That couldn't be saved. Try again later.")
  }

  error_text("That may not have been saved. Check before you try again.")
}

// The listener calls this whenever a connection ends, unless handle_connection returned normally.
pub fn send_goodbye(socket: net.Conn, reason: listener.EndReason) {
  message = match reason {
    :full => "The server is full. Try again later."
    :idle => "Closing, since nothing was typed for a long time."
    :draining => "The server is shutting down."
    :too_long | :stopped(_) | :closed | :aborted => return
  }

  _ = Net.write(socket, error_text(message))
}
