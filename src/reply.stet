// What a command answers: any number of indented lines, and then one that starts with OK or ERR.
pub data Reply { lines: List<Text> = [], summary: Text }

pub fn Reply.text(self) -> Text { "{@lines.map(line => "  {line}\n").join("")}OK {@summary}\n" }

pub fn Reply.with_lines(take self, more: [Text]) -> Reply {
  @lines += more
  self
}

pub fn error_text(message: Str) -> Text { "ERR {message}\n" }

expect Reply { lines: ["OK?"], summary: "Done." }.text() == "  OK?\nOK Done.\n"
