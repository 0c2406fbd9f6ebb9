// Parses the employer's commands.
import ./refusal { because }
import ./words { Name, Words }

pub type Request = help | team(TeamCommand) | list_team

pub type TeamCommand = set_terms(name: Name)

pub const help: List<Text> = [
  "assistant NAME: add an assistant",
  "team: list the assistants",
  "quit: leave",
]

pub fn parse(verb: Str, take words: Words) -> Request {
  request: Request = match verb {
    "help" => :help
    "assistant" => :team(:set_terms(words.name("the assistant's name")))
    "team" => :list_team
    else => fail because("There's no command \"{verb}\". Type help for the list.")
  }

  words.finish()
  request
}
