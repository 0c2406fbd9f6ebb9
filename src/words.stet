// The words of a typed line, and the names that people choose.
import unicode
import ./refusal { because }

const max_name_size = 60

// One word, such as an assistant's name.
pub type Name = Text where 1 <= it.size <= max_name_size and not it.has(' ')

pub fn parse_name(word: Str) -> Name {
  Name.of(word) else fail because("A name is one word, of at most {max_name_size} bytes.")
}

// Names that differ only in case are the same name.
pub fn is_same_name(a: Str, b: Str) -> Bool { unicode.name_key(a) == unicode.name_key(b) }

// The part of a line that hasn't been read yet.
pub type Words { rest: Text }

// Whatever is typed here may be shown on someone else's terminal, so control codes are refused.
pub fn Words.new(line: [u8]) -> Words {
  text = (line.utf8() else fail because("That line isn't UTF-8 text.")).replace("\t", " ")
  if text.chars.any(c => c.is_unsafe_to_print()) {
    fail because("That line has a control character in it.")
  }

  Words { rest: text.trim() }
}

pub fn Words.next(edit self) -> Text? {
  if @rest.is_empty() { return none }
  (word, rest) = @rest.cut(' ')
  first: Text = word
  @rest = (rest else "").trim_start()
  first
}

// Returns the next word in lower case, for comparing with the console's own words.
pub fn Words.keyword(edit self) -> Text? { (try @next()).lower_ascii() }

// Reads the next word if it's this keyword, and returns whether it was.
pub fn Words.skip(edit self, keyword: Str) -> Bool {
  @rest.cut(' ').0.equals_no_case_ascii(keyword) and @next() is not none
}

// `what` describes the word, in case it's missing.
pub fn Words.need(edit self, what: Str) -> Text { @next() else fail because("Expected {what}.") }

pub fn Words.name(edit self, what: Str) -> Name { parse_name(@need(what)) }

pub fn Words.number(edit self, what: Str) -> Int {
  @need(what).to_int() else fail because("Expected {what}.")
}

// Returns the rest of the line, which can't be empty.
pub fn Words.text(edit self, what: Str) -> Text {
  if @rest.is_empty() { fail because("Expected {what}.") }
  replace(edit @rest, "")
}

// Returns every word that's left.
pub fn Words.remaining(edit self) -> List<Text> {
  var found = List<Text>()
  while @next() is some(word) { found.push(word) }
  found
}

pub fn Words.finish(self) {
  if not @rest.is_empty() { fail because("Didn't expect \"{@rest}\".") }
}

test "words are split at any run of spaces or tabs" {
  var words = Words("  ADD \t Zoë  x ")
  expect words.keyword() == "add"
  expect words.name("a name") == "Zoë"
  expect words.finish() fails refusal.Refusal { .. }
  expect words.next() == "x"
  expect words.next() is none
}

expect Words("note \u{1b}[2J") fails refusal.Refusal { .. }
expect Words([0xff]) fails refusal.Refusal { .. }
expect is_same_name("ZOË", "zoë")
