// Parses a line into a command. README.md lists the commands.
import ./plans { Title }
import ./refusal { Refusal }

pub type Command = new_plan(title: Title)

// Returns the token.
pub fn parse_login(line: [u8]) -> Text? {
  [verb, token] = (try line.utf8()).words().list() else return none
  if verb.equals_no_case_ascii("LOGIN") { token } else { none }
}

pub fn parse(line: [u8]) -> Command {
  text = line.utf8() else fail Refusal.unknown
  (verb, rest) = text.trim().cut(' ')
  match verb.upper_ascii() {
    "PLAN" => :new_plan(Title.of((rest else "").trim()) else fail Refusal.title)
    else => fail Refusal.unknown
  }
}
