// Parses a line into a command. README.md lists the commands.
import ./plans { Title }
import ./refusal { Refusal }

pub type Command = new_plan(title: Title)

pub fn parse(line: [u8]) -> Command {
  text = line.utf8() else fail Refusal.unknown
  (verb, rest) = text.trim().cut(' ')
  match verb.upper_ascii() {
    "PLAN" => :new_plan(Title.of((rest else "").trim()) else fail Refusal.title)
    else => fail Refusal.unknown
  }
}
