// The sessions in README.md run as they're shown.
import server/scenarios
import /src/main { with_server }
import ./helpers { send }

with scenarios

const readme: Str = embed "../../README.md"

data Exchange { person: Text, line: Text, reply: List<Text> = [] }

// Returns what's typed under a heading, as in `ann> CHECK 1`, each with the lines that follow it.
fn session_under(heading: Str) -> List<Exchange> {
  section = readme.cut_text("# {heading}\n").1 else panic("there's no such heading")
  var exchanges = List<Exchange>()
  for block in section.cut_text("\n#").0.split_text("\n\n") {
    if not block.starts_with("    ann> ") and not block.starts_with("    bob> ") { continue }
    for shown in block.trim_end().lines() {
      match shown[4..].cut_text("> ") {
        (person, some(line)) => exchanges.push(Exchange { person, line })
        (line, none) => exchanges[exchanges.size - 1].reply.push(line)
      }
    }
  }

  exchanges
}

test "each session in README.md gets just the replies that it shows, on new data" {
  (heading, ending) =
    each(("Your first plan", "OK plan 1 is completed"), ("Transfers", "OK step 3 added"))
  session = session_under(heading)
  expect session.last()?.reply.last() == ending

  with_server(() => {
    for exchange in session {
      heard = send(exchange.person, exchange.line)
      expect heard.lines().filter(it => not it.starts_with("HELLO ")).join("\n")
        == exchange.reply.join("\n")
    }
  })
}
