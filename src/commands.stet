// The commands that write. Each one edits a draft of the State, which is discarded if the command
// is refused.
import ./plans { Person, Plan }
import ./protocol { Command }
import ./state { State }

// Returns the reply.
pub fn run(edit state: State, person: Person, command: Command) -> Text {
  match command {
    :new_plan(title) => "OK plan {state.add_plan(Plan { title, author: person })}\n"
  }
}
