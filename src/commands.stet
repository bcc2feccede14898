// The commands that write. Each one edits a draft of the State, which is discarded if the command
// is refused.
import ./plans { Plan }
import ./protocol { Command }
import ./state { State }

// Returns the reply.
pub fn run(edit state: State, command: Command) -> Text {
  match command {
    :new_plan(title) => "OK plan {state.add_plan(Plan { title })}\n"
  }
}
