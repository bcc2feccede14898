// Carries out a command that writes. Each edits a draft of the State, which is discarded if the
// command is refused. What's proved of them is in command_claims.stet.
part command_claims

import ./events { Stamp }
import ./execution
import ./planning
import ./plans { Checked }
import ./protocol { Command }
import ./reports { Hold }
import ./sites { Site }
import ./state { State }

// What a command goes by that the server keeps only in memory.
pub data Context {
  checked: read Checked,  // For an APPROVE, what CHECK has shown this connection.
  hold: Hold? = none,     // For a REPORT, what its breaker's unsaved ones have left behind.
}

// Returns the reply.
pub fn run(edit state: State, site: Site, by: Stamp, context: Context, command: Command) -> Text {
  // The proofs in `State.rules` rest on this.
  claim if succeeds and (old state).is_valid() { state.is_valid() }

  match command {
    :new_plan(title) => planning.new_plan(edit state, by, title)
    :add_step(id, step) => planning.add_step(edit state, site, by.person, id, step)
    :insert_step(id, number, step) =>
      planning.insert_step(edit state, site, by.person, id, number, step)
    :drop_step(id, number) => planning.drop_step(edit state, by.person, id, number)
    :approve(id, named) => planning.approve(edit state, site, by, context.checked, id, named)
    :start(id) => execution.start(edit state, by, id)
    :take_over(id) => execution.take_over(edit state, site, by, id)
    :read_back(id, words) => execution.read_back(edit state, site, by, id, words)
    :done(id, number) => execution.done(edit state, by, id, number)
    :abort(id) => execution.abort(edit state, site, by, id)
    :report(report) => execution.report(edit state, site, by, report, context.hold)
  }
}
