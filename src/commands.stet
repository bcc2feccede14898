// The commands that write. Each one edits a draft of the State, which is discarded if the command
// is refused.
import ./plans { Person, Plan, PlanId }
import ./protocol { Command }
import ./refusal { Refusal }
import ./rehearsal { Step }
import ./reports { reply }
import ./sites { Site }
import ./state { State }

// Returns the reply.
pub fn run(edit state: State, site: Site, person: Person, command: Command) -> Text {
  match command {
    :new_plan(title) => reply([], "OK plan {state.add_plan(Plan(title, person))}")
    :add_step(id, step) =>
      insert_step(edit state, site, person, id, state.plan(id).steps.size + 1, step)
    :insert_step(id, number, step) => insert_step(edit state, site, person, id, number, step)
    :drop_step(id, number) => {
      state.edit_plan(id, plan => plan.drop_step(person, number))
      reply([], "OK step {number} dropped")
    }
  }
}

// An unsafe step is added too, since its author may mend it with an earlier one.
fn insert_step(
  edit state: State,
  site: Site,
  person: Person,
  id: PlanId,
  number: Int,
  step: Step,
) -> Text {
  if not site.breakers.has(step.breaker) { fail Refusal.breaker }
  state.edit_plan(id, plan => plan.insert_step(person, number, step))

  before = state.closed_after_step(id, number - 1)
  reply(reports.rehearse(site, before, [step], number).lines, "OK step {number} added")
}
