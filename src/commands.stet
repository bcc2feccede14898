// The commands that write. Each one edits a draft of the State, which is discarded if the command
// is refused.
import ./events { Stamp }
import ./execution
import ./plans { Person, Plan, PlanId }
import ./protocol { Command }
import ./refusal { Refusal }
import ./rehearsal { Step }
import ./reports { reply }
import ./sites { Name, Position, Site }
import ./state { State }

// Returns the reply.
pub fn run(edit state: State, site: Site, by: Stamp, command: Command) -> Text {
  person = by.person
  match command {
    :new_plan(title) => {
      id = state.add_plan(Plan(title, person))
      state.add_to_log(by, id, :created)
      reply([], "OK plan {id}")
    }
    :add_step(id, step) =>
      insert_step(edit state, site, person, id, state.plan(id).steps.size + 1, step)
    :insert_step(id, number, step) => insert_step(edit state, site, person, id, number, step)
    :drop_step(id, number) => {
      state.edit_plan(id, plan => plan.drop_step(person, number))
      reply([], "OK step {number} dropped")
    }
    :approve(id, seen) => {
      board = state.board(site)
      state.edit_plan(id, plan => plan.approve(person, board, seen))
      state.add_to_log(by, id, :approved(seen))
      reply([], "OK plan {id} approved")
    }
    :start(id) => execution.start(edit state, by, id)
    :read_back(id, words) => execution.read_back(edit state, site, by, id, words)
    :done(id, number) => execution.done(edit state, by, id, number)
    :abort(id) => execution.abort(edit state, by, id)
    :report(breaker, position) => report(edit state, site, by, breaker, position)
  }
}

// An unsafe step is added too, since its author may mend it with an earlier one.
fn insert_step(
  edit state: State,
  site: Site,
  person: Person,
  id: PlanId,
  number: Int,
  step: Step,
) -> Text {
  if not site.breakers.has(step.breaker) { fail Refusal.breaker }
  state.edit_plan(id, plan => plan.insert_step(person, number, step))

  before = state.closed_after_step(id, number - 1)
  reply(reports.rehearse(site, before, [step], number).lines, "OK step {number} added")
}

// A report says what has already happened, so it's recorded however unsafe that is.
fn report(edit state: State, site: Site, by: Stamp, breaker: Name, position: Position) -> Text {
  if not site.breakers.has(breaker) { fail Refusal.breaker }
  if state.is_at(breaker, position) { return reply([], "OK {breaker} was already {position.name}") }

  state.move_breaker(breaker, position)
  state.add_to_log(by, none, :reported(breaker, position))
  reply(reports.summary(site, state.closed_breakers()), "OK {breaker} is now {position.name}")
}

// Takes up a new or edited site file, as the server starts.
pub fn load_site(edit state: State, site: Site, now: Moment) {
  state.load_site(site)
  state.add_to_log(Stamp { person: "(server)", at: now }, none, :site_loaded(site.digest))
}
