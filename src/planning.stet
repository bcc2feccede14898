// The commands of planning mode, up to a plan's approval. Each returns its reply. Their claims are
// only there for the prover, as steps toward those in command_claims.stet.
import ./events { Stamp }
import ./plans { Checked, Person, Plan, PlanId, Title, Version }
import ./refusal { Refusal }
import ./rehearsal { Step }
import ./replies { reply, says_go_ahead }
import ./sites { Site }
import ./state { State }

pub fn new_plan(edit state: State, by: Stamp, title: Title) -> Text {
  id = state.add_plan(Plan(title, by.person))
  state.add_to_log(by, id, :created)
  reply([], "OK plan {id}")
}

pub fn add_step(edit state: State, site: Site, person: Person, id: PlanId, step: Step) -> Text {
  insert_step(edit state, site, person, id, state.plan(id).steps.size + 1, step)
}

// An unsafe step is added too, since its author may mend it with an earlier one.
pub fn insert_step(
  edit state: State,
  site: Site,
  person: Person,
  id: PlanId,
  number: Int,
  step: Step,
) -> Text {
  claim if succeeds and (old state).is_valid() { state.is_valid() }
  claim if succeeds { state.has_no_new_operator(old state) }
  claim every other: PlanId {
    if succeeds and (old state).is_suspended(other) { state.is_suspended(other) }
  }

  claim if succeeds { state.keeps_safe(old state, site) }
  claim if succeeds { not says_go_ahead(result) }

  if not site.breakers.has(step.breaker) { fail Refusal.breaker }
  state.edit_plan(id, plan => plan.insert_step(person, number, step))

  before = state.closed_after_step(id, number - 1)
  reply(replies.preview(site, before, step, number), "OK step {number} added")
}

pub fn drop_step(edit state: State, person: Person, id: PlanId, number: Int) -> Text {
  state.edit_plan(id, plan => plan.drop_step(person, number))
  reply([], "OK step {number} dropped")
}

pub fn approve(
  edit state: State,
  site: Site,
  by: Stamp,
  checked: Checked,
  id: PlanId,
  named: Version,
) -> Text {
  claim if succeeds and (old state).is_valid() { state.is_valid() }
  claim if succeeds { state.has_no_new_operator(old state) }
  claim every other: PlanId {
    if succeeds and other != id and (old state).is_suspended(other) { state.is_suspended(other) }
  }

  claim if succeeds { state.keeps_safe(old state, site) }
  claim if succeeds { not says_go_ahead(result) }

  board = state.board(site)
  state.edit_plan(id, plan => plan.approve(by.person, board, named, checked.get(id)))
  state.add_to_log(by, id, :approved(named))
  if state.underway != id { return reply([], "OK plan {id} approved") }

  state.add_to_log(by, id, :resumed)
  reply([], "OK plan {id} approved and resumed")
}
