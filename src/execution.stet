// The commands of execution mode. Each returns its reply.
import ./events { Stamp }
import ./plans { Plan, PlanId }
import ./reports { reply }
import ./sites { Site }
import ./state { State }

// Says what a plan is waiting for. It never says to go ahead, which only a read-back earns.
pub fn prompt(id: PlanId, plan: Plan) -> Text {
  match plan.mode {
    :executing(run) if run.is_read_back => "waiting for DONE {id} {plan.recorded + 1}"
    :executing(_) => "read back: {plan.instruction()}"
    :planning | :approved(_) => "plan {id} hasn't been started"
    :completed => "plan {id} is completed"
    :aborted => "plan {id} is aborted"
  }
}

pub fn start(edit state: State, by: Stamp, id: PlanId) -> Text {
  revision = state.revision
  state.edit_plan(id, plan => plan.start(by.person, revision))
  state.add_to_log(by, id, :started)
  reply([], "OK {prompt(id, state.plan(id))}")
}

// Wrong words aren't a Refusal, since they're logged, and that has to be saved.
pub fn read_back(edit state: State, site: Site, by: Stamp, id: PlanId, words: Str) -> Text {
  board = state.board(site)
  may_go_ahead = state.edit_plan(id, plan => plan.read_back(by.person, board, words))
  plan = state.plan(id)
  number = plan.recorded + 1
  if not may_go_ahead {
    state.add_to_log(by, id, :misread(number))
    return reply([], "ERR mismatch don't operate, and {prompt(id, plan)}")
  }

  step = plan.steps[plan.recorded]
  state.add_to_log(by, id, :read_back(number, step))
  reply([], "OK go ahead: {step.text()}, and then send DONE {id} {number}")
}

// An operator who missed the reply can safely send this again.
pub fn done(edit state: State, by: Stamp, id: PlanId, number: Int) -> Text {
  if 1 <= number <= state.plan(id).recorded {
    return reply(["step {number} was already recorded"], "OK {prompt(id, state.plan(id))}")
  }

  revision = state.revision
  step = state.edit_plan(id, plan => plan.record_step(by.person, revision, number))
  state.move_breaker(step.breaker, step.position)
  state.add_to_log(by, id, :recorded(number, step))
  plan = state.plan(id)
  if plan.has_ended() { state.add_to_log(by, id, :completed) }
  reply(["step {number} recorded"], "OK {prompt(id, plan)}")
}

pub fn abort(edit state: State, by: Stamp, id: PlanId) -> Text {
  state.edit_plan(id, plan => plan.abort())
  state.add_to_log(by, id, :aborted)
  reply([], "OK {prompt(id, state.plan(id))}")
}
