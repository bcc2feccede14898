// The commands of execution mode. Each returns its reply. Their claims are only there for the
// prover, as steps toward those in command_claims.stet.
import ./events { Stamp }
import ./plans { Person, Plan, PlanId }
import ./queries
import ./refusal { Refusal, Unconfirmed }
import ./rehearsal { Step }
import ./replies { reply, says_go_ahead }
import ./reports { Hold, Report }
import ./safety
import ./sites { Name, Site }
import ./state { State }

// Says what a plan is waiting for. It never says to go ahead, which only a read-back earns.
pub fn prompt(id: PlanId, plan: Plan) -> Text {
  match plan.mode {
    :executing(run) if run.is_read_back => "waiting for DONE {id} {plan.recorded + 1}"
    :executing(_) => "read back: {plan.instruction()}"
    :suspended(_) => "plan {id} is suspended, until its remaining steps are approved again"
    :planning | :approved(_) => "plan {id} hasn't been started"
    :completed => "plan {id} is completed"
    :aborted => "plan {id} is aborted"
  }
}

pub fn start(edit state: State, by: Stamp, id: PlanId) -> Text {
  claim if succeeds and (old state).is_valid() { state.is_valid() }
  claim every site: Site {
    if succeeds { state.keeps_safe(old state, site) }
  }

  claim if succeeds { not says_go_ahead(result) }

  revision = state.revision
  state.edit_plan(id, plan => plan.start(by.person, revision))
  state.add_to_log(by, id, :started)
  reply([], "OK {prompt(id, state.plan(id))}")
}

pub fn take_over(edit state: State, site: Site, by: Stamp, id: PlanId) -> Text {
  claim if succeeds and (old state).is_valid() { state.is_valid() }
  claim if succeeds { state.keeps_safe(old state, site) }
  claim if succeeds { not says_go_ahead(result) }

  previous = state.edit_plan(id, plan => plan.take_over(by.person))
  if previous != by.person { state.add_to_log(by, id, :took_over(previous)) }
  queries.status(state, site)
}

// Wrong words aren't a Refusal, since they're logged, and that has to be saved.
pub fn read_back(edit state: State, site: Site, by: Stamp, id: PlanId, words: Str) -> Text {
  claim if succeeds and (old state).is_valid() { state.is_valid() }
  claim if succeeds { state.has_no_new_operator(old state) }
  claim if succeeds { state.keeps_safe(old state, site) }

  board = state.board(site)
  may_go_ahead = state.edit_plan(id, plan => plan.read_back(by.person, board, words))

  // Every other refusal comes first. Failing discards the edit.
  if state.unconfirmed_in(site).first() is some(breaker) { fail Unconfirmed { breaker } }

  plan = state.plan(id)
  number = plan.recorded + 1
  if not may_go_ahead {
    state.add_to_log(by, id, :misread(number))
    return reply([], "ERR mismatch don't operate, and {prompt(id, plan)}")
  }

  step = plan.steps[plan.recorded]
  state.add_to_log(by, id, :read_back(number, step))
  "OK go ahead: {step.text()}, and then send DONE {id} {number}\n"
}

// An operator who missed the reply can safely send this again.
pub fn done(edit state: State, by: Stamp, id: PlanId, number: Int) -> Text {
  claim if succeeds and (old state).is_valid() { state.is_valid() }
  claim if succeeds { state.has_no_new_operator(old state) }
  claim if succeeds { state.records_only_go_aheads(old state) }
  claim every site: Site {
    if succeeds { state.keeps_safe(old state, site) }
  }

  claim if succeeds { not says_go_ahead(result) }

  plan = state.plan(id)
  if 1 <= number <= plan.recorded {
    // The reply prompts with the next step, which is nobody's but the operator's.
    if plan.has_other_operator(by.person) { fail Refusal.operator }
    return reply(["step {number} was already recorded"], "OK {prompt(id, plan)}")
  }

  record(edit state, by, id, by.person, number)
}

fn record(edit state: State, by: Stamp, id: PlanId, operator: Person, number: Int) -> Text {
  claim every site: Site {
    if succeeds { state.keeps_safe(old state, site) }
  }

  revision = state.revision
  step = state.edit_plan(id, plan => plan.record_step(operator, revision, number))
  state.move_breaker(step.breaker, step.position)

  // The record is now where the rehearsal had the site after this step.
  spec rehearsed = safety.after_step((old state).closed(), step)
  spec rest = state.steps_to_come(id)
  prove every name: Name { state.closed().has(name) == rehearsed.has(name) }
  prove (old state).steps_to_come(id) == [step] + rest
  prove every site: Site {
    if (old state).approvals_are_safe(site) {
      safety.is_safe_before(site, state.closed(), rest)
        and safety.stays_safe(site, state.closed(), rest)
    }
  } by {
    prove safety.stays_safe(site, (old state).closed(), (old state).steps_to_come(id))
    prove safety.is_safe_before(site, rehearsed, rest) and safety.stays_safe(site, rehearsed, rest)
    safety.same_breakers_are_safe(site, state.closed(), rehearsed, rest)
  }

  state.add_to_log(by, id, :recorded(number, step))
  plan = state.plan(id)
  if plan.has_ended() { state.add_to_log(by, id, :completed) }
  reply(["step {number} recorded"], "OK {prompt(id, plan)}")
}

pub fn abort(edit state: State, site: Site, by: Stamp, id: PlanId) -> Text {
  claim if succeeds and (old state).is_valid() { state.is_valid() }
  claim if succeeds { state.has_no_new_operator(old state) }
  claim every any_site: Site {
    if succeeds { state.keeps_safe(old state, any_site) }
  }

  claim if succeeds { not says_go_ahead(result) }

  was_underway = state.underway == id
  state.doubt_step_in_hand(id)
  state.edit_plan(id, plan => plan.abort())
  state.add_to_log(by, id, :aborted(was_underway))
  reply(replies.transfer_lines(state.transfer(site)), "OK {prompt(id, state.plan(id))}")
}

// ## Unexpected changes

// A report says what has already happened, so it's recorded however unsafe that is.
pub fn report(edit state: State, site: Site, by: Stamp, report: Report, hold: Hold?) -> Text {
  claim if succeeds and (old state).is_valid() { state.is_valid() }
  claim if succeeds { state.has_no_new_operator(old state) }
  claim if succeeds { state.records_only_go_aheads(old state) }
  claim if succeeds { state.keeps_safe(old state, site) }
  claim if succeeds { not says_go_ahead(result) }

  Report { breaker, position } = report
  if not site.breakers.has(breaker) { fail Refusal.breaker }
  match report.meaning(state, hold) {
    :no_change => {
      if state.confirm(breaker) { state.add_to_log(by, none, :confirmed(breaker, position)) }
      reply([], "OK {breaker} was already {position.name}")
    }
    :expected_step(id, operator, number) => {
      _ = state.confirm(breaker)
      record(edit state, by, id, operator, number)
    }
    :unexpected_change | :hidden_change => {
      text = record_change(edit state, site, by, report)
      _ = state.confirm(breaker)  // This comes last, since the suspension may have put it in doubt.
      text
    }
    // The suspension leaves the breaker unconfirmed, since it may yet be thrown.
    :possible_trip => record_change(edit state, site, by, report)
  }
}

// Records an unexpected change, which suspends the plan that's being executed.
fn record_change(edit state: State, site: Site, by: Stamp, report: Report) -> Text {
  Report { breaker, position } = report
  was_on_record = state.is_at(breaker, position)
  state.move_breaker(breaker, position)
  state.add_to_log(by, none, :reported(breaker, position))
  suspend(edit state, by)

  var details = replies.summary(site, state.closed_breakers())
  if state.underway is some(id) { details.push(prompt(id, state.plan(id))) }
  if was_on_record {
    reply(details, "OK {breaker} was already {position.name}")
  } else {
    reply(details, "OK {breaker} is now {position.name}")
  }
}

// Takes up the site file, as the server starts. That's an unexpected change even if the file is the
// same, since a trip may have gone unrecorded.
pub fn load_site(edit state: State, site: Site, now: Moment) {
  // A breaker that's already known stays where it is, and a new one starts where the file says.
  claim every name: Name {
    state.position(name) == ((old state).position(name) else site.breakers.get(name))
  }

  // No approval carries over, since it might no longer be safe. Nor does any version.
  claim state.revision == (old state).revision + 1
  claim every id: PlanId {
    if (old state).is_valid() { not state.has_current_approval(id) }
  }

  claim if (old state).is_valid() { state.approvals_are_safe(site) }

  // The plan that was underway is suspended.
  claim every id: PlanId {
    if (old state).is_valid() and ((old state).is_executing(id) or (old state).is_suspended(id)) {
      state.is_suspended(id)
    }
  }

  // It keeps its operator.
  claim every id: PlanId { state.operator(id) == (old state).operator(id) }

  // Its step in hand leaves a breaker unconfirmed, and no breaker is confirmed by a restart.
  claim every id: PlanId {
    if (old state).is_valid() and (old state).step_in_hand(id) is some(step) {
      state.is_unconfirmed(step.breaker)
    }
  }

  claim every name: Name {
    if (old state).is_unconfirmed(name) { state.is_unconfirmed(name) }
  }

  // Nor is one that an older build left unconfirmed. It's then kept like any other.
  claim every name: Name {
    (if (old state).is_unconfirmed_in_older_data(name) { state.is_unconfirmed(name) })
      and not state.is_unconfirmed_in_older_data(name)
  }

  // **No guessed position.** Only new data takes the file's word for where a breaker is.
  claim every name: Name {
    if (old state).revision > 0 and (old state).position(name) != state.position(name) {
      state.is_unconfirmed(name)
    }
  }

  by = Stamp { person: "(server)", at: now }
  state.load_site(site)
  state.add_to_log(by, none, :site_loaded(site.digest))
  state.take_up_older_doubts()
  suspend(edit state, by)
}

fn suspend(edit state: State, by: Stamp) {
  id = state.underway else return
  state.doubt_step_in_hand(id)
  was_executing = state.edit_plan(id, plan => plan.suspend()) catch _ {
    panic("the plan that's underway exists, and no other is")
  }

  if was_executing { state.add_to_log(by, id, :suspended) }
}
