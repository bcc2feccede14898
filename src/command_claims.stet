// What's proved of `commands.run`, under the numbers of the rules in NOTES.md.
//
// This shape is only for the prover. Nothing calls these functions: each passes any arguments on to
// `run`, so its claims hold of every such call. If `run` carried them itself, they'd make the
// proofs in `State.rules` too large. They're a part of commands.stet so that they're proved along
// with it.
//
// Other claims are with their code: rule 2's in supply.stet, those on a restart (rules 5 and 8) in
// `execution.load_site`, and that the record is never rewritten (rule 6) in `State.rules`.
part of commands

import ./plans { Approval, Person, PlanId, Version }
import ./rehearsal { Step }
import ./replies { says_go_ahead }
import ./reports { Report }
import ./sites { Name, Position }

// ## Safe steps (rules 1 and 9)

// **No harm on record.** Every current approval stays safe for the positions on record, and a
// step that's recorded leaves those with no hazards.
pub fn no_harm_on_record(
  edit state: State,
  site: Site,
  by: Stamp,
  context: Context,
  command: Command,
) {
  claim if succeeds { state.keeps_safe(old state, site) }

  _ = run(edit state, site, by, context, command)
}

// ## Planning and approval (rules 3 and 7)

// **One author.** A plan belongs to the person who began it. Only they change its steps, which
// voids its approval and every earlier CHECK. So nobody approves steps that they wrote.
pub fn only_authors_edit(
  edit state: State,
  site: Site,
  by: Stamp,
  context: Context,
  command: Command,
) {
  claim every id: PlanId {
    if succeeds and state.plans.row(id) is some(plan) {
      if (old state).plans.row(id) is some(was) {
        plan.author == was.author
          and (plan.steps == was.steps or plans.is_fair_edit(was, plan, by.person))
      } else {
        plan.author == by.person
      }
    }
  } by {
    cases command
  }

  _ = run(edit state, site, by, context, command)
}

// **Seen first.** A plan is approved or resumed only if this connection has checked that very
// plan, since its last edit and the site's last change.
pub fn approvers_have_seen_the_plan(
  edit state: State,
  site: Site,
  by: Stamp,
  context: Context,
  command: Command,
) {
  claim if succeeds and command is :approve(id, _) {
    (old state).plans.get(id) is some(plan)
      and context.checked.get(id) == Version { edits: plan.edits, revision: (old state).revision }
  }

  _ = run(edit state, site, by, context, command)
}

// **Approvable.** APPROVE is accepted just when a second person names the version that they've
// checked, and the plan is safe and waiting. It adds no refusal of its own, even if another plan
// is underway.
pub fn a_second_person_can_approve(
  edit state: State,
  site: Site,
  by: Stamp,
  context: Context,
  command: Command,
) {
  claim if (old state).is_valid() and command is :approve(id, named) {
    succeeds
      == ((old state).plans.row(id) is some(plan)
        and plan.is_approvable(by.person, (old state).board(site), named, context.checked.get(id)))
  }

  // The plan is then approved, or resumed if it was suspended.
  claim if succeeds and command is :approve(id, _) {
    given = Approval { by: by.person, revision: state.revision }
    match state.plans.row(id)?.mode {
      some(:approved(approval)) => approval == given and not (old state).is_suspended(id)
      some(:executing(run)) => run.approval == given and (old state).is_suspended(id)
      else => false
    }
  }

  _ = run(edit state, site, by, context, command)
}

// No other command gives a plan an approval, and only its own steps bring one up to date.
pub fn only_approve_approves(
  edit state: State,
  site: Site,
  by: Stamp,
  context: Context,
  command: Command,
) {
  claim every id: PlanId {
    if succeeds and state.plans.row(id) is some(plan) and plan.approval() is some(approval) {
      (command is :approve(named, _) and named == id)
        or ((old state).plans.row(id) is some(was)
          and (was.approval() == approval or plan.recorded > was.recorded))
    }
  } by {
    cases command
  }

  _ = run(edit state, site, by, context, command)
}

// ## Starting, aborting and taking over (rule 10)

// START is accepted just when the plan's approval is current, and no plan is underway.
pub fn anyone_can_start(edit state: State, site: Site, by: Stamp, context: Context, id: PlanId) {
  claim if (old state).is_valid() {
    succeeds == ((old state).has_current_approval(id) and (old state).underway is none)
  }

  claim if succeeds {
    state.plans.row(id)?.mode is some(:executing(started)) and started.operator == by.person
  }

  _ = run(edit state, site, by, context, :start(id))
}

// ABORT is accepted for any plan that hasn't ended.
pub fn anyone_can_abort(edit state: State, site: Site, by: Stamp, context: Context, id: PlanId) {
  claim if (old state).plans.row(id) is some(plan) and plan.mode is not :completed | :aborted {
    succeeds and state.plans.row(id)?.mode is some(:aborted)
  }

  _ = run(edit state, site, by, context, :abort(id))
}

// TAKEOVER is accepted just when the plan is underway, and its sender is then the operator.
pub fn anyone_can_take_over(
  edit state: State,
  site: Site,
  by: Stamp,
  context: Context,
  id: PlanId,
) {
  claim if (old state).is_valid() {
    succeeds == ((old state).is_executing(id) or (old state).is_suspended(id))
  }

  claim if succeeds { state.operator(id) == by.person }

  // It moves no breaker, and leaves none newly in doubt.
  claim if succeeds {
    state.has_moved_nothing(old state) and state.revision == (old state).revision
  }

  claim every name: Name {
    if succeeds {
      state.is_unconfirmed(name) == (old state).is_unconfirmed(name)
    }
  }

  // Every plan keeps its recorded steps, its version and its approval.
  claim every other: PlanId {
    if succeeds and (old state).plans.row(other) is some(was) {
      state.plans.row(other) is some(plan)
        and plan.recorded == was.recorded
        and plan.edits == was.edits
        and plan.approval() == was.approval()
    }
  }

  // From the operator, it leaves the plan just as it was.
  claim if succeeds and (old state).operator(id) == by.person {
    state.plans.row(id) == (old state).plans.row(id)
  }

  _ = run(edit state, site, by, context, :take_over(id))
}

// **One operator.** Someone becomes a plan's operator only by their own START or TAKEOVER of it,
// and never inherits a go-ahead.
pub fn operators_begin_afresh(
  edit state: State,
  site: Site,
  by: Stamp,
  context: Context,
  command: Command,
) {
  claim every id: PlanId {
    if succeeds and state.operator(id) is some(person) and (old state).operator(id) != person {
      person == by.person
        and (command == :start(id) or command == :take_over(id))
        and state.go_ahead(id) is none
    }
  }

  _ = run(edit state, site, by, context, command)
}

// While a plan is underway, nobody else's DONE is accepted, and so prompts them with a step.
pub fn only_the_operator_sends_done(
  edit state: State,
  site: Site,
  by: Stamp,
  context: Context,
  id: PlanId,
  number: Int,
) {
  claim if (old state).operator(id) is some(operator) and operator != by.person { fails }

  _ = run(edit state, site, by, context, :done(id, number))
}

// ## Reading back and recording a step (rule 4)

// **Exact words.** A plan gets a go-ahead only from its operator's read-back of its next step.
pub fn go_aheads_take_exact_words(
  edit state: State,
  site: Site,
  by: Stamp,
  context: Context,
  command: Command,
) {
  claim every id: PlanId {
    if succeeds
        and state.go_ahead(id) is not none
        and state.go_ahead(id) != (old state).go_ahead(id) {
      is_exact_read_back(old state, by.person, command, id)
    }
  } by {
    cases command
  }

  _ = run(edit state, site, by, context, command)
}

// Only such a read-back is answered "go ahead", and the reply names the step that was read back.
pub fn only_exact_words_hear_go_ahead(
  edit state: State,
  site: Site,
  by: Stamp,
  context: Context,
  command: Command,
) -> Text {
  claim if succeeds and says_go_ahead(result) {
    command is :read_back(id, _)
      and is_exact_read_back(old state, by.person, command, id)
      and state.go_ahead(id) is some(step)
      and is_go_ahead_for(result, id, state.recorded(id) + 1, step)
  }

  // Any other words get an error, and withdraw an earlier go-ahead.
  claim if succeeds and command is :read_back(id, _) {
    if is_exact_read_back(old state, by.person, command, id) {
      says_go_ahead(result)
    } else {
      result.starts_with("ERR mismatch") and state.go_ahead(id) is none
    }
  }

  run(edit state, site, by, context, command)
}

spec fn is_exact_read_back(state: State, person: Person, command: Command, id: PlanId) -> Bool {
  command is :read_back(named, words)
    and named == id
    and state.plans.row(id) is some(plan)
    and plan.mode is :executing(run)
    and run.operator == person
    and plan.names_next_step(words)
}

spec fn is_go_ahead_for(text: [u8], id: PlanId, number: Int, step: Step) -> Bool {
  match step.position {
    :open => text == "OK go ahead: OPEN {step.breaker}, and then send DONE {id} {number}\n"
    :closed => text == "OK go ahead: CLOSE {step.breaker}, and then send DONE {id} {number}\n"
  }
}

// **One step, one breaker.** Whatever the command, a step is recorded only if it's the next and
// has the go-ahead. The record then has that step's breaker moved, and no other.
pub fn steps_are_recorded_in_turn(
  edit state: State,
  site: Site,
  by: Stamp,
  context: Context,
  command: Command,
) {
  claim if succeeds { state.records_only_go_aheads(old state) }

  // Otherwise only a REPORT moves a breaker.
  claim if succeeds and command is not :report(_) {
    state.has_moved_nothing(old state)
      or (command is :done(id, number)
        and state.recorded(id) == number
        and (old state).recorded(id) == number - 1)
  }

  // The operator's DONE is accepted for the step that has the go-ahead.
  claim if (old state).is_valid()
      and command is :done(id, number)
      and (old state).plans.row(id)?.mode is some(:executing(run))
      and run.is_read_back
      and run.operator == by.person
      and number == (old state).recorded(id) + 1 {
    succeeds and state.recorded(id) == number
  }

  _ = run(edit state, site, by, context, command)
}

// ## Unexpected changes (rules 5 and 11)

// **Every trip is recorded.** A REPORT of a real breaker is accepted, whatever is underway.
pub fn every_trip_is_recorded(
  edit state: State,
  site: Site,
  by: Stamp,
  context: Context,
  command: Command,
) {
  claim if (old state).is_valid() and command is :report(report) {
    succeeds == site.breakers.has(report.breaker)
      and (if succeeds {
        state.has_moved_only(old state, report.breaker, report.position)
      })
  }

  _ = run(edit state, site, by, context, command)
}

// **Stop on a surprise.** If a breaker moves, and that wasn't a step with the go-ahead, the
// plan that was being executed is suspended.
pub fn a_surprise_stops_the_plan(
  edit state: State,
  site: Site,
  by: Stamp,
  context: Context,
  command: Command,
) {
  claim if succeeds
      and (old state).is_valid()
      and command is :report(Report { breaker, position }) {
    was_hidden = follows_hidden_change(position, context.hold)
    every id: PlanId {
      if (old state).is_executing(id)
          and ((old state).position(breaker) != position or was_hidden) {
        if (old state).go_ahead(id) == Step { breaker, position } and not was_hidden {
          state.recorded(id) == (old state).recorded(id) + 1
        } else {
          state.is_suspended(id)
        }
      }
    }
  }

  // It stays suspended until it's approved again, or aborted.
  claim every id: PlanId {
    if succeeds and (old state).is_suspended(id) and not state.is_suspended(id) {
      (command is :approve(named, _) and named == id)
        or (command == :abort(id) and not state.is_executing(id))
    }
  }

  _ = run(edit state, site, by, context, command)
}

// The breaker's unsaved REPORTs gave another position than this, or had already hidden a change.
spec fn follows_hidden_change(position: Position, hold: Hold?) -> Bool {
  hold is not none and hold != Hold { position, hides_change: false }
}

// **No unnoticed trip.** Once a step has had a go-ahead, a REPORT of its breaker either finds it
// thrown and records the step, or stops the plan and voids every approval.
pub fn step_in_hand_heeds_reports(
  edit state: State,
  site: Site,
  by: Stamp,
  context: Context,
  id: PlanId,
  reported: Step,
) {
  spec is_in_hand =
    (old state).is_valid() and (old state).step_in_hand(id)?.breaker == reported.breaker
  claim if succeeds and is_in_hand {
    if state.recorded(id) == (old state).recorded(id) {
      state.is_suspended(id) and every other: PlanId { not state.has_current_approval(other) }
    } else {
      (old state).go_ahead(id) == reported
    }
  }

  // The position on record may have been seen before the throw, so it settles nothing.
  claim if succeeds and is_in_hand and (old state).position(reported.breaker) == reported.position {
    state.is_unconfirmed(reported.breaker)
  }

  _ = run(edit state, site, by, context, :report(Report {
    breaker: reported.breaker,
    position: reported.position,
  }))
}

// ## Unconfirmed breakers (rule 8)

// **No go-ahead while in doubt.** Once a step has had one, no other step gets one until that step
// is recorded or its breaker is reported, so long as the site has that breaker.
pub fn doubt_holds_up_go_aheads(
  edit state: State,
  site: Site,
  by: Stamp,
  context: Context,
  id: PlanId,
  words: Text,
) {
  // A go-ahead takes a current approval, and puts its step in hand.
  claim if succeeds and state.go_ahead(id) is some(step) {
    (old state).has_current_approval(id) and state.step_in_hand(id) == step
  }

  // No read-back is accepted while another step is in hand, or a breaker is unconfirmed.
  claim every other: PlanId {
    if succeeds and (old state).is_valid() and other != id {
      (old state).step_in_hand(other) is none
    }
  }

  claim every name: Name {
    if (old state).is_unconfirmed(name) and site.breakers.has(name) { fails }
  }

  _ = run(edit state, site, by, context, :read_back(id, words))
}

// Nothing but recording the step or reporting its breaker ends the doubt.
pub fn doubt_lasts_until_reported(
  edit state: State,
  site: Site,
  by: Stamp,
  context: Context,
  command: Command,
) {
  // A step stays in hand until it's recorded, or its breaker is unconfirmed or reported.
  claim every id: PlanId {
    if succeeds and (old state).step_in_hand(id) is some(step) {
      state.step_in_hand(id) == step
        or state.recorded(id) == (old state).recorded(id) + 1
        or state.is_unconfirmed(step.breaker)
        or is_report_of(command, step.breaker)
    }
  }

  // A breaker is confirmed by a REPORT of it, and by nothing else. Any will do, but for one that
  // finds the step in hand not taken.
  claim every name: Name {
    if succeeds and is_report_of(command, name) and state.is_unconfirmed(name) {
      (old state).underway is some(id)
        and (old state).step_in_hand(id)?.breaker == name
        and state.position(name) == (old state).position(name)
    }
  }

  claim every name: Name {
    if succeeds and (old state).is_unconfirmed(name) and not is_report_of(command, name) {
      state.is_unconfirmed(name)
    }
  }

  _ = run(edit state, site, by, context, command)
}

spec fn is_report_of(command: Command, breaker: Name) -> Bool {
  command is :report(report) and report.breaker == breaker
}
