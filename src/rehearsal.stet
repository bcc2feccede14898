// Tries a sequence of steps on the model.
import ./safety
import ./sites { Name, Position, Site, Transfer }
import ./transfers { Verdict }

pub data Step { breaker: Name, position: Position }

pub fn Step.text(self) -> Text {
  match @position {
    :open => "OPEN {@breaker}"
    :closed => "CLOSE {@breaker}"
  }
}

pub fn Step.numbered(self, number: Int) -> Text { "STEP {number} {@text()}" }

// Why a step makes no sense. Its author has the wrong picture of the site, so it isn't approved.
pub type Mistake = no_such_breaker | already_there | outside_transfer | ends_in_transfer

pub data Outcome { verdict: Verdict, mistake: Mistake? }

pub fn Outcome.passes(self) -> Bool { @verdict.hazards.is_empty() and @mistake is none }

// The breakers that are closed after some steps.
pub spec fn closed_after(closed: Set<Name>, steps: [Step]) -> Set<Name> {
  last = steps.last() else return closed
  moved(closed_after(closed, steps[..steps.size - 1]), last)
}

pub fn moved(take closed: Set<Name>, step: Step) -> Set<Name> {
  claim every name: Name {
    result.has(name)
      == if name == step.breaker { step.position is :closed } else { (old closed).has(name) }
  }

  var after = closed
  match step.position {
    :open => _ = after.swap_remove(step.breaker)
    :closed => _ = after.add(step.breaker)
  }

  after
}

// Moves a breaker in `closed`, and traces what that leads to. `is_last` says that the plan ends
// here.
pub fn try_step(site: Site, edit closed: Set<Name>, step: Step, is_last: Bool) -> Outcome {
  claim identical(closed, moved(old closed, step))
  claim result.verdict.hazards.is_empty() == transfers.is_safe(site, closed)
  claim (result.mistake is none) == makes_sense(site, old closed, closed, step, is_last)

  was_there = closed.has(step.breaker) == (step.position is :closed)
  transfer_before = transfers.find(site, closed)
  closed = moved(closed, step)
  verdict = transfers.judge(site, closed)
  mistake: Mistake? = if not site.breakers.has(step.breaker) {
    :no_such_breaker
  } else if was_there {
    :already_there
  } else if step.is_outside(transfer_before) or step.is_outside(verdict.transfer) {
    :outside_transfer
  } else if is_last and verdict.transfer is not none {
    :ends_in_transfer
  } else {
    none
  }

  Outcome { verdict, mistake }
}

fn Step.is_outside(self, transfer: Transfer?) -> Bool {
  transfer is some(breakers) and not breakers.has(@breaker)
}

spec fn makes_sense(
  site: Site,
  before: Set<Name>,
  after: Set<Name>,
  step: Step,
  is_last: Bool,
) -> Bool {
  site.breakers.has(step.breaker)
    and before.has(step.breaker) == (step.position is :open)
    and (if transfers.find(site, before) is some(transfer) { transfer.has(step.breaker) })
    and (if transfers.find(site, after) is some(transfer) {
      transfer.has(step.breaker) and not is_last
    })
}

// `steps` run to the end of their plan.
pub spec fn is_sound_step(site: Site, start: Set<Name>, steps: [Step], index: Int) -> Bool {
  step = steps.get(index) else return false
  (before, after) = (closed_after(start, steps[..index]), closed_after(start, steps[..index + 1]))
  makes_sense(site, before, after, step, index == steps.size - 1) and transfers.is_safe(site, after)
}

// Returns whether the first of a plan's remaining steps passes.
pub fn next_step_passes(site: Site, start: Set<Name>, steps: [Step]) -> Bool {
  claim result == is_sound_step(site, start, steps, 0)

  var closed = copy start
  try_step(site, edit closed, steps[0], is_last: steps.size == 1).passes()
}

// Returns the index of the first step that doesn't pass.
pub fn first_failure(site: Site, start: Set<Name>, steps: [Step]) -> Size? {
  claim every i in 0..(result else steps.size) { is_sound_step(site, start, steps, i) }
  claim if result is some(i) { i < steps.size and not is_sound_step(site, start, steps, i) }
  claim if result is none { safety.stays_safe(site, SpecSet.of(start.keys()), steps) }

  var closed = copy start
  spec var so_far = SpecSet.of(start.keys())
  for index, step in steps {
    invariant identical(closed, closed_after(start, steps[..index]))
    invariant safety.lists(closed, so_far)
    invariant if 0 < index == steps.size { transfers.find(site, closed) is none }
    invariant if safety.stays_safe(site, so_far, steps[index..])
        and safety.is_ended_by(transfers.find(site, closed), steps[index..]) {
      safety.stays_safe(site, SpecSet.of(start.keys()), steps)
    }

    outcome = try_step(site, edit closed, step, is_last: index == steps.size - 1)
    if not outcome.passes() { return index }
    spec so_far = safety.after_step(so_far, step)
    proof safety.one_verdict_is_enough(site, closed, so_far, steps[index + 1..])
  }

  none
}
