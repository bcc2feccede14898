// Tries a sequence of steps on the model.
import ./hazards { Hazard }
import ./safety
import ./sites { Name, Position, Site }
import ./supply { Flow }

pub data Step { breaker: Name, position: Position }

pub fn Step.text(self) -> Text {
  match @position {
    :open => "OPEN {@breaker}"
    :closed => "CLOSE {@breaker}"
  }
}

pub fn Step.numbered(self, number: Int) -> Text { "STEP {number} {@text()}" }

// Why a step makes no sense. Its author has the wrong picture of the site, so it isn't approved.
pub type Mistake = no_such_breaker | already_there

pub data Outcome { flow: Flow, hazards: List<Hazard>, mistake: Mistake? }

pub fn Outcome.passes(self) -> Bool { @hazards.is_empty() and @mistake is none }

// The breakers that are closed after some steps.
pub spec fn closed_after(closed: Set<Name>, steps: [Step]) -> Set<Name> {
  last = steps.last() else return closed
  moved(closed_after(closed, steps[..steps.size - 1]), last)
}

pub fn moved(take closed: Set<Name>, step: Step) -> Set<Name> {
  claim every name: Name {
    result.has(name)
      == if name == step.breaker { step.position is :closed } else { (old closed).has(name) }
  }

  var after = closed
  match step.position {
    :open => _ = after.swap_remove(step.breaker)
    :closed => _ = after.add(step.breaker)
  }

  after
}

// Moves a breaker in `closed`, and traces what that leads to.
pub fn try_step(site: Site, edit closed: Set<Name>, step: Step) -> Outcome {
  claim identical(closed, moved(old closed, step))
  claim result.hazards.is_empty() == hazards.is_safe(site, closed, supply.trace(site, closed))
  claim (result.mistake is none) == makes_sense(site, old closed, step)

  mistake: Mistake? = if not site.breakers.has(step.breaker) {
    :no_such_breaker
  } else if closed.has(step.breaker) == (step.position is :closed) {
    :already_there
  } else {
    none
  }

  closed = moved(closed, step)
  flow = supply.trace(site, closed)
  Outcome { hazards: hazards.find(site, closed, flow), flow, mistake }
}

spec fn makes_sense(site: Site, closed: Set<Name>, step: Step) -> Bool {
  site.breakers.has(step.breaker) and closed.has(step.breaker) == (step.position is :open)
}

pub spec fn is_sound_step(site: Site, start: Set<Name>, steps: [Step], index: Int) -> Bool {
  step = steps.get(index) else return false
  after = closed_after(start, steps[..index + 1])
  makes_sense(site, closed_after(start, steps[..index]), step)
    and hazards.is_safe(site, after, supply.trace(site, after))
}

// Returns the index of the first step that doesn't pass.
pub fn first_failure(site: Site, start: Set<Name>, steps: [Step]) -> Size? {
  claim every i in 0..(result else steps.size) { is_sound_step(site, start, steps, i) }
  claim if result is some(i) { i < steps.size and not is_sound_step(site, start, steps, i) }
  claim if result is none { safety.stays_safe(site, SpecSet.of(start.keys()), steps) }

  var closed = copy start
  spec var so_far = SpecSet.of(start.keys())
  for index, step in steps {
    invariant identical(closed, closed_after(start, steps[..index]))
    invariant safety.lists(closed, so_far)
    invariant if safety.stays_safe(site, so_far, steps[index..]) {
      safety.stays_safe(site, SpecSet.of(start.keys()), steps)
    }

    if not try_step(site, edit closed, step).passes() { return index }
    spec so_far = safety.after_step(so_far, step)
    proof safety.one_trace_is_enough(site, closed, so_far)
  }

  none
}
