// Terms and lemmas that carry a rehearsal's verdict over to the positions on record. The two list
// their closed breakers in different orders, so these go only by which breakers are closed.
import ./hazards
import ./rehearsal { Step }
import ./sites { Name, Site }
import ./state { State }
import ./supply

pub spec fn lists(listed: Set<Name>, closed: SpecSet<Name>) -> Bool {
  every name: Name { listed.has(name) == closed.has(name) }
}

// With just these breakers closed, the site has no hazards.
pub spec fn is_safe_with(site: Site, closed: SpecSet<Name>) -> Bool {
  every listed: Set<Name> {
    if lists(listed, closed) and supply.trace(site, listed) returns flow {
      hazards.is_safe(site, listed, flow)
    }
  }
}

pub spec fn after_step(closed: SpecSet<Name>, step: Step) -> SpecSet<Name> {
  if step.position is :closed {
    closed.with_key(step.breaker)
  } else {
    closed.without(step.breaker)
  }
}

// Each step in turn leaves the site with no hazards.
pub spec fn stays_safe(site: Site, closed: SpecSet<Name>, steps: [Step]) -> Bool {
  decreases steps.size

  step = steps.first() else return true
  after = after_step(closed, step)
  is_safe_with(site, after) and stays_safe(site, after, steps[1..])
}

// Where the record is safe in that sense, STATUS and TRACE find no hazard.
pub proof fn safe_record_shows_no_hazard(state: State, site: Site) {
  require is_safe_with(site, state.closed())
  claim if state.closed_breakers() returns closed and supply.trace(site, closed) returns flow {
    hazards.find(site, closed, flow).is_empty()
  }
}

pub proof fn one_trace_is_enough(site: Site, listed: Set<Name>, closed: SpecSet<Name>) {
  require lists(listed, closed)
  require supply.trace(site, listed) returns _
  require hazards.is_safe(site, listed, supply.trace(site, listed))
  claim is_safe_with(site, closed)

  prove every other: Set<Name> {
    if lists(other, closed) and supply.trace(site, other) returns traced {
      hazards.is_safe(site, other, traced)
    }
  } by {
    supply.order_is_ignored(site, listed, other)
  }
}

pub proof fn same_breakers_stay_safe(
  site: Site,
  a: SpecSet<Name>,
  b: SpecSet<Name>,
  steps: [Step],
) {
  require every name: Name { a.has(name) == b.has(name) }

  about stays_safe(site, a, steps), stays_safe(site, b, steps)

  decreases steps.size

  claim stays_safe(site, a, steps) == stays_safe(site, b, steps)

  if steps.first() is some(step) {
    same_breakers_stay_safe(site, after_step(a, step), after_step(b, step), steps[1..])
  }
}
