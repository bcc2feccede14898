// Terms and lemmas that carry a rehearsal's verdict over to the positions on record. The two list
// their closed breakers in different orders, so these go only by which breakers are closed.
import ./hazards
import ./rehearsal { Step }
import ./sites { Name, Site, Transfer }
import ./state { State }
import ./supply
import ./transfers

pub spec fn lists(listed: Set<Name>, closed: SpecSet<Name>) -> Bool {
  every name: Name { listed.has(name) == closed.has(name) }
}

// With just these breakers closed, the site has no hazards, and no supplies are joined.
pub spec fn is_safe_with(site: Site, closed: SpecSet<Name>) -> Bool {
  every listed: Set<Name> {
    if lists(listed, closed) and supply.trace(site, listed) returns flow {
      hazards.is_safe(site, listed, flow)
    }
  }
}

// **Transfers.** Supplies are joined only in a listed transfer, which is safe whichever of its
// breakers carries nothing, and which the next step ends.
pub spec fn is_safe_before(site: Site, closed: SpecSet<Name>, to_come: [Step]) -> Bool {
  is_safe_with(site, closed) or any transfer in site.transfers {
    is_safe_in(site, closed, transfer) and is_ended_by(transfer, to_come)
  }
}

spec fn is_safe_in(site: Site, closed: SpecSet<Name>, transfer: Transfer) -> Bool {
  (every breaker in transfer {
    closed.has(breaker) and is_safe_with(site, closed.without(breaker))
  })
    and (every listed: Set<Name> {
      if lists(listed, closed) and transfers.find(site, listed) returns found { found == transfer }
    })
}

pub spec fn is_ended_by(transfer: Transfer?, to_come: [Step]) -> Bool {
  breakers = transfer else return true
  to_come.first() is some(step) and step.position is :open and breakers.has(step.breaker)
}

pub spec fn after_step(closed: SpecSet<Name>, step: Step) -> SpecSet<Name> {
  if step.position is :closed {
    closed.with_key(step.breaker)
  } else {
    closed.without(step.breaker)
  }
}

// Each step in turn leaves the site with no hazards.
pub spec fn stays_safe(site: Site, closed: SpecSet<Name>, steps: [Step]) -> Bool {
  decreases steps.size

  step = steps.first() else return true
  after = after_step(closed, step)
  is_safe_before(site, after, steps[1..]) and stays_safe(site, after, steps[1..])
}

// Where the record is safe in that sense, STATUS and TRACE find no hazard.
pub proof fn safe_record_shows_no_hazard(state: State, site: Site, to_come: [Step]) {
  require is_safe_before(site, state.closed(), to_come)
  claim if state.closed_breakers() returns closed and transfers.judge(site, closed) returns shown {
    shown.hazards.is_empty()
  }

  if state.closed_breakers() returns closed and transfers.judge(site, closed) returns shown {
    prove lists(closed, state.closed())
    if shown.transfer is some(transfer) {
      prove not is_safe_with(site, state.closed())
      prove is_safe_in(site, state.closed(), transfer)
      prove every breaker in transfer {
        if transfers.without(closed, breaker) returns rest {
          lists(rest, state.closed().without(breaker))
        }
      }
    } else {
      prove is_safe_with(site, state.closed())
    }
  }
}

pub proof fn one_verdict_is_enough(
  site: Site,
  listed: Set<Name>,
  closed: SpecSet<Name>,
  to_come: [Step],
) {
  require lists(listed, closed)
  require transfers.find(site, listed) returns _
  require transfers.is_safe(site, listed)
  claim if is_ended_by(transfers.find(site, listed), to_come) {
    is_safe_before(site, closed, to_come)
  }

  if transfers.find(site, listed) is some(transfer) {
    prove every breaker in transfer { is_safe_with(site, closed.without(breaker)) } by {
      one_trace_is_enough(site, transfers.without(listed, breaker), closed.without(breaker))
    }

    prove every other: Set<Name> {
      if lists(other, closed) and transfers.find(site, other) returns found { found == transfer }
    } by {
      transfers.order_is_ignored(site, listed, other)
    }
  }
}

proof fn one_trace_is_enough(site: Site, listed: Set<Name>, closed: SpecSet<Name>) {
  require lists(listed, closed)
  require supply.trace(site, listed) returns _
  require hazards.is_safe(site, listed, supply.trace(site, listed))
  claim is_safe_with(site, closed)

  prove every other: Set<Name> {
    if lists(other, closed) and supply.trace(site, other) returns traced {
      hazards.is_safe(site, other, traced)
    }
  } by {
    supply.order_is_ignored(site, listed, other)
  }
}

pub proof fn same_breakers_are_safe(
  site: Site,
  a: SpecSet<Name>,
  b: SpecSet<Name>,
  to_come: [Step],
) {
  require every name: Name { a.has(name) == b.has(name) }
  claim is_safe_before(site, a, to_come) == is_safe_before(site, b, to_come)
}

pub proof fn same_breakers_stay_safe(
  site: Site,
  a: SpecSet<Name>,
  b: SpecSet<Name>,
  steps: [Step],
) {
  require every name: Name { a.has(name) == b.has(name) }

  about stays_safe(site, a, steps), stays_safe(site, b, steps)

  decreases steps.size

  claim stays_safe(site, a, steps) == stays_safe(site, b, steps)

  if steps.first() is some(step) {
    same_breakers_are_safe(site, after_step(a, step), after_step(b, step), steps[1..])
    same_breakers_stay_safe(site, after_step(a, step), after_step(b, step), steps[1..])
  }
}
