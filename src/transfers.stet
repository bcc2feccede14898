// Supplies that are joined on purpose, so that a load can move from one to the other with no break.
import ./hazards { Hazard }
import ./sites { Cable, Name, Site, Transfer }
import ./supply { Flow }

// What some breaker positions lead to. In a transfer, `flow` has its first breaker open.
pub data Verdict { transfer: Transfer?, flow: Flow, hazards: List<Hazard> }

// Nobody knows how a transfer's load will divide, so it's judged with each breaker open in turn.
pub fn judge(site: Site, closed: Set<Name>) -> Verdict {
  claim result.transfer == find(site, closed)
  claim result.hazards.is_empty() == is_safe(site, closed)

  transfer = find(site, closed) else return judge_as_is(site, closed)
  ways = transfer.map(breaker => judge_as_is(site, without(closed, breaker)).hazards)
  flow = supply.trace(site, without(closed, transfer[0]))
  Verdict { transfer, flow, hazards: merge_hazards(transfer, ways) }
}

// The site has no hazards. In a transfer, it has none whichever of the breakers is opened.
pub spec fn is_safe(site: Site, closed: Set<Name>) -> Bool {
  transfer = find(site, closed) else return is_safe_as_is(site, closed)
  every breaker in transfer {
    without(closed, breaker) returns _ and is_safe_as_is(site, without(closed, breaker))
  }
}

spec fn is_safe_as_is(site: Site, closed: Set<Name>) -> Bool {
  supply.trace(site, closed) returns _ and hazards.is_safe(site, closed, supply.trace(site, closed))
}

fn judge_as_is(site: Site, closed: Set<Name>) -> Verdict {
  claim result.transfer is none and result.hazards.is_empty() == is_safe_as_is(site, closed)

  flow = supply.trace(site, closed)
  Verdict { transfer: none, hazards: hazards.find(site, closed, flow), flow }
}

pub fn without(closed: Set<Name>, breaker: Name) -> Set<Name> {
  claim every name: Name { result.has(name) == (closed.has(name) and name != breaker) }

  var rest = copy closed
  rest.swap_remove(breaker)
  rest
}

// A hazard that every way has comes first, once. Each of the others names its way's open breaker.
fn merge_hazards(transfer: Transfer, ways: [List<Hazard>]) -> List<Hazard> {
  claim result.is_empty() == every way in ways { way.is_empty() }

  var common = Set.of(ways[0])
  for way in ways[1..] {
    invariant every hazard: Hazard {
      if common.has(hazard) { ways[0].has(hazard) }
    }

    common.retain_all(Set.of(way))
  }

  var found = ways[0].filter(hazard => common.has(hazard))
  for index, way in ways {
    invariant if found.is_empty() {
      (every hazard: Hazard { not common.has(hazard) })
        and every done in ways[..index] { done.is_empty() }
    }

    invariant if ways.all(it => it.is_empty()) { found.is_empty() }

    others = way.filter(hazard => not common.has(hazard))
    found += others.map(hazard => Hazard.without(hazard, transfer[index]))
  }

  found
}

// ## Which transfer

// Returns the first listed transfer that the site is in. That takes joined supplies, which opening
// any one of its breakers would part, with every live unit still live. Trying each would take a
// trace, but they're just the breakers of the ring that the joining makes, if there's only one.
pub fn find(site: Site, closed: Set<Name>) -> Transfer? {
  claim if result is some(transfer) {
    site.transfers.has(transfer) and every breaker in transfer { closed.has(breaker) }
  }

  claim if result is not none {
    supply.trace(site, closed) returns _ and not is_safe_as_is(site, closed)
  }

  candidates = site.transfers.filter(transfer => transfer.all(breaker => closed.has(breaker)))
  if candidates.is_empty() { return none }

  flow = supply.trace(site, closed)
  [joining] = hazards.joining_cables(site, closed, flow) else return none
  ring = ring_through(site, flow, joining)
  candidates.first_where(transfer => transfer.all(breaker => ring.has(breaker)))
}

// The transfer depends on which breakers are closed, and not on the order in which they were.
pub proof fn order_is_ignored(site: Site, a: Set<Name>, b: Set<Name>) {
  require every name: Name { a.has(name) == b.has(name) }
  claim if find(site, a) returns first and find(site, b) returns second { first == second }

  supply.order_is_ignored(site, a, b)
  prove site.cables.map(it => a.has(it.breaker)) == site.cables.map(it => b.has(it.breaker))
  prove site.transfers.filter(it => it.all(name => a.has(name)))
    == site.transfers.filter(it => it.all(name => b.has(name)))
}

// The breakers of a joining cable, and of the paths back from its ends until they meet or each
// reaches a source.
fn ring_through(site: Site, flow: Flow, joining: Cable) -> Set<Name> {
  (first, second) = (path_to(site, flow, joining.from), path_to(site, flow, joining.to))
  var ring = first.difference(second).union(second.difference(first))
  ring.add(joining.breaker)
  ring
}

fn path_to(site: Site, flow: Flow, unit: Size) -> Set<Name> {
  var path = Set<Name>()
  var at = flow.tree.branch_of[unit] else panic("a joining cable is live at both ends")
  while flow.tree.branches[at].feeder is some(feeder) {
    path.add(site.cables[feeder.cable].breaker)
    at = feeder.parent
  }

  path
}
