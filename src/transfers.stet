// Supplies that are joined on purpose, so that a load can move from one to the other with no break.
import ./hazards
import ./sites { Cable, Name, Site, Transfer }
import ./supply { Flow }

// Returns the first listed transfer that the site is in. That takes joined supplies, which opening
// any one of its breakers would part, with every live unit still live. Trying each would take a
// trace, but they're just the breakers of the ring that the joining makes, if there's only one.
pub fn find(site: Site, closed: Set<Name>) -> Transfer? {
  candidates = site.transfers.filter(transfer => transfer.all(breaker => closed.has(breaker)))
  if candidates.is_empty() { return none }

  flow = supply.trace(site, closed)
  [joining] = hazards.joining_cables(site, closed, flow) else return none
  ring = ring_through(site, flow, joining)
  candidates.first_where(transfer => transfer.all(breaker => ring.has(breaker)))
}

// The breakers of a joining cable, and of the paths back from its ends until they meet or each
// reaches a source.
fn ring_through(site: Site, flow: Flow, joining: Cable) -> Set<Name> {
  (first, second) = (path_to(site, flow, joining.from), path_to(site, flow, joining.to))
  var ring = first.difference(second).union(second.difference(first))
  ring.add(joining.breaker)
  ring
}

fn path_to(site: Site, flow: Flow, unit: Size) -> Set<Name> {
  var path = Set<Name>()
  var at = flow.tree.branch_of[unit] else panic("a joining cable is live at both ends")
  while flow.tree.branches[at].feeder is some(feeder) {
    path.add(site.cables[feeder.cable].breaker)
    at = feeder.parent
  }

  path
}
