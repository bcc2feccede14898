// What makes a set of breaker positions unsafe.
import ./sites { Cable, Feed, Name, Rack, Site, Watts }
import ./supply { Branch, Flow, RackSupply, Tap }

pub type Hazard =
  | unpowered(rack: Name)
  | unit_overload(unit: Name, load: Int, rating: Watts)
  | cable_overload(breaker: Name, load: Int, rating: Watts)
  // The cable joins two supplies or closes a ring, so the model can't say what it would carry.
  | parallel(breaker: Name)
  // The cable carries power backward, into a unit that people would take to be dead.
  | backfeed(breaker: Name)
  // In a transfer, a hazard that arises if this breaker carries nothing, but not whichever does.
  | without(hazard: Hazard, breaker: Name)

pub fn Hazard.text(self) -> Text {
  match self {
    :unpowered(rack) => "protected rack {rack} has no power"
    :unit_overload(unit, load, rating) => "{unit} carries {load} W, and is rated {rating} W"
    :cable_overload(breaker, load, rating) =>
      "cable {breaker} carries {load} W, and is rated {rating} W"
    :parallel(breaker) => "cable {breaker} joins two live supplies"
    :backfeed(breaker) => "cable {breaker} carries power backward"
    :without(hazard, breaker) => "{hazard.text()}, without {breaker}"
  }
}

pub spec fn is_safe(site: Site, closed: Set<Name>, flow: Flow) -> Bool {
  (every i, rack in site.racks {
    flow.racks.get(i) is some(supply) and is_rack_safe(rack, supply)
  })
    and (every at, branch in flow.tree.branches {
      flow.loads.get(at) is some(load) and is_branch_safe(site, branch, load)
    })
    and (every i, cable in site.cables {
      if closed.has(cable.breaker) { is_accounted_for(flow, i, cable) }
    })
}

spec fn is_rack_safe(rack: Rack, supply: RackSupply) -> Bool {
  (not rack.is_protected or supply.first is not none or supply.second is not none)
    and (if supply.first is some(tap) { tap.watts <= rack.first.rating })
    and (if supply.second is some(tap) and rack.second is some(feed) { tap.watts <= feed.rating })
}

spec fn is_branch_safe(site: Site, branch: Branch, load: Int) -> Bool {
  unit = site.units.get(branch.unit) else return false
  feeder = branch.feeder else return load <= unit.rating
  cable = site.cables.get(feeder.cable) else return false
  load <= unit.rating and load <= cable.rating and (cable.is_tie or cable.to == branch.unit)
}

// A closed cable is dead at both ends, or it's the feeder of one of them. So no cable carries
// power that the trace hasn't counted.
spec fn is_accounted_for(flow: Flow, index: Int, cable: Cable) -> Bool {
  (is_dead(flow, cable.from) and is_dead(flow, cable.to))
    or has_feeder(flow, cable.from, index)
    or has_feeder(flow, cable.to, index)
}

spec fn is_dead(flow: Flow, unit: Int) -> Bool { flow.tree.branch_of.get(unit) is some(none) }

spec fn has_feeder(flow: Flow, unit: Int, cable: Int) -> Bool {
  flow.tree.branch_of.get(unit) is some(some(at))
    and flow.tree.branches.get(at) is some(branch)
    and branch.feeder is some(feeder)
    and feeder.cable == cable
}

// What must never happen where `find` finds nothing: a protected rack with no closed feed from a
// live unit, or a cable that TRACE shows above its rating.
pub proof fn safe_means_no_harm(site: Site, closed: Set<Name>) {
  claim if supply.trace(site, closed) returns flow {
    every rack in site.racks {
      if is_safe(site, closed, flow) and rack.is_protected {
        supply.has_live_feed(flow.tree, closed, rack)
      }
    }
  }

  claim if supply.trace(site, closed) returns flow {
    every i, cable in site.cables {
      if is_safe(site, closed, flow) { (flow.cable_load(site, i) else 0) <= cable.rating }
    }
  }
}

// `flow` is the trace of `closed`.
pub fn find(site: Site, closed: Set<Name>, flow: Flow) -> List<Hazard> {
  claim result.is_empty() == is_safe(site, closed, flow)

  joins = joining_cables(site, closed, flow).map(cable => Hazard.parallel(cable.breaker))
  joins + branch_hazards(site, flow) + rack_hazards(site, flow)
}

// The closed cables that join two supplies, or close a ring.
pub fn joining_cables(site: Site, closed: Set<Name>, flow: Flow) -> List<Cable> {
  claim result.is_empty() == every i, cable in site.cables {
    if closed.has(cable.breaker) { is_accounted_for(flow, i, cable) }
  }

  claim result == joining_among(
    site,
    site.cables.map(cable => closed.has(cable.breaker)),
    flow,
    site.cables.size,
  )

  var found = List<Cable>()
  for index, cable in site.cables {
    is_live = flow.unit_load(cable.from) is not none or flow.unit_load(cable.to) is not none
    if is_live and flow.unit_fed_by(site, index) is none and closed.has(cable.breaker) {
      found.push(cable)
    }
  }

  found
}

spec fn joining_among(site: Site, is_closed: [Bool], flow: Flow, count: Int) -> [Cable] {
  decreases count

  cable = site.cables.get(count - 1) else return []
  is_joining = is_closed.get(count - 1) == true and not is_accounted_for(flow, count - 1, cable)
  joining_among(site, is_closed, flow, count - 1) + if is_joining { [cable] } else { [] }
}

fn branch_hazards(site: Site, flow: Flow) -> List<Hazard> {
  claim result.is_empty() == every at, branch in flow.tree.branches {
    flow.loads.get(at) is some(load) and is_branch_safe(site, branch, load)
  }

  var found = List<Hazard>()
  for at, branch in flow.tree.branches {
    load = flow.loads[at]
    unit = site.units[branch.unit]
    if load > unit.rating { found.push(:unit_overload(unit.name, load, unit.rating)) }

    feeder = branch.feeder else continue
    cable = site.cables[feeder.cable]
    if load > cable.rating {
      found.push(:cable_overload(cable.breaker, load, cable.rating))
    }

    if cable.to != branch.unit and not cable.is_tie { found.push(:backfeed(cable.breaker)) }
  }

  found
}

fn rack_hazards(site: Site, flow: Flow) -> List<Hazard> {
  claim result.is_empty() == every i, rack in site.racks {
    flow.racks.get(i) is some(supply) and is_rack_safe(rack, supply)
  }

  var found = List<Hazard>()
  for index, rack in site.racks {
    supply = flow.racks[index]
    if rack.is_protected and not supply.is_powered() { found.push(:unpowered(rack.name)) }
    check_feed(edit found, rack.first, supply.first)
    if rack.second is some(feed) { check_feed(edit found, feed, supply.second) }
  }

  found
}

fn check_feed(edit found: List<Hazard>, feed: Feed, tap: Tap?) {
  if tap is some(taken) and taken.watts > feed.rating {
    found.push(:cable_overload(feed.breaker, taken.watts, feed.rating))
  }
}
