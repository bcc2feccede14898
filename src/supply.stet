// Traces supply from the sources through the closed breakers, and works out every load.
import ./sites { Cable, Feed, Name, Rack, Site, Watts }

// The cable that supplies a unit, and the branch at its other end.
pub data Feeder { cable: Size, parent: Size }

// A live unit, and how power reaches it. A source has no feeder.
pub data Branch { unit: Size, source: Size, feeder: Feeder? }

// What a live feed takes from a branch.
pub data Tap { branch: Size, watts: Watts }

// What each of a rack's feeds takes. A dead feed has none.
pub data RackSupply { first: Tap?, second: Tap? }

// The live units. Where there are two ways to reach one, it has just the first that was found, and
// hazards.stet objects to the other.
pub type Tree {
  pub readonly branches: List<Branch>,  // The sources come first, and a parent before its children.
  pub readonly branch_of: List<Size?>,  // For each of the site's units. A dead one has none.
}
  claim is_tree(@branches, @branch_of)

pub type Flow {
  pub readonly tree: Tree,
  pub readonly racks: List<RackSupply>,  // For each of the site's racks.
  pub readonly loads: List<Int>,         // For each branch, all the watts that pass through it.
}

pub fn trace(site: Site, closed: Set<Name>) -> Flow {
  // **No watt is made or lost.** The sources give exactly what the powered racks draw.
  claim result.loads[..site.source_count].sum()
    == site.racks.sum(rack => if has_live_feed(result.tree, closed, rack) { rack.draw } else { 0 })

  claim result.loads[..site.source_count].sum() == result.racks.sum(rack => rack.watts())

  // A unit counts as live only if closed cables lead to it from a source.
  claim is_rooted(site, site.cables.map(cable => closed.has(cable.breaker)), result.tree)

  // A rack's feeds take its whole draw if either is live, and a dead one takes nothing.
  claim result.racks.size == site.racks.size
  claim every i, rack in site.racks { is_shared_out(result.tree, closed, rack, result.racks[i]) }

  // What goes into a unit is what its racks take, and what it passes on to other units.
  claim every at, load in result.loads {
    load == taken_by_racks(result.racks, at) + passed_on(result.tree.branches, result.loads, at, 0)
  }

  tree = grow_tree(site, site.cables.map(cable => closed.has(cable.breaker)))
  racks = site.racks.map(rack => tree.supply_rack(closed, rack))
  loads = add_up(tree.branches, site.source_count, tapped_loads(racks, tree.branches.size))
  Flow { tree, racks, loads }
}

// A trace depends on which breakers are closed, and not on the order in which they were.
pub proof fn order_is_ignored(site: Site, a: Set<Name>, b: Set<Name>) {
  require every name: Name { a.has(name) == b.has(name) }
  claim if trace(site, a) returns first and trace(site, b) returns second { first == second }
}

// ## Terms for the claims

// Each branch leads back to its source, and no unit has two.
spec fn is_tree(branches: [Branch], branch_of: [Size?]) -> Bool {
  every at, branch in branches {
    branch_of.get(branch.unit) is some(some(place))
      and place == at
      and if branch.feeder is some(feeder) {
        feeder.parent < at and branches[feeder.parent].source == branch.source
      } else {
        branch.source == at
      }
  }
}

spec fn is_rooted(site: Site, is_closed: [Bool], tree: Tree) -> Bool {
  tree.branch_of.size == site.units.size
    and site.source_count <= tree.branches.size
    and (every unit, place in tree.branch_of {
      if place is some(at) { at < tree.branches.size and tree.branches[at].unit == unit }
    })
    and (every at in 0..tree.branches.size { is_attached(site, is_closed, tree.branches, at) })
}

// The branch is a source, or a closed cable joins it to an earlier branch that has the same source.
spec fn is_attached(site: Site, is_closed: [Bool], branches: [Branch], at: Int) -> Bool {
  branch = branches.get(at) else return false
  feeder =
    branch.feeder else return at < site.source_count and branch.unit == at and branch.source == at
  cable = site.cables.get(feeder.cable) else return false
  if not (site.source_count <= at and feeder.parent < at) { return false }
  parent = branches[feeder.parent]
  is_closed.get(feeder.cable) == true
    and branch.source == parent.source
    and ((cable.from == parent.unit and cable.to == branch.unit)
      or (cable.to == parent.unit and cable.from == branch.unit))
}

spec fn is_live(tree: Tree, closed: Set<Name>, feed: Feed) -> Bool {
  closed.has(feed.breaker) and tree.branch_of.get(feed.from) is some(some(_))
}

pub spec fn has_live_feed(tree: Tree, closed: Set<Name>, rack: Rack) -> Bool {
  is_live(tree, closed, rack.first) or (rack.second is some(feed) and is_live(tree, closed, feed))
}

spec fn is_tap_of(tree: Tree, closed: Set<Name>, feed: Feed?, tap: Tap?) -> Bool {
  if feed is some(wired) and is_live(tree, closed, wired) {
    tap is some(taken) and tree.branch_of[wired.from] == some(taken.branch)
  } else {
    tap is none
  }
}

spec fn is_shared_out(tree: Tree, closed: Set<Name>, rack: Rack, supply: RackSupply) -> Bool {
  is_tap_of(tree, closed, rack.first, supply.first)
    and is_tap_of(tree, closed, rack.second, supply.second)
    and match (supply.first, supply.second) {
      (some(a), some(b)) => a.watts + b.watts == rack.draw and 0 <= a.watts - b.watts <= 1
      (some(only), none) | (none, some(only)) => only.watts == rack.draw
      (none, none) => true
    }
}

spec fn taken_at(tap: Tap?, at: Int) -> Int {
  if tap is some(taken) and taken.branch == at { taken.watts } else { 0 }
}

spec fn taken_by_racks(racks: [RackSupply], at: Int) -> Int {
  racks.sum(rack => taken_at(rack.first, at) + taken_at(rack.second, at))
}

// The total load of a branch's children, among the branches from `from` on.
spec fn passed_on(branches: [Branch], loads: [Int], parent: Int, from: Int) -> Int {
  decreases branches.size - from

  branch = branches.get(from) else return 0
  own = if branch.feeder is some(feeder) and feeder.parent == parent {
    loads.get(from) else 0
  } else {
    0
  }

  own + passed_on(branches, loads, parent, from + 1)
}

spec fn parents_come_first(branches: [Branch], source_count: Int) -> Bool {
  every at, branch in branches {
    if branch.feeder is some(feeder) {
      source_count <= at and feeder.parent < at
    } else {
      at < source_count
    }
  }
}

// ## What is live

// A closed cable conducts both ways, whichever way it's meant to. `is_closed` has an item for
// each of the site's cables.
fn grow_tree(site: Site, is_closed: [Bool]) -> Tree {
  claim is_rooted(site, is_closed, result)

  var branches =
    List.filled_by(site.source_count, unit => Branch { unit, source: unit, feeder: none })
  var branch_of: List<Size?> =
    List.filled_by(site.units.size, unit => if unit < site.source_count { unit } else { none })
  var parent = 0
  while parent < branches.size {
    invariant is_tree(branches, branch_of)
    invariant is_rooted(site, is_closed, Tree { branches, branch_of })

    Branch { unit, source, .. } = branches[parent]
    for index in site.cables_at[unit] {
      cable = site.cables[index]
      far_end = other_end(cable, unit) else panic("cables_at has only the unit's own cables")
      if branch_of[far_end] is none and is_closed[index] {
        branch_of[far_end] = branches.size
        branches.push(Branch { unit: far_end, source, feeder: Feeder { cable: index, parent } })
      }
    }

    parent += 1
  }

  Tree { branches, branch_of }
}

fn other_end(cable: Cable, unit: Size) -> Size? {
  if cable.from == unit { cable.to } else if cable.to == unit { cable.from } else { none }
}

// Returns the branch that a feed draws on, or none if the feed is dead.
fn Tree.branch_behind(self, closed: Set<Name>, feed: Feed) -> Size? {
  if closed.has(feed.breaker) { @branch_of[feed.from] } else { none }
}

// ## Loads

// Two live feeds take half each, and the first takes an odd watt. A lone one takes everything.
fn Tree.supply_rack(self, closed: Set<Name>, rack: Rack) -> RackSupply {
  claim is_shared_out(self, closed, rack, result)

  first = @branch_behind(closed, rack.first)
  second = if rack.second is some(feed) { @branch_behind(closed, feed) } else { none }
  on_second = if second is none { 0 } else if first is none { rack.draw } else { rack.draw / 2 }
  RackSupply {
    first: first.map(branch => Tap { branch, watts: rack.draw - on_second }),
    second: second.map(branch => Tap { branch, watts: on_second }),
  }
}

// Returns what racks take straight from each branch.
fn tapped_loads(racks: [RackSupply], branch_count: Size) -> List<Int> {
  claim result.size == branch_count and result.sum() == racks.sum(rack => rack.watts())
  claim every at, load in result { load == taken_by_racks(racks, at) }

  var loads = List.filled(branch_count, 0)
  for done, rack in racks {
    invariant loads.size == branch_count and loads.sum() == racks[..done].sum(rack => rack.watts())

    if rack.first is some(tap) { loads[tap.branch] += tap.watts }
    if rack.second is some(tap) { loads[tap.branch] += tap.watts }
  }

  loads
}

// Adds each branch's load to its parent's, working back toward the sources.
fn add_up(branches: [Branch], source_count: Size, tapped: [Int]) -> List<Int> {
  proved require source_count <= branches.size and tapped.size == branches.size
  proved require parents_come_first(branches, source_count)
  claim result.size == tapped.size and result[..source_count].sum() == tapped.sum()
  claim every at, load in result { load == tapped[at] + passed_on(branches, result, at, 0) }

  var loads = copy tapped
  for at in reverse source_count..branches.size {
    // Each unit hands its load to an earlier one, so those still to be visited hold the whole draw.
    invariant loads.size == tapped.size and loads[..at].sum() == tapped.sum()
    invariant every i, load in loads { load == tapped[i] + passed_on(branches, loads, i, at) }

    feeder = branches[at].feeder else panic("only a source has no feeder")
    loads[feeder.parent] += loads[at]
  }

  prove every i in 0..loads.size {
    passed_on(branches, loads, i, 0) == passed_on(branches, loads, i, source_count)
  }

  loads
}

// ## Reading a trace

pub fn RackSupply.is_powered(self) -> Bool { @first is not none or @second is not none }

pub fn RackSupply.watts(self) -> Int { (@first?.watts else 0) + (@second?.watts else 0) }

pub fn Flow.supplied_load(self) -> Int { @racks.sum(rack => rack.watts()) }

pub fn Flow.source_draw(self, site: Site) -> Int { @loads[..site.source_count].sum() }

// Returns none for a dead unit.
pub fn Flow.unit_load(self, unit: Size) -> Int? { @loads[try @tree.branch_of[unit]] }

// Returns the unit that a cable supplies, if it supplies one.
pub fn Flow.unit_fed_by(self, site: Site, index: Size) -> Size? {
  cable = site.cables[index]
  if @is_fed_by(cable.to, index) { return cable.to }
  if @is_fed_by(cable.from, index) { cable.from } else { none }
}

fn Flow.is_fed_by(self, unit: Size, cable: Size) -> Bool {
  @tree.branch_of[unit] is some(at) and @tree.branches[at].feeder?.cable == cable
}

// Returns none for a cable that supplies nothing.
pub fn Flow.cable_load(self, site: Site, index: Size) -> Int? {
  @unit_load(try @unit_fed_by(site, index))
}
