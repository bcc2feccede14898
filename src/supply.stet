// Traces supply from the sources through the closed breakers, and works out every load.
import ./sites { Cable, Feed, Name, Rack, Site, Watts }

// The cable that supplies a unit, and the branch at its other end.
pub data Feeder { cable: Size, parent: Size }

// A live unit, and how power reaches it. A source has no feeder.
pub data Branch { unit: Size, source: Size, feeder: Feeder? }

// What a live feed takes from a branch.
pub data Tap { branch: Size, watts: Watts }

// What each of a rack's feeds takes. A dead feed has none.
pub data RackSupply { first: Tap?, second: Tap? }

// The live units. Where there are two ways to reach one, it has just the first that was found, and
// hazards.stet objects to the other.
pub type Tree {
  pub readonly branches: List<Branch>,  // The sources come first, and a parent before its children.
  pub readonly branch_of: List<Size?>,  // For each of the site's units. A dead one has none.
}

pub type Flow {
  pub readonly tree: Tree,
  pub readonly racks: List<RackSupply>,  // For each of the site's racks.
  pub readonly loads: List<Int>,         // For each branch, all the watts that pass through it.
}

pub fn trace(site: Site, closed: Set<Name>) -> Flow {
  tree = grow_tree(site, closed)
  racks = site.racks.map(rack => tree.supply_rack(closed, rack))
  loads = add_up(tree.branches, site.source_count, tapped_loads(racks, tree.branches.size))
  Flow { tree, racks, loads }
}

// ## What is live

// A closed cable conducts both ways, whichever way it's meant to.
fn grow_tree(site: Site, closed: Set<Name>) -> Tree {
  var branches =
    List.filled_by(site.source_count, unit => Branch { unit, source: unit, feeder: none })
  var branch_of: List<Size?> =
    List.filled_by(site.units.size, unit => if unit < site.source_count { unit } else { none })
  var parent = 0
  while parent < branches.size {
    Branch { unit, source, .. } = branches[parent]
    for index in site.cables_at[unit] {
      cable = site.cables[index]
      far_end = other_end(cable, unit) else panic("cables_at has only the unit's own cables")
      if branch_of[far_end] is none and closed.has(cable.breaker) {
        branch_of[far_end] = branches.size
        branches.push(Branch { unit: far_end, source, feeder: Feeder { cable: index, parent } })
      }
    }

    parent += 1
  }

  Tree { branches, branch_of }
}

fn other_end(cable: Cable, unit: Size) -> Size? {
  if cable.from == unit { cable.to } else if cable.to == unit { cable.from } else { none }
}

// Returns the branch that a feed draws on, or none if the feed is dead.
fn Tree.branch_behind(self, closed: Set<Name>, feed: Feed) -> Size? {
  if closed.has(feed.breaker) { @branch_of[feed.from] } else { none }
}

// ## Loads

// Two live feeds take half each, and the first takes an odd watt. A lone one takes everything.
fn Tree.supply_rack(self, closed: Set<Name>, rack: Rack) -> RackSupply {
  first = @branch_behind(closed, rack.first)
  second = if rack.second is some(feed) { @branch_behind(closed, feed) } else { none }
  on_second = if second is none { 0 } else if first is none { rack.draw } else { rack.draw / 2 }
  RackSupply {
    first: first.map(branch => Tap { branch, watts: rack.draw - on_second }),
    second: second.map(branch => Tap { branch, watts: on_second }),
  }
}

// Returns what racks take straight from each branch.
fn tapped_loads(racks: [RackSupply], branch_count: Size) -> List<Int> {
  var loads = List.filled(branch_count, 0)
  for rack in racks {
    if rack.first is some(tap) { loads[tap.branch] += tap.watts }
    if rack.second is some(tap) { loads[tap.branch] += tap.watts }
  }

  loads
}

// Adds each branch's load to its parent's, working back toward the sources.
fn add_up(branches: [Branch], source_count: Size, take tapped: List<Int>) -> List<Int> {
  var loads = tapped
  for at in reverse source_count..branches.size {
    feeder = branches[at].feeder else panic("only a source has no feeder")
    loads[feeder.parent] += loads[at]
  }

  loads
}

// ## Reading a trace

pub fn RackSupply.is_powered(self) -> Bool { @first is not none or @second is not none }

pub fn RackSupply.watts(self) -> Int { (@first?.watts else 0) + (@second?.watts else 0) }

pub fn Flow.supplied_load(self) -> Int { @racks.sum(rack => rack.watts()) }

pub fn Flow.source_draw(self, site: Site) -> Int { @loads[..site.source_count].sum() }

// Returns none for a dead unit.
pub fn Flow.unit_load(self, unit: Size) -> Int? { @loads[try @tree.branch_of[unit]] }

// Returns the unit that a cable supplies, if it supplies one.
pub fn Flow.unit_fed_by(self, site: Site, index: Size) -> Size? {
  cable = site.cables[index]
  if @is_fed_by(cable.to, index) { return cable.to }
  if @is_fed_by(cable.from, index) { cable.from } else { none }
}

fn Flow.is_fed_by(self, unit: Size, cable: Size) -> Bool {
  @tree.branch_of[unit] is some(at) and @tree.branches[at].feeder?.cable == cable
}

// Returns none for a cable that supplies nothing.
pub fn Flow.cable_load(self, site: Site, index: Size) -> Int? {
  @unit_load(try @unit_fed_by(site, index))
}
