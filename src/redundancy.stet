// How well each rack is supplied, and how a step changes that.
import ./sites { Name, Rack, Site }
import ./supply { Flow, Tree }

pub type Standing =
  | dark
  | one_feed(breaker: Name)
  // Both feeds are live, but their paths have `count` units in common. `unit` is the last of those.
  | shared_path(unit: Name, count: Size)
  | redundant

pub data Change { rack: Size, before: Standing, after: Standing }

pub table Kind    | plural: Str {
  power_lost      | "lose power"
  redundancy_lost | "lose redundancy"
  no_worse        | "are no worse off"
}

pub fn standing(site: Site, flow: Flow, index: Size) -> Standing {
  claim is_standing_of(site, flow, index, result)

  rack = site.racks[index]
  match (flow.racks[index].first, flow.racks[index].second) {
    (none, none) => :dark
    (some(_), none) => :one_feed(rack.first.breaker)
    (none, some(_)) => :one_feed(rack.second?.breaker else panic("a live feed is wired"))
    (some(first), some(second)) => compare_paths(site, flow.tree, first.branch, second.branch)
  }
}

fn compare_paths(site: Site, tree: Tree, first: Size, second: Size) -> Standing {
  claim is_overlap_of(site, tree, first, second, result)

  if tree.branches[first].source != tree.branches[second].source {
    proof paths_keep_their_source(tree, first)
    proof paths_keep_their_source(tree, second)
    return :redundant
  }

  // A parent comes before its children, so moving the later one up ends where the paths meet.
  var earlier = min(first, second), later = max(first, second)
  while earlier != later {
    invariant earlier <= later < tree.branches.size
    invariant every at: Size {
      is_on_both(tree, at, first, second) == is_on_both(tree, at, earlier, later)
    }

    parent = tree.branches[later].feeder?.parent else panic("the paths have one source")
    later = max(earlier, parent)
    earlier = min(earlier, parent)
  }

  var count = 1, at = earlier
  while tree.branches[at].feeder is some(feeder) {
    invariant at < tree.branches.size
    invariant count + path_size(tree, at) - 1 == path_size(tree, earlier)

    count += 1
    at = feeder.parent
  }

  :shared_path(site.units[tree.branches[earlier].unit].name, count)
}

// Returns the protected racks that are wired to be redundant and aren't, worst first.
pub fn racks_at_risk(site: Site, flow: Flow) -> List<Size> {
  var dark = List<Size>(), on_one_feed = List<Size>(), on_shared_path = List<Size>()
  for index, rack in site.racks {
    if not rack.is_protected or rack.second is none { continue }
    match standing(site, flow, index) {
      :dark => dark.push(index)
      :one_feed(_) => on_one_feed.push(index)
      :shared_path(_, _) => on_shared_path.push(index)
      :redundant => {}
    }
  }

  dark + on_one_feed + on_shared_path
}

// Returns the racks whose standing differs between two traces.
pub fn changes(site: Site, before: Flow, after: Flow) -> List<Change> {
  // **Every loss is reported,** once, and nothing else is called one.
  spec racks = range_list(0, site.racks.size)
  claim racks_of_kind(result, :power_lost) == racks.filter(rack => loses_power(before, after, rack))
  claim racks_of_kind(result, :redundancy_lost)
    == racks.filter(rack => loses_redundancy(before, after, rack))
  claim every change in result { is_standing_of(site, after, change.rack, change.after) }

  var found = List<Change>()
  for rack in 0..site.racks.size {
    invariant racks_of_kind(found, :power_lost)
      == range_list(0, rack).filter(done => loses_power(before, after, done))
    invariant racks_of_kind(found, :redundancy_lost)
      == range_list(0, rack).filter(done => loses_redundancy(before, after, done))

    (was, now) = (standing(site, before, rack), standing(site, after, rack))
    if was != now { found.push(Change { rack, before: was, after: now }) }
  }

  found
}

pub fn Change.kind(self) -> Kind {
  match (@before, @after) {
    (_, :dark) => :power_lost
    (:redundant, _) | (:shared_path(_, _), :one_feed(_)) => :redundancy_lost
    (:shared_path(_, count_before), :shared_path(_, count)) if count > count_before =>
      :redundancy_lost
    else => :no_worse
  }
}

pub fn Change.text(self, site: Site) -> Text {
  rack = site.racks[@rack]
  match @kind() {
    :power_lost => "{rack.name} loses power"
    :redundancy_lost => "{rack.name} loses redundancy, and has {@after.text(rack)}"
    :no_worse => "{rack.name} now has {@after.text(rack)}"
  }
}

pub fn Standing.text(self, rack: Rack) -> Text {
  match self {
    :dark => "no power"
    :one_feed(breaker) => "all {rack.draw} W on {breaker}"
    :shared_path(unit, _) => "two feeds that both depend on {unit}"
    :redundant => "two feeds from separate sources"
  }
}

// ## Terms for the claims

spec fn loses_power(before: Flow, after: Flow, rack: Int) -> Bool {
  live_feeds(before, rack) > 0 and live_feeds(after, rack) == 0
}

// The rack drops to one live feed, or its two paths come to share more. A source counts as a unit.
spec fn loses_redundancy(before: Flow, after: Flow, rack: Int) -> Bool {
  live_feeds(before, rack) == 2
    and (live_feeds(after, rack) == 1 or shared_units(after, rack) > shared_units(before, rack))
}

spec fn racks_of_kind(found: [Change], kind: Kind) -> [Int] {
  found.filter(change => change.kind() == kind).map(change => Int(change.rack))
}

spec fn live_feeds(flow: Flow, rack: Int) -> Int {
  feeds = flow.racks.get(rack) else return 0
  (if feeds.first is none { 0 } else { 1 }) + (if feeds.second is none { 0 } else { 1 })
}

spec fn shared_units(flow: Flow, rack: Int) -> Int {
  feeds = flow.racks.get(rack) else return 0
  first = feeds.first else return 0
  second = feeds.second else return 0
  overlap(flow.tree, first.branch, second.branch)
}

spec fn is_standing_of(site: Site, flow: Flow, index: Int, standing: Standing) -> Bool {
  rack = site.racks.get(index) else return false
  feeds = flow.racks.get(index) else return false
  match (feeds.first, feeds.second) {
    (none, none) => standing is :dark
    (some(_), none) => standing is :one_feed(breaker) and breaker == rack.first.breaker
    (none, some(_)) => standing is :one_feed(breaker) and rack.second?.breaker == breaker
    (some(first), some(second)) =>
      is_overlap_of(site, flow.tree, first.branch, second.branch, standing)
  }
}

// Two paths are called redundant just when no unit is on both. If any are, the last is named.
spec fn is_overlap_of(site: Site, tree: Tree, first: Int, second: Int, standing: Standing) -> Bool {
  match standing {
    :redundant => overlap(tree, first, second) == 0
    :shared_path(unit, count) => count == overlap(tree, first, second)
      and count > 0
      and any last, branch in tree.branches {
        site.units.get(branch.unit)?.name == unit and every at: Size {
          is_on_both(tree, at, first, second) == is_on_path(tree, at, last)
        }
      }
    :dark | :one_feed(_) => false
  }
}

spec fn overlap(tree: Tree, first: Int, second: Int) -> Int {
  range_list(0, tree.branches.size).count(at => is_on_both(tree, at, first, second))
}

spec fn is_on_both(tree: Tree, at: Int, first: Int, second: Int) -> Bool {
  is_on_path(tree, at, first) and is_on_path(tree, at, second)
}

// Power passes through branch `at` on its way to branch `end`.
spec fn is_on_path(tree: Tree, at: Int, end: Int) -> Bool {
  decreases end
  claim if result { 0 <= at <= end < tree.branches.size }

  branch = tree.branches.get(end) else return false
  at == end or (branch.feeder is some(feeder) and is_on_path(tree, at, feeder.parent))
}

spec fn path_size(tree: Tree, end: Int) -> Int {
  range_list(0, tree.branches.size).count(at => is_on_path(tree, at, end))
}

proof fn paths_keep_their_source(tree: Tree, end: Size) {
  decreases end
  claim every at: Size {
    if is_on_path(tree, at, end) { tree.branches[at].source == tree.branches[end].source }
  }

  if tree.branches.get(end)?.feeder is some(feeder) { paths_keep_their_source(tree, feeder.parent) }
}
