// How well each rack is supplied, and how a step changes that.
import ./sites { Name, Rack, Site }
import ./supply { Flow, Tree }

pub type Standing =
  | dark
  | one_feed(breaker: Name)
  // Both feeds are live, but their paths have `count` units in common. `unit` is the last of those.
  | shared_path(unit: Name, count: Size)
  | redundant

pub data Change { rack: Size, before: Standing, after: Standing }

pub fn standing(site: Site, flow: Flow, index: Size) -> Standing {
  rack = site.racks[index]
  match (flow.racks[index].first, flow.racks[index].second) {
    (none, none) => :dark
    (some(_), none) => :one_feed(rack.first.breaker)
    (none, some(_)) => :one_feed(rack.second?.breaker else panic("a live feed is wired"))
    (some(first), some(second)) => compare_paths(site, flow.tree, first.branch, second.branch)
  }
}

fn compare_paths(site: Site, tree: Tree, first: Size, second: Size) -> Standing {
  if tree.branches[first].source != tree.branches[second].source { return :redundant }

  // A parent comes before its children, so moving the later one up ends where the paths meet.
  var earlier = min(first, second), later = max(first, second)
  while earlier != later {
    parent = tree.branches[later].feeder?.parent else panic("the paths have one source")
    later = max(earlier, parent)
    earlier = min(earlier, parent)
  }

  var count = 1, at = earlier
  while tree.branches[at].feeder is some(feeder) {
    count += 1
    at = feeder.parent
  }

  :shared_path(site.units[tree.branches[earlier].unit].name, count)
}

// Returns the racks whose standing differs between two traces. Those that are worse off come first.
pub fn changes(site: Site, before: Flow, after: Flow) -> List<Change> {
  var found = List<Change>()
  for rack in 0..site.racks.size {
    (was, now) = (standing(site, before, rack), standing(site, after, rack))
    if was != now { found.push(Change { rack, before: was, after: now }) }
  }

  found.sort_by(change => not (change.loses_power() or change.loses_redundancy()))
  found
}

pub fn Change.loses_power(self) -> Bool { @after is :dark }

pub fn Change.loses_redundancy(self) -> Bool {
  match (@before, @after) {
    (:redundant, :one_feed(_) | :shared_path(_, _)) | (:shared_path(_, _), :one_feed(_)) => true
    (:shared_path(_, count_before), :shared_path(_, count)) => count > count_before
    else => false
  }
}

pub fn Change.text(self, site: Site) -> Text {
  rack = site.racks[@rack]
  if @loses_power() { return "{rack.name} loses power" }
  verb = if @loses_redundancy() { "loses redundancy, and has" } else { "now has" }
  "{rack.name} {verb} {@after.text(rack)}"
}

pub fn Standing.text(self, rack: Rack) -> Text {
  match self {
    :dark => "no power"
    :one_feed(breaker) => "all {rack.draw} W on {breaker}"
    :shared_path(unit, _) => "two feeds that both depend on {unit}"
    :redundant => "two feeds from separate sources"
  }
}
