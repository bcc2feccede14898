// How well each rack is supplied, and how a step changes that.
import ./sites { Name, Rack, Site }
import ./supply { Flow, Tree }

pub type Standing =
  | dark
  | one_feed(breaker: Name)
  // Both feeds are live, but their paths have `count` units in common. `unit` is the last of those.
  | shared_path(unit: Name, count: Size)
  | redundant

pub data Change { rack: Size, before: Standing, after: Standing }

pub table Kind    | plural: Str {
  power_lost      | "lose power"
  redundancy_lost | "lose redundancy"
  no_worse        | "are no worse off"
}

pub fn standing(site: Site, flow: Flow, index: Size) -> Standing {
  rack = site.racks[index]
  match (flow.racks[index].first, flow.racks[index].second) {
    (none, none) => :dark
    (some(_), none) => :one_feed(rack.first.breaker)
    (none, some(_)) => :one_feed(rack.second?.breaker else panic("a live feed is wired"))
    (some(first), some(second)) => compare_paths(site, flow.tree, first.branch, second.branch)
  }
}

fn compare_paths(site: Site, tree: Tree, first: Size, second: Size) -> Standing {
  if tree.branches[first].source != tree.branches[second].source { return :redundant }

  // A parent comes before its children, so moving the later one up ends where the paths meet.
  var earlier = min(first, second), later = max(first, second)
  while earlier != later {
    parent = tree.branches[later].feeder?.parent else panic("the paths have one source")
    later = max(earlier, parent)
    earlier = min(earlier, parent)
  }

  var count = 1, at = earlier
  while tree.branches[at].feeder is some(feeder) {
    count += 1
    at = feeder.parent
  }

  :shared_path(site.units[tree.branches[earlier].unit].name, count)
}

// Returns the racks whose standing differs between two traces.
pub fn changes(site: Site, before: Flow, after: Flow) -> List<Change> {
  var found = List<Change>()
  for rack in 0..site.racks.size {
    (was, now) = (standing(site, before, rack), standing(site, after, rack))
    if was != now { found.push(Change { rack, before: was, after: now }) }
  }

  found
}

pub fn Change.kind(self) -> Kind {
  match (@before, @after) {
    (_, :dark) => :power_lost
    (:redundant, _) | (:shared_path(_, _), :one_feed(_)) => :redundancy_lost
    (:shared_path(_, count_before), :shared_path(_, count)) if count > count_before =>
      :redundancy_lost
    else => :no_worse
  }
}

pub fn Change.text(self, site: Site) -> Text {
  rack = site.racks[@rack]
  match @kind() {
    :power_lost => "{rack.name} loses power"
    :redundancy_lost => "{rack.name} loses redundancy, and has {@after.text(rack)}"
    :no_worse => "{rack.name} now has {@after.text(rack)}"
  }
}

pub fn Standing.text(self, rack: Rack) -> Text {
  match self {
    :dark => "no power"
    :one_feed(breaker) => "all {rack.draw} W on {breaker}"
    :shared_path(unit, _) => "two feeds that both depend on {unit}"
    :redundant => "two feeds from separate sources"
  }
}
