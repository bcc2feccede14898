// A slow, plain power model, written from the spec's words. It lists every path from each unit to
// a source, and shares no code with the real one, but for the type of a breaker's name.
import json
import random
import ./sites { Name }

// Units are numbered, and the first two are sources. A feed's `to` is its rack's number.
pub data Wire { from: Int, to: Int, rating: Int, is_tie: Bool, is_closed: Bool }
pub data ModelRack { draw: Int, is_protected: Bool, feeds: List<Wire> }

pub data Model {
  ratings: List<Int>,
  cables: List<Wire>,
  racks: List<ModelRack>,
  transfers: List<List<Text>> = [],
}

const source_count = 2

// Makes two strings of units with some open cross-links, and ratings that are often just too low.
pub fn Model.random(edit rng: random.Rng) -> Model {
  unit_count = 4 + rng.below(4)
  var cables = List<Wire>(), racks = List<ModelRack>()
  for to in source_count..unit_count { cables.push(random_wire(edit rng, to - 2, to, true)) }
  for _ in 0..rng.below(4) {
    (from, to) = (rng.below(unit_count), source_count + rng.below(unit_count - source_count))
    if from != to { cables.push(random_wire(edit rng, from, to, false)) }
  }

  for rack in 0..1 + rng.below(3) { racks.push(random_rack(edit rng, rack, unit_count)) }

  Model { ratings: List.filled_by(unit_count, _ => 6 + rng.below(20)), cables, racks }
}

// Each transfer has two or three of the cables. Many never fit.
pub fn Model.list_transfers(edit self, edit rng: random.Rng) {
  for _ in 0..6 {
    var cables = List.filled_by(@cables.size, i => i)
    rng.shuffle(edit cables)
    transfer = cables.first_items(2 + rng.below(2))
    @transfers.push(transfer.map(i => "C{i}"))
  }
}

// Makes one change to the site: a rating or a draw, or a rack that's added, removed or rewired.
pub fn Model.edit_at_random(edit self, edit rng: random.Rng) {
  (unit, rack) = (rng.below(@ratings.size), rng.below(@racks.size))
  match rng.below(5) {
    0 => @ratings[unit] = 6 + rng.below(20)
    1 => @racks[rack].draw = rng.below(12)
    2 => @racks[rack] = random_rack(edit rng, rack, @ratings.size)
    3 if @racks.size > 1 => _ = @racks.pop()
    else => @add_rack(edit rng)
  }
}

pub fn Model.add_rack(edit self, edit rng: random.Rng) {
  @racks.push(random_rack(edit rng, @racks.size, @ratings.size))
}

fn random_rack(edit rng: random.Rng, rack: Int, unit_count: Int) -> ModelRack {
  var feeds = List<Wire>()
  for _ in 0..min(2, 1 + rng.below(4)) {
    from = rng.below(unit_count)
    feeds.push(random_wire(edit rng, from, rack, true))
  }

  ModelRack { draw: rng.below(8), is_protected: rng.below(2) == 0, feeds }
}

fn random_wire(edit rng: random.Rng, from: Int, to: Int, is_closed: Bool) -> Wire {
  Wire { from, to, rating: 4 + rng.below(20), is_tie: rng.below(2) == 0, is_closed }
}

// ## Breakers

// Cable i has the breaker Ci, and feed j of rack i has Fi-j.
pub fn Model.breakers(self) -> List<(Text, Bool)> {
  var all = List<(Text, Bool)>()
  for i, cable in @cables { all.push(("C{i}", cable.is_closed)) }
  for i, rack in @racks {
    for j, feed in rack.feeds { all.push(("F{i}-{j}", feed.is_closed)) }
  }

  all
}

pub fn Model.closed(self) -> Set<Name> {
  Set<Name>.of(@breakers().filter(it => it.1).map(it => it.0))
}

pub fn Model.set(edit self, breaker: Str, is_closed: Bool) {
  for i, edit cable in @cables {
    if breaker == "C{i}" { cable.is_closed = is_closed }
  }

  for i, edit rack in @racks {
    for j, edit feed in rack.feeds {
      if breaker == "F{i}-{j}" { feed.is_closed = is_closed }
    }
  }
}

pub fn Model.site_file(self) -> Text {
  units = List.filled_by(@ratings.size, i => "\{\"name\": \"U{i}\", \"rating\": {@ratings[i]}}")
  cables = List.filled_by(@cables.size, i => {
    cable = @cables[i]
    "\{{wire_fields("C{i}", cable)}, \"to\": \"U{cable.to}\", \"tie\": {cable.is_tie}}"
  })

  racks = List.filled_by(@racks.size, i => {
    rack = @racks[i]
    feeds = List.filled_by(rack.feeds.size, j => "\{{wire_fields("F{i}-{j}", rack.feeds[j])}}")
    load = "\"draw\": {rack.draw}, \"protected\": {rack.is_protected}"
    "\{\"name\": \"R{i}\", {load}, \"feeds\": [{feeds.join(",")}]}"
  })

  """
    \{"sources": [{units[..source_count].join(",")}], "units": [{units[source_count..].join(",")}],
    "cables": [{cables.join(",")}], "racks": [{racks.join(",")}],
    "transfers": {json.encode(@transfers)}}
    """
}

fn wire_fields(breaker: Str, wire: Wire) -> Text {
  position = if wire.is_closed { "closed" } else { "open" }
  ends = "\"breaker\": \"{breaker}\", \"from\": \"U{wire.from}\""
  "{ends}, \"rating\": {wire.rating}, \"initially\": \"{position}\""
}

// ## Power

// The units and cables on the way from a unit to a source. Cable i lies between units i and i + 1.
data Route { units: List<Int>, cables: List<Int> }

fn Model.routes(self, so_far: Route) -> List<Route> {
  unit = so_far.units[so_far.units.size - 1]
  var found: List<Route> = if unit < source_count { [copy so_far] } else { [] }
  for i, cable in @cables {
    if not cable.is_closed or (cable.from != unit and cable.to != unit) { continue }
    next = cable.from + cable.to - unit
    if so_far.units.has(next) { continue }
    found += @routes(Route { units: so_far.units + [next], cables: so_far.cables + [i] })
  }

  found
}

fn Model.routes_from(self, unit: Int) -> List<Route> {
  @routes(Route { units: [unit], cables: [] })
}

pub data Loads { units: List<Int>, cables: List<Int>, hazards: List<Text> }

// Returns none if power can reach some unit in two ways.
pub fn Model.loads(self) -> Loads? {
  var loads = Loads {
    units: List.filled(@ratings.size, 0),
    cables: List.filled(@cables.size, 0),
    hazards: [],
  }

  for unit in 0..@ratings.size {
    routes = @routes_from(unit)
    if routes.size > 1 { return none }
    i = routes.first()?.cables.first() else continue
    if @cables[i].from == unit and not @cables[i].is_tie {
      loads.hazards.push("cable C{i} carries power backward")
    }
  }

  for number, rack in @racks {
    live = List
      .filled_by(rack.feeds.size, j => j)
      .filter(j => rack.feeds[j].is_closed and @is_live(rack.feeds[j].from))
    if live.is_empty() and rack.is_protected {
      loads.hazards.push("protected rack R{number} has no power")
    }

    for i, j in live {
      feed = rack.feeds[j]
      watts = rack.draw / live.size + if i == 0 { rack.draw % live.size } else { 0 }
      loads.hazards += overload("cable F{number}-{j}", watts, feed.rating)
      route = @routes_from(feed.from)[0]
      for unit in route.units { loads.units[unit] += watts }
      for cable in route.cables { loads.cables[cable] += watts }
    }
  }

  for i, watts in loads.units { loads.hazards += overload("U{i}", watts, @ratings[i]) }
  for i, watts in loads.cables {
    loads.hazards += overload("cable C{i}", watts, @cables[i].rating)
  }

  loads
}

fn overload(what: Str, watts: Int, rating: Int) -> List<Text> {
  if watts > rating { ["{what} carries {watts} W, and is rated {rating} W"] } else { [] }
}

// Safe, with no supplies joined.
pub fn Model.is_safe(self) -> Bool { @loads()?.hazards.is_empty() == true }

// For each of a rack's live feeds, the units on its path, from the rack's end to the source.
pub fn Model.paths(self, rack: Int) -> List<List<Int>> {
  @racks[rack].feeds
    .filter(feed => feed.is_closed)
    .flat_map(feed => @routes_from(feed.from).map(route => copy route.units))
}

// ## Transfers

fn Model.is_live(self, unit: Int) -> Bool { not @routes_from(unit).is_empty() }

// Where supplies are joined, there's no one path to a unit, so the model has no loads to compare.
pub fn Model.is_joined(self) -> Bool { @loads() is none }

pub fn Model.without(self, breaker: Str) -> Model {
  var opened = copy self
  opened.set(breaker, false)
  opened
}

fn Model.is_parted_by(self, breaker: Text) -> Bool {
  opened = @without(breaker)
  for unit in 0..@ratings.size {
    if @is_live(unit) and not opened.is_live(unit) { return false }
  }

  @breakers().has((breaker, true)) and not opened.is_joined()
}

pub fn Model.transfer(self) -> List<Text>? {
  if not @is_joined() { return none }
  @transfers.first_where(transfer => transfer.all(breaker => @is_parted_by(breaker)))
}

// The site as its loads are shown.
pub fn Model.as_shown(self) -> Model {
  if @transfer() is some(transfer) { @without(transfer[0]) } else { copy self }
}

// The hazards that every way has, and then the others of each way. Each group is sorted.
pub fn Model.transfer_hazards(self, transfer: [Text]) -> List<List<Text>> {
  ways = transfer.map(breaker => @without(breaker).loads()?.hazards else panic("it's parted"))
  common = ways[0].filter(hazard => ways.all(way => way.has(hazard)))
  var groups: List<List<Text>> = [common.sorted()]
  for i, way in ways {
    others = way.filter(hazard => not common.has(hazard))
    groups.push(others.map(hazard => "{hazard}, without {transfer[i]}").sorted())
  }

  groups
}

// Safe, whichever of a transfer's breakers carries nothing.
pub fn Model.is_safe_every_way(self) -> Bool {
  transfer = @transfer() else return @is_safe()
  transfer.all(breaker => @without(breaker).is_safe())
}

// The open breakers that would put the site in a transfer, each with one that would end it.
pub fn Model.possible_transfers(self) -> List<(Text, Text)> {
  var found = List<(Text, Text)>()
  for (closing, _) in @breakers().filter(it => not it.1) {
    var joined = copy self
    joined.set(closing, true)
    for opening in joined.transfer() else [] { found.push((closing, opening)) }
  }

  found
}
