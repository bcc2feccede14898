// The power model: what is wired to what. It's read from the operator's file, and doesn't change
// while the server runs.
import codec
import json { Json }
import sha256

pub type Watts = Int where 0 <= it <= 1_000_000_000

// Names are read back aloud, so no two can differ only in case.
pub type Name = Text where is_name(it), "has to be 1 to 40 capital letters, digits and hyphens"

fn is_name(text: Str) -> Bool {
  1 <= text.size <= 40 and text.bytes.all(c => c is 'A'..='Z' | '0'..='9' | '-')
}

pub type Position = open | closed

// A source, or anything that passes power on, such as a switchboard, a UPS or a PDU.
pub data Unit is Json { name: Name, rating: Watts }

// Every cable has one breaker, and goes by that breaker's name. Its ends are places in Site.units.
// Only a tie is meant to carry power from `to` back to `from`.
pub data Cable { breaker: Name, from: Size, to: Size, rating: Watts, is_tie: Bool }

// A cable from a unit to a rack. Power never passes through a rack from one feed to the other.
pub data Feed { breaker: Name, from: Size, rating: Watts }

pub data Rack { name: Name, draw: Watts, is_protected: Bool, first: Feed, second: Feed? }

// The breakers of cables that the site's engineer allows to be closed together briefly.
pub type Transfer = List<Name> where it.size >= 2

pub type Site {
  pub readonly units: List<Unit>,  // The sources come first.
  pub readonly source_count: Size,
  pub readonly cables: List<Cable>,
  pub readonly racks: List<Rack>,
  pub readonly transfers: List<Transfer>,
  pub readonly cables_at: List<List<Size>>,  // The cables that end at each unit.
  pub readonly breakers: Map<Name, Position>,  // Every breaker, and where it starts out.
  pub readonly digest: Text,  // The file's SHA-256, which tells whether it has been edited.
}
  where source_count <= units.size
    and cables_at.size == units.size
    and cables.all(cable => cable.from < units.size and cable.to < units.size)
    and racks.all(rack => rack.first.from < units.size and (rack.second?.from else 0) < units.size)
    and (every unit, indexes in cables_at {
      indexes.all(i => cables.get(i) is some(cable) and (cable.from == unit or cable.to == unit))
    })

// ## The file

data CableEntry is Json {
  breaker: Name,
  from: Name,
  to: Name,
  rating: Watts,
  tie: Bool = false,
  initially: Position = :closed,
}

data FeedEntry is Json { breaker: Name, from: Name, rating: Watts, initially: Position = :closed }

// `protected` has no default, so that forgetting it can't take a rack's protection away.
data RackEntry is Json { name: Name, draw: Watts, protected: Bool, feeds: List<FeedEntry> }

data SiteFile is Json {
  sources: List<Unit>,
  units: List<Unit>,
  cables: List<CableEntry>,
  racks: List<RackEntry>,
  transfers: List<List<Text>> = [],  // These aren't read as Names, so that an error can quote one.
}

pub type WiringError =
  | repeated_name(Name)
  | repeated_breaker(Name)
  | unknown_unit(Name)
  | same_ends(breaker: Name)
  | into_source(breaker: Name)
  | feed_count(rack: Name)
  | unknown_cable(breaker: Text)
  | repeated_in_transfer(breaker: Name)
  | short_transfer

pub WiringError is Shown {
  fn text(self) -> LogLine {
    match self {
      :repeated_name(name) => "two sources, units or racks are named {name}"
      :repeated_breaker(name) => "two breakers are named {name}"
      :unknown_unit(name) => "no source or unit is named {name}"
      :same_ends(breaker) => "the cable {breaker} ends where it starts"
      :into_source(breaker) => "the cable {breaker} leads into a source"
      :feed_count(rack) => "the rack {rack} needs one feed or two"
      :unknown_cable(breaker) => "a transfer lists {breaker}, which isn't in `cables`"
      :repeated_in_transfer(breaker) => "a transfer lists {breaker} twice"
      :short_transfer => "a transfer needs two breakers or more"
    }
  }
}

pub fn parse(contents: [u8]) -> Site {
  file = json.decode_strict<SiteFile>(contents)
  units = file.sources + file.units
  var names = Set<Name>()
  for name in units.map(unit => unit.name) + file.racks.map(rack => rack.name) {
    if not names.add(name) { fail WiringError.repeated_name(name) }
  }

  var wiring = Wiring { source_count: file.sources.size }
  for place, unit in units { wiring.places[unit.name] = place }

  var cables = List<Cable>(), racks = List<Rack>()
  for entry in file.cables { cables.push(wiring.connect_cable(entry)) }
  for entry in file.racks { racks.push(wiring.connect_rack(entry)) }

  cable_breakers = Set.of(cables.map(cable => cable.breaker))
  transfers = file.transfers.map(entry => read_transfer(entry, cable_breakers))

  var cables_at = List.filled(units.size, List<Size>())
  for index, cable in cables {
    cables_at[cable.from].push(index)
    cables_at[cable.to].push(index)
  }

  Site {
    units,
    source_count: file.sources.size,
    cables,
    racks,
    transfers,
    cables_at,
    breakers: wiring.breakers,
    digest: codec.hex(sha256.sha256(contents)),
  }
}

fn read_transfer(entry: [Text], cable_breakers: Set<Name>) -> Transfer {
  var breakers = Set<Name>()
  for breaker in entry {
    if not cable_breakers.has(breaker) { fail WiringError.unknown_cable(breaker) }
    if not breakers.add(breaker) { fail WiringError.repeated_in_transfer(breaker) }
  }

  Transfer.of(breakers.keys()) else fail WiringError.short_transfer
}

// Turns the file's names into places, and collects its breakers.
type Wiring {
  source_count: Size,
  places: Map<Name, Size> = Map(),
  breakers: Map<Name, Position> = Map(),
}

fn Wiring.place_of(self, name: Name) -> Size {
  @places.get(name) else fail WiringError.unknown_unit(name)
}

fn Wiring.add_breaker(edit self, name: Name, position: Position) {
  if @breakers.has(name) { fail WiringError.repeated_breaker(name) }
  @breakers[name] = position
}

fn Wiring.connect_cable(edit self, entry: CableEntry) -> Cable {
  @add_breaker(entry.breaker, entry.initially)
  (from, to) = (@place_of(entry.from), @place_of(entry.to))
  if from == to { fail WiringError.same_ends(entry.breaker) }
  if to < @source_count { fail WiringError.into_source(entry.breaker) }
  Cable { breaker: entry.breaker, from, to, rating: entry.rating, is_tie: entry.tie }
}

fn Wiring.connect_feed(edit self, entry: FeedEntry) -> Feed {
  @add_breaker(entry.breaker, entry.initially)
  Feed { breaker: entry.breaker, from: @place_of(entry.from), rating: entry.rating }
}

fn Wiring.connect_rack(edit self, entry: RackEntry) -> Rack {
  if not 1 <= entry.feeds.size <= 2 { fail WiringError.feed_count(entry.name) }
  first = @connect_feed(entry.feeds[0])
  second: Feed? = if entry.feeds.get(1) is some(feed) { @connect_feed(feed) } else { none }
  Rack { name: entry.name, draw: entry.draw, is_protected: entry.protected, first, second }
}
