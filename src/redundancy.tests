import random
import ./desk { Desk }
import ./model { Model }
import ./samples

fn changes_between(site: Site, before: [Str], after: [Str]) -> List<Text> {
  first = supply.trace(site, samples.closed_after(before))
  second = supply.trace(site, samples.closed_after(after))
  changes(site, first, second).map(change => change.text(site))
}

test "racks move onto their surviving feed, and back" {
  expect changes_between(samples.site(), [], ["UPS-B-OUT"]) == [
    "PHOTOS loses redundancy, and has all 24000 W on PHOTOS-A",
    "CHAT loses redundancy, and has all 27001 W on CHAT-A",
    "BATCH loses power",
  ]
  expect changes_between(samples.site(), ["UPS-B-OUT"], []) == [
    "PHOTOS now has two feeds from separate sources",
    "CHAT now has two feeds from separate sources",
    "BATCH now has all 15000 W on BATCH-B",
  ]
}

test "two live feeds from one source aren't redundant" {
  expect changes_between(samples.site(), [], ["MAIN-A", "TIE"]) == [
    "PHOTOS loses redundancy, and has two feeds that both depend on BOARD-B",
    "CHAT loses redundancy, and has two feeds that both depend on BOARD-B",
  ]
}

test "a site on one source loses redundancy when its paths have more in common" {
  // Here the bypass leads from one PDU to the other.
  site = sites.parse(
    samples.site_file.replace(`"BYPASS-A", "from": "BOARD-A"`, `"BYPASS-A", "from": "PDU-B"`)
  )
  two_ups = ["MAIN-A", "TIE"]
  one_ups = ["MAIN-A", "TIE", "UPS-A-OUT", "BYPASS-A"]
  expect changes_between(site, two_ups, one_ups)[0]
    == "PHOTOS loses redundancy, and has two feeds that both depend on PDU-B"
  expect changes_between(site, one_ups, two_ups)[0]
    == "PHOTOS now has two feeds that both depend on BOARD-B"
}

test "a rack that's no different is left out" {
  expect changes_between(samples.site(), ["PHOTOS-A"], ["CHAT-A"]) == [
    "PHOTOS now has two feeds from separate sources",
    "CHAT loses redundancy, and has all 27001 W on CHAT-B",
  ]
}

// ## Against the plain model

// The units that both of a rack's paths go through, nearest first.
fn Model.shared_units(self, rack: Int) -> List<Int> {
  [first, second] = @paths(rack) else return []
  first.filter(unit => second.has(unit))
}

fn Model.supply_text(self, rack: Int) -> Text {
  paths = @paths(rack)
  if paths.is_empty() { return "no power" }
  if paths.size == 2 {
    unit = @shared_units(rack).first() else return "two feeds from separate sources"
    return "two feeds that both depend on U{unit}"
  }

  live = @racks[rack].feeds.find_where(feed => feed.is_closed and feed.from == paths[0][0])
  "all {@racks[rack].draw} W on F{rack}-{live else panic("one feed is live")}"
}

// What NOTES.md says that an approver has to be warned of.
fn warnings(before: Model, after: Model) -> List<Text> {
  var lines = List<Text>()
  for rack in 0..before.racks.size {
    (had, has) = (before.paths(rack).size, after.paths(rack).size)
    shares_more = after.shared_units(rack).size > before.shared_units(rack).size
    if had > 0 and has == 0 {
      lines.push("R{rack} loses power")
    } else if had == 2 and (has == 1 or shares_more) {
      lines.push("R{rack} loses redundancy, and has {after.supply_text(rack)}")
    }
  }

  lines.sorted()
}

// Returns the plain model, as it starts and after each of a random plan's steps.
fn write_random_plan(edit desk: Desk, edit rng: random.Rng, start: Model) -> List<Model> {
  var models: List<Model> = [copy start], plain = copy start
  desk.write_plan(1, [])
  for _ in 0..30 {
    breakers = plain.breakers()
    (breaker, is_closed) = breakers[rng.below(breakers.size)]
    var next = copy plain
    next.set(breaker, not is_closed)
    if next.is_joined() or (is_closed and rng.below(2) == 0) { continue }

    _ = desk.send("ann", "ADD 1 {if is_closed { "OPEN" } else { "CLOSE" }} {breaker}")
    models.push(copy next)
    plain = next
  }

  models
}

test "CHECK warns of just the losses that the plain model finds, at every step" (seed: u32) {
  var rng = random.new(seed), start = Model.random(edit rng), desk = Desk(start.site_file())
  models = write_random_plan(edit desk, edit rng, start)
  reports = desk.send("bob", "CHECK 1").split_text("\n  STEP ").map(it => copy it)[1..]
  expect reports.size == models.size - 1
  for index, report in reports {
    shown = report.lines().filter(line => line.contains(" loses ")).map(line => copy line.trim())
    expect shown.sorted() == warnings(models[index], models[index + 1])
  }
}

// Every protected rack that's wired with two feeds and isn't redundant, by its count of live ones.
fn Model.cautions(self) -> List<Text> {
  var lines = List<Text>()
  for live_count in 0..=2 {
    for number, rack in @racks {
      if not rack.is_protected or rack.feeds.size < 2 or @paths(number).size != live_count {
        continue
      }

      if live_count < 2 or not @shared_units(number).is_empty() {
        lines.push("protected rack R{number} has {@supply_text(number)}")
      }
    }
  }

  lines
}

// Returns the lines that came before the first step, at each of a run of random positions.
fn compare_cautions(seed: u32) -> List<Text> {
  var rng = random.new(seed), plain = Model.random(edit rng), compared = List<Text>()
  plain.list_transfers(edit rng)
  for _ in 0..rng.below(40) { plain.add_rack(edit rng) }
  var desk = Desk(plain.site_file())
  desk.write_plan(1, ["OPEN C0"])
  for _ in 0..20 {
    (breaker, _) = plain.breakers()[rng.below(plain.cables.size + plain.racks.size / 4)]
    is_closed = rng.below(3) > 0
    plain.set(breaker, is_closed)
    _ = desk.send("bob", "REPORT {breaker} {if is_closed { "CLOSED" } else { "OPEN" }}")
    if plain.as_shown().is_joined() { continue }

    (racks, trace) = (plain.as_shown().cautions(), desk.send("bob", "TRACE"))
    expect racks.all(line => trace.contains("\n  {line}\n"))
    var expected = racks.first_items(10).map(line => "  CAUTION {line}")
    if racks.size > 10 {
      expected.push("  and {racks.size - 10} more protected racks")
    }

    reply = desk.send("bob", "CHECK 1")
    expect reply.cut_text("\n  STEP ").0.lines()[1..].map(line => copy line) == expected
    compared += expected
  }

  compared
}

test "however the site lost redundancy, CHECK begins with what the plain model finds" (seed: u32) {
  _ = compare_cautions(seed)
}

test "random positions call for each kind of caution, and for more than ten" {
  lines = List.filled_by(30, seed => compare_cautions(u32(seed))).flat_map(it => copy it)
  for words in ["no power", " W on ", "both depend on", " more protected racks"] {
    expect lines.count(line => line.contains(words)) >= 5
  }
}

// One step can't lead from two radial paths to two others, so this compares any two positions.
fn compare_at_random(seed: u32) -> List<Change> {
  var rng = random.new(seed), before = Model.random(edit rng), compared = List<Change>()
  site = sites.parse(before.site_file()) catch e { panic("the site isn't valid: {e}") }
  for _ in 0..40 {
    var after = copy before
    for (breaker, _) in before.breakers() { after.set(breaker, rng.below(5) > 0) }
    if after.is_joined() { continue }

    found = changes(site, supply.trace(site, before.closed()), supply.trace(site, after.closed()))
    losses = found.filter(change => change.kind() != :no_worse)
    expect losses.map(change => change.text(site)).sorted() == warnings(before, after)
    for change in found {
      if change.kind() == :no_worse {
        expect change.text(site) == "R{change.rack} now has {after.supply_text(change.rack)}"
      }
    }

    compared += found
    before = after
  }

  compared
}

test "changes agree with the plain model, between random positions" (seed: u32) {
  _ = compare_at_random(seed)
}

test "random positions lose redundancy in each way" {
  losses = List
    .filled_by(100, seed => compare_at_random(u32(seed)))
    .flat_map(found => found.filter(change => change.kind() == :redundancy_lost))
  expect losses.any(it => (it.before, it.after) is (:redundant, :one_feed(_)))
  expect losses.any(it => (it.before, it.after) is (:redundant, :shared_path(_, _)))
  expect losses.any(it => (it.before, it.after) is (:shared_path(_, _), :one_feed(_)))
  expect losses.any(it => (it.before, it.after) is (:shared_path(_, _), :shared_path(_, _)))
}
