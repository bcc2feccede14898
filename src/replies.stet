// Words the replies, and puts traces into words for them.
import ./hazards { Hazard }
import ./redundancy
import ./rehearsal { Outcome, Step }
import ./sites { Feed, Name, Site, Transfer, Watts }
import ./supply { Flow, Tap }
import ./transfers { Verdict }

// One step can affect thousands of racks, so a summary lists only this many things of a kind.
const max_listed = 10

pub spec fn says_go_ahead(text: [u8]) -> Bool { text.starts_with("OK go ahead") }

// A reply is any number of indented lines, and then one that begins with OK or ERR.
pub fn reply(details: [Text], last_line: Str) -> Text {
  // Only `execution.read_back` may say this, and it writes that reply itself.
  proved require not says_go_ahead(last_line)
  claim not says_go_ahead(result)
  claim if details.is_empty() { result == last_line + "\n" }

  var text = ""
  for line in details { text.add("  {line}\n") }
  text + last_line + "\n"
}

fn first_few<T>(items: [T], kind: Str, describe: fn(T) -> Text) -> List<Text> {
  var lines = items.first_items(max_listed).map(item => describe(item))
  if items.size > max_listed { lines.push("and {items.size - max_listed} more {kind}") }
  lines
}

fn hazard_line(hazard: Hazard) -> Text { "HAZARD {hazard.text()}" }

pub fn transfer_lines(transfer: Transfer?) -> List<Text> {
  breakers = transfer else return []
  ["TRANSFER supplies are joined until {breakers.join(" or ")} opens"]
}

fn warnings(verdict: Verdict) -> List<Text> {
  transfer_lines(verdict.transfer)
    + first_few(verdict.hazards, "hazards", hazard => hazard_line(hazard))
}

fn totals(site: Site, flow: Flow) -> Text {
  "racks take {flow.supplied_load()} W, and sources give {flow.source_draw(site)} W"
}

pub fn summary(site: Site, closed: Set<Name>) -> List<Text> {
  verdict = transfers.judge(site, closed)
  warnings(verdict) + [totals(site, verdict.flow)]
}

pub data Rehearsal { lines: List<Text>, failed_steps: Size }

// Says what each of a plan's remaining steps would do, starting with these breakers closed.
pub fn rehearse(site: Site, start: Set<Name>, steps: [Step], first_number: Int) -> Rehearsal {
  claim (result.failed_steps == 0)
    == every i in 0..steps.size { rehearsal.is_sound_step(site, start, steps, i) }

  var closed = copy start, flow = transfers.judge(site, start).flow
  var lines = cautions(site, flow), failed_steps = 0
  for index, step in steps {
    invariant identical(closed, rehearsal.closed_after(start, steps[..index]))
    invariant (failed_steps == 0)
      == every i in 0..index { rehearsal.is_sound_step(site, start, steps, i) }

    outcome = rehearsal.try_step(site, edit closed, step, is_last: index == steps.size - 1)
    if not outcome.passes() { failed_steps += 1 }
    lines += step_lines(site, step, first_number + index, flow, outcome)
    flow = outcome.verdict.flow
  }

  Rehearsal { lines, failed_steps }
}

// A step's lines have only what that step changes, so these say what's lost before the first.
fn cautions(site: Site, flow: Flow) -> List<Text> {
  racks = redundancy.racks_at_risk(site, flow)
  first_few(racks, "protected racks", index => "CAUTION {rack_line(site, flow, index)}")
}

// Says what one step would do. Its plan is still being written, so it doesn't count as the last.
pub fn preview(site: Site, take closed: Set<Name>, step: Step, number: Int) -> List<Text> {
  before = transfers.judge(site, closed).flow
  outcome = rehearsal.try_step(site, edit closed, step, is_last: false)
  step_lines(site, step, number, before, outcome)
}

fn step_lines(site: Site, step: Step, number: Int, before: Flow, outcome: Outcome) -> List<Text> {
  mistakes: List<Text> = match outcome.mistake {
    none => []
    some(:no_such_breaker) => ["MISTAKE the site no longer has {step.breaker}"]
    some(:already_there) => ["MISTAKE {step.breaker} is already {step.position.name}"]
    some(:outside_transfer) => ["MISTAKE {step.breaker} isn't part of the transfer"]
    some(:ends_in_transfer) => ["MISTAKE the plan ends in a transfer"]
  }

  var lines = mistakes + warnings(outcome.verdict)
  changes = redundancy.changes(site, before, outcome.verdict.flow)
  for kind in redundancy.Kind.all {
    of_kind = changes.filter(change => change.kind() == kind)
    lines += first_few(of_kind, "racks {kind.plural}", change => change.text(site))
  }

  lines.push(totals(site, outcome.verdict.flow))
  [step.numbered(number)] + lines.map(line => "  {line}")
}

// Lists every source, unit, cable, rack and hazard.
pub fn full_trace(site: Site, closed: Set<Name>) -> List<Text> {
  verdict = transfers.judge(site, closed)
  flow = verdict.flow
  var lines = List<Text>()
  for index, unit in site.units {
    kind = if index < site.source_count { "source" } else { "unit" }
    lines.push("{kind} {unit.name} {load_text(flow.unit_load(index), unit.rating)}")
  }

  for index, cable in site.cables {
    lines.push(cable_line(closed, cable.breaker, flow.cable_load(site, index), cable.rating))
  }

  for index, rack in site.racks {
    lines.push(rack_line(site, flow, index))
    lines.push(feed_line(closed, rack.first, flow.racks[index].first))
    if rack.second is some(feed) {
      lines.push(feed_line(closed, feed, flow.racks[index].second))
    }
  }

  lines += transfer_lines(verdict.transfer)
  lines + verdict.hazards.map(hazard => hazard_line(hazard)) + [totals(site, flow)]
}

fn rack_line(site: Site, flow: Flow, index: Size) -> Text {
  rack = site.racks[index]
  kind = if rack.is_protected { "protected rack" } else { "rack" }
  "{kind} {rack.name} has {redundancy.standing(site, flow, index).text(rack)}"
}

fn feed_line(closed: Set<Name>, feed: Feed, tap: Tap?) -> Text {
  "  " + cable_line(closed, feed.breaker, tap?.watts, feed.rating)
}

fn cable_line(closed: Set<Name>, breaker: Name, load: Int?, rating: Watts) -> Text {
  if not closed.has(breaker) { return "cable {breaker} open" }
  "cable {breaker} closed, {load_text(load, rating)}"
}

// This never says "dead". A cable that joins two supplies has no load in the trace, but it's live.
fn load_text(load: Int?, rating: Watts) -> Text {
  if load is some(watts) { "{watts} W of {rating} W" } else { "supplies nothing" }
}
