import random
import ./desk { Desk, desk_with_plan }
import ./model { Model }
import ./samples

fn transfer_after(moved: [Str], listed: Str) -> Transfer? {
  site = sites.parse(samples.site_file_with_transfers(listed))
  find(site, samples.closed_after(moved))
}

test "the site is in a transfer only if opening each breaker parts the supplies, and kills no unit" {
  bypass = `[["BYPASS-A", "UPS-A-OUT"]]`
  expect transfer_after(["BYPASS-A"], bypass) == ["BYPASS-A", "UPS-A-OUT"]
  expect transfer_after([], bypass) is none
  expect transfer_after(["BYPASS-A", "TIE"], bypass) is none
  expect transfer_after(["BYPASS-A"], `[["BYPASS-A", "MAIN-A"]]`) is none
  expect transfer_after(["TIE"], `[["UPS-A-IN", "UPS-A-OUT"]]`) is none
  expect transfer_after(["BYPASS-A", "MAIN-A"], bypass) is none  // This ring is dead.
}

test "of the transfers that fit, the first listed counts" {
  listed = `[["TIE", "GEN-A"], ["TIE", "UPS-B-IN"], ["MAIN-B", "MAIN-A"], ["TIE", "MAIN-A"]]`
  expect transfer_after(["TIE"], listed) == ["MAIN-B", "MAIN-A"]
}

// ## What's shown

const bypass_line = "TRANSFER supplies are joined until BYPASS-A or UPS-A-OUT opens"

fn site_file_with_bypass_rated(rating: Int) -> Text {
  samples.site_file.replace(`65000, "initially"`, "{rating}, \"initially\"")
}

test "a hazard that every way has is listed once, and the others say which way they're in" {
  var desk = Desk(site_file_with_bypass_rated(20_000))
  for breaker in ["PHOTOS-A", "PHOTOS-B", "CHAT-B"] {
    _ = desk.send("bob", "REPORT {breaker} OPEN")
  }

  summary: List<Text> = [
    "  {bypass_line}",
    "  HAZARD protected rack PHOTOS has no power",
    "  HAZARD cable BYPASS-A carries 27001 W, and is rated 20000 W, without UPS-A-OUT",
    "  racks take 42001 W, and sources give 42001 W",
  ]
  expect desk.send("bob", "REPORT BYPASS-A CLOSED")
    == "{summary.join("\n")}\nOK BYPASS-A is now closed"
  expect desk.send("bob", "STATUS") == "{summary.join("\n")}\nOK no plan is underway"
  expect desk.send("bob", "TRACE").ends_with("\n{summary.join("\n")}\nOK")
}

test "TRACE shows a transfer as if its first breaker were open" {
  (listed, idle, loaded) = each(
    (`[["BYPASS-A", "UPS-A-OUT"]]`, "BYPASS-A", "UPS-A-OUT"),
    (`[["UPS-A-OUT", "BYPASS-A"]]`, "UPS-A-OUT", "BYPASS-A"),
  )
  var desk = Desk(samples.site_file_with_transfers(listed))
  _ = desk.send("bob", "REPORT BYPASS-A CLOSED")
  reply = desk.send("bob", "TRACE")
  expect reply.contains("  cable {idle} closed, supplies nothing\n")
  expect reply.contains("  cable {loaded} closed, 25501 W of 65000 W\n")
  expect reply.contains("  TRANSFER supplies are joined until {idle} or {loaded} opens\n")
}

test "the limit of ten hazards covers all of a transfer's ways" {
  dark_feed = `"from": "GENERATOR", "initially": "open"`
  site_file = samples.site_file_with_racks(9, is_protected: true, feed_fields: dark_feed)
  var desk = Desk(site_file.replace(`100000, "initially"`, `1, "initially"`))
  expect desk.send("bob", "REPORT TIE CLOSED").lines()[9..12] == [
    "  HAZARD protected rack R8 has no power",
    "  HAZARD cable TIE carries 25501 W, and is rated 1 W, without MAIN-A",
    "  and 1 more hazards",
  ]
  expect desk.send("bob", "TRACE").count("HAZARD") == 11
}

// ## Steps

const bypass_plan: List<Str> = ["CLOSE BYPASS-A", "OPEN UPS-A-OUT", "OPEN UPS-A-IN"]
const totals = "    racks take 66001 W, and sources give 66001 W"

// Returns what follows the heading.
fn Desk.check(edit self, id: Int) -> List<Text> {
  @send("bob", "CHECK {id}").lines()[1..].map(line => copy line)
}

fn Desk.mistakes(edit self, id: Int) -> List<Text> {
  @check(id).filter(line => line.contains("STEP") or line.contains("MISTAKE")).map(it => it.trim())
}

test "a UPS goes on bypass and comes back, with no break" {
  var desk = desk_with_plan([])
  added = bypass_plan.map(step => desk.send("ann", "ADD 1 {step}"))
  expect added[0] == "  STEP 1 CLOSE BYPASS-A\n    {bypass_line}\n{totals}\nOK step 1 added"
  expect not added.any(reply => reply.contains("MISTAKE") or reply.contains("HAZARD"))
  expect desk.check(1) == [
    "  STEP 1 CLOSE BYPASS-A",
    "    {bypass_line}",
    totals,
    "  STEP 2 OPEN UPS-A-OUT",
    totals,
    "  STEP 3 OPEN UPS-A-IN",
    totals,
    "OK safe, version 3.1",
  ]

  ahead = desk.send("bob", "TRACE 1 1").lines()
  expect ahead.has("  cable BYPASS-A closed, supplies nothing")
  expect ahead.has("  cable UPS-A-OUT closed, 25501 W of 65000 W")
  expect ahead.has("  {bypass_line}")

  expect desk.approve(1) == "OK plan 1 approved"
  _ = desk.send("ann", "START 1")
  for index, step in bypass_plan {
    expect desk.send("cy", "STATUS").starts_with("  {bypass_line}\n") == (index == 1)
    expect desk.carry_out(index + 1, step).starts_with("  step {index + 1} recorded\nOK")
  }

  expect desk.send("cy", "STATUS") == "  {totals.trim()}\nOK no plan is underway"

  desk.write_plan(2, ["CLOSE UPS-A-IN", "CLOSE UPS-A-OUT", "OPEN BYPASS-A"])
  expect desk.check(2) == [
    "  STEP 1 CLOSE UPS-A-IN",
    totals,
    "  STEP 2 CLOSE UPS-A-OUT",
    "    {bypass_line}",
    totals,
    "  STEP 3 OPEN BYPASS-A",
    totals,
    "OK safe, version 3.4",
  ]
}

test "a transfer has to be safe even without a breaker that the plan leaves closed" {
  tie = `100000, "initially": "open", "tie"`
  var desk = Desk(samples.site_file.replace(tie, tie.replace("100000", "40499")))
  desk.write_plan(1, ["CLOSE TIE", "OPEN MAIN-A"])
  expect desk.check(1) == [
    "  STEP 1 CLOSE TIE",
    "    TRANSFER supplies are joined until TIE or MAIN-A or MAIN-B opens",
    "    HAZARD cable TIE carries 40500 W, and is rated 40499 W, without MAIN-B",
    totals,
    "  STEP 2 OPEN MAIN-A",
    "    PHOTOS loses redundancy, and has two feeds that both depend on BOARD-B",
    "    CHAT loses redundancy, and has two feeds that both depend on BOARD-B",
    totals,
    "OK UNSAFE at 1 step",
  ]
  expect desk.send("bob", "APPROVE 1 2.1") == "ERR unsafe"

  desk = Desk(samples.site_file.replace(tie, tie.replace("100000", "40500")))
  desk.write_plan(1, ["CLOSE TIE", "OPEN MAIN-A"])
  expect desk.check(1).last() == "OK safe, version 2.1"
}

test "redundancy is shown as if the first breaker were open, wherever a rehearsal starts" {
  var desk = Desk(samples.site_file_with_transfers(`[["MAIN-A", "TIE"]]`))
  desk.write_plan(1, [])
  expect desk.send("ann", "ADD 1 CLOSE TIE").count("loses redundancy") == 2
  expect desk.send("ann", "ADD 1 OPEN TIE").count("now has two feeds from separate sources") == 2

  _ = desk.send("cy", "REPORT TIE CLOSED")
  desk.write_plan(2, ["OPEN MAIN-A"])
  expect desk.check(2) == [
    "  CAUTION protected rack PHOTOS has two feeds that both depend on BOARD-B",
    "  CAUTION protected rack CHAT has two feeds that both depend on BOARD-B",
    "  STEP 1 OPEN MAIN-A",
    totals,
    "OK safe, version 1.2",
  ]
}

test "a plan can't end in a transfer, though one that's being written may" {
  var desk = desk_with_plan([])
  expect not desk.send("ann", "{each("ADD 1", "INSERT 1 1")} CLOSE BYPASS-A").contains("MISTAKE")
  expect desk.check(1) == [
    "  STEP 1 CLOSE BYPASS-A",
    "    MISTAKE the plan ends in a transfer",
    "    {bypass_line}",
    totals,
    "OK UNSAFE at 1 step",
  ]
  expect desk.send("bob", "APPROVE 1 1.1") == "ERR unsafe"
}

test "no other step can come between a transfer's two" {
  var desk = desk_with_plan(["CLOSE BYPASS-A"])
  mistake = "MISTAKE BATCH-B isn't part of the transfer"
  expect desk.send("ann", "ADD 1 OPEN BATCH-B").contains("    {mistake}\n    {bypass_line}\n")
  _ = desk.send("ann", "ADD 1 OPEN UPS-A-OUT")
  expect desk.mistakes(1)
    == ["STEP 1 CLOSE BYPASS-A", "STEP 2 OPEN BATCH-B", mistake, "STEP 3 OPEN UPS-A-OUT"]
  expect desk.check(1).last() == "OK UNSAFE at 1 step"
  expect desk.send("bob", "APPROVE 1 3.1") == "ERR unsafe"
}

test "two transfers can't overlap" {
  var desk = desk_with_plan(["CLOSE BYPASS-A", "CLOSE TIE"])
  expect desk.check(1)[3..] == [
    "  STEP 2 CLOSE TIE",
    "    MISTAKE TIE isn't part of the transfer",
    "    HAZARD cable TIE joins two live supplies",
    "    HAZARD cable UPS-A-OUT joins two live supplies",
    totals,
    "OK UNSAFE at 1 step",
  ]
}

test "a step gets just the first of its mistakes" {
  (step, mistake) = each(
    ("CLOSE BYPASS-A", "BYPASS-A is already closed"),
    ("CLOSE BATCH-B", "BATCH-B is already closed"),
    ("OPEN CHAT-A", "the site no longer has CHAT-A"),
    ("OPEN BATCH-B", "BATCH-B isn't part of the transfer"),
  )
  var desk = desk_with_plan(["CLOSE BYPASS-A", step])
  desk.restart(samples.site_file.replace("CHAT-A", "CHAT-1"))
  expect desk.mistakes(1) == ["STEP 1 CLOSE BYPASS-A", "STEP 2 {step}", "MISTAKE {mistake}"]
}

test "any other joining of supplies is a hazard" {
  var desk = desk_with_plan(["CLOSE GEN-A", "OPEN MAIN-A"])
  expect desk.check(1)[..3]
    == ["  STEP 1 CLOSE GEN-A", "    HAZARD cable GEN-A joins two live supplies", totals]

  desk = Desk(samples.site_file_with_transfers(each("[]", `[["BYPASS-A", "MAIN-A"]]`)))
  desk.write_plan(1, bypass_plan)
  expect desk.check(1)[..3]
    == ["  STEP 1 CLOSE BYPASS-A", "    HAZARD cable UPS-A-OUT joins two live supplies", totals]
  expect desk.check(1).last() == "OK UNSAFE at 1 step"
}

test "the step that begins a transfer has to move one of its breakers" {
  var desk = Desk(samples.site_file_with_transfers(`[["MAIN-A", "MAIN-B"]]`))
  desk.write_plan(1, ["CLOSE TIE", "OPEN MAIN-A"])
  expect desk.mistakes(1)
    == ["STEP 1 CLOSE TIE", "MISTAKE TIE isn't part of the transfer", "STEP 2 OPEN MAIN-A"]
}

// ## Stopping halfway

// Ann has recorded step 1 of the bypass plan, and has the go-ahead for step 2.
fn desk_in_transfer() -> Desk {
  var desk = desk_with_plan(bypass_plan)
  expect desk.approve(1) == "OK plan 1 approved"
  _ = desk.send("ann", "START 1")
  _ = desk.carry_out(1, "CLOSE BYPASS-A")
  expect desk.send("ann", "READBACK 1 STEP 2 OPEN UPS-A-OUT").starts_with("OK go ahead")
  desk
}

test "after an abort in a transfer, the next plan has to end it" {
  var desk = desk_in_transfer()
  expect desk.send("ann", "ABORT 1") == "  {bypass_line}\nOK plan 1 is aborted"
  expect desk.send("ann", "STATUS").starts_with("  UNCONFIRMED UPS-A-OUT\n  {bypass_line}\n")

  desk.write_plan(2, ["OPEN BATCH-B", "OPEN BYPASS-A"])
  expect desk.mistakes(2)
    == ["STEP 1 OPEN BATCH-B", "MISTAKE BATCH-B isn't part of the transfer", "STEP 2 OPEN BYPASS-A"]

  desk.write_plan(3, ["OPEN BYPASS-A"])
  expect desk.check(3).last() == "OK safe, version 1.2"
  expect desk.send("bob", "APPROVE 3 1.2") == "OK plan 3 approved"
  _ = desk.send("ann", "START 3")
  expect desk.send("ann", "READBACK 3 STEP 1 OPEN BYPASS-A").starts_with("ERR unconfirmed ")
  _ = desk.send("ann", "REPORT UPS-A-OUT CLOSED")
  expect desk.send("ann", "READBACK 3 STEP 1 OPEN BYPASS-A").starts_with("OK go ahead")
}

test "any plan's ABORT warns of a transfer that's on record, and of no other" {
  var desk = desk_in_transfer()
  for id in [2, 3] { desk.write_plan(id, ["CLOSE BYPASS-A"]) }
  expect desk.send("cy", "ABORT 2") == "  {bypass_line}\nOK plan 2 is aborted"
  expect desk.send("cy", "ABORT 2") == "ERR ended"
  _ = desk.send("ann", "DONE 1 2")
  expect desk.send("cy", "ABORT 3") == "OK plan 3 is aborted"
}

test "a REPORT of the step that begins a transfer is answered as its DONE would be" {
  var desk = desk_with_plan(bypass_plan)
  _ = desk.approve(1)
  for line in ["START 1", "READBACK 1 STEP 1 CLOSE BYPASS-A"] { _ = desk.send("ann", line) }
  expect desk.send("cy", "REPORT BYPASS-A CLOSED")
    == "  step 1 recorded\nOK read back: STEP 2 OPEN UPS-A-OUT"
}

// ## Against the plain model

// Returns the hazards of each transfer that came up, in the plain model's groups.
fn compare_positions(seed: u32) -> List<List<List<Text>>> {
  var rng = random.new(seed), plain = Model.random(edit rng), compared = List<List<List<Text>>>()
  plain.list_transfers(edit rng)
  site = sites.parse(plain.site_file()) catch e { panic("the site isn't valid: {e}") }
  for _ in 0..20 {
    for (breaker, _) in plain.breakers() { plain.set(breaker, rng.below(5) > 0) }
    verdict = judge(site, plain.closed())
    expect verdict.transfer?.join(" ") == plain.transfer()?.join(" ")
    expect verdict.hazards.any(it => it is :parallel(_)) == plain.as_shown().is_joined()

    loads = plain.as_shown().loads() else continue
    for i, watts in loads.units { expect (verdict.flow.unit_load(i) else 0) == watts }
    for i, watts in loads.cables { expect (verdict.flow.cable_load(site, i) else 0) == watts }

    groups = plain.transfer_hazards(plain.transfer() else continue)
    var shown = verdict.hazards.map(hazard => hazard.text())
    for group in groups {
      expect shown.first_items(group.size).sorted() == group
      shown.remove_range(0, group.size)
    }

    expect shown.is_empty()
    compared.push(groups)
  }

  compared
}

test "transfers, their loads and their hazards agree with the plain model" (seed: u32) {
  _ = compare_positions(seed)
}

test "random positions are often in transfer, with each kind of hazard or none" {
  compared = List.filled_by(50, seed => compare_positions(u32(seed))).flat_map(it => copy it)
  expect compared.size >= 100
  expect compared.any(groups => groups.all(it => it.is_empty()))
  expect compared.any(groups => not groups[0].is_empty() and not groups[1].is_empty())

  // Two of three ways have the same hazard.
  expect compared.any(groups => {
    words = groups.flat_map(group => group.map(it => copy it.cut_text(", without").0))
    Set.of(words).size < words.size
  })
}

// If the site is in a transfer before or after a step, that has to move one of its breakers. A plan
// can't end in a transfer.
fn plain_mistake(before: Model, after: Model, breaker: Text, is_last: Bool) -> Text? {
  for plain in [before, after] {
    if plain.transfer() is some(transfer) and not transfer.has(breaker) {
      return "MISTAKE {breaker} isn't part of the transfer"
    }
  }

  if is_last and after.transfer() is not none {
    "MISTAKE the plan ends in a transfer"
  } else {
    none
  }
}

// Usually a breaker that begins or ends a transfer, if there is one.
fn choose_breaker(edit rng: random.Rng, plain: Model) -> Text {
  wanted: List<Text> = plain.transfer() else plain.possible_transfers().map(it => it.0)
  if rng.below(4) > 0 and rng.choice(wanted) is some(breaker) { return breaker }
  plain.breakers()[rng.below(plain.breakers().size)].0
}

// Returns the mistakes in a random plan, or "approved" if it had a transfer and was.
fn compare_plan(seed: u32) -> List<Text> {
  var rng = random.new(seed), plain = Model.random(edit rng)
  plain.list_transfers(edit rng)
  if rng.below(3) == 0 { plain.set(choose_breaker(edit rng, plain), true) }

  var desk = Desk(plain.site_file()), expected = List<Text>(), failed_steps = 0
  desk.write_plan(1, [])
  size = 1 + rng.below(4)
  for number in 1..=size {
    (before, breaker) = (copy plain, choose_breaker(edit rng, plain))
    was_closed = before.breakers().has((breaker, true))
    plain.set(breaker, not was_closed)
    step = "{if was_closed { "OPEN" } else { "CLOSE" }} {breaker}"
    reply = desk.send("ann", "ADD 1 {step}")
    expect reply.lines().first_where(it => it.contains("MISTAKE"))?.trim()
      == plain_mistake(before, plain, breaker, false)

    mistake = plain_mistake(before, plain, breaker, number == size)
    expected.push("STEP {number} {step}")
    if mistake is some(line) { expected.push(line) }
    if mistake is not none or not plain.is_safe_every_way() { failed_steps += 1 }
  }

  expect desk.mistakes(1) == expected
  report = desk.send("bob", "CHECK 1")
  reply = desk.send("bob", "APPROVE 1 {size}.1")
  if failed_steps > 0 {
    expect report.contains("\nOK UNSAFE at {failed_steps} step") and reply == "ERR unsafe"
    return expected.filter(line => line.starts_with("MISTAKE"))
  }

  expect reply == "OK plan 1 approved"
  if report.contains("TRANSFER") { ["approved"] } else { [] }
}

test "a random plan has the plain model's mistakes, and is approved just if it's safe" (seed: u32) {
  _ = compare_plan(seed)
}

test "random plans make each mistake, and some have their transfers approved" {
  outcomes = List.filled_by(300, seed => compare_plan(u32(seed))).flat_map(it => copy it)
  for ending in ["of the transfer", "in a transfer", "approved"] {
    expect outcomes.count(it => it.ends_with(ending)) >= 5
  }
}
