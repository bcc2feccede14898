import ./desk { Desk, desk_executing }
import ./samples

// Returns a plan's history, without the numbers and times.
fn Desk.history(edit self) -> List<Text> {
  @send("cy", "HISTORY 1")
    .lines()
    .filter_map(line => line.cut_text("plan 1: ").1.map(it => copy it))
}

test "a plan is executed a step at a time, and each step is logged" {
  var desk = desk_executing()
  expect desk.carry_out(1, "OPEN BATCH-B")
    == "  step 1 recorded\nOK read back: STEP 2 OPEN UPS-A-OUT"
  expect desk.send("cy", "STATUS").lines() == [
    "  racks take 51001 W, and sources give 51001 W",
    "  plan 1 by ann (being executed by ann): Service UPS A",
    "OK read back: STEP 2 OPEN UPS-A-OUT",
  ]
  expect desk.send("cy", "SHOW 1").contains("BATCH-B (recorded)\n  STEP 2 OPEN UPS-A-OUT\n")

  _ = desk.carry_out(2, "OPEN UPS-A-OUT")
  expect desk.carry_out(3, "CLOSE BYPASS-A") == "  step 3 recorded\nOK plan 1 is completed"
  expect desk.send("cy", "TRACE").contains("cable BYPASS-A closed, 25501 W")
  expect desk.history()[1..] == [
    "bob approved version 3.1",
    "ann started executing",
    "ann read back STEP 1 OPEN BATCH-B",
    "ann recorded STEP 1 OPEN BATCH-B",
    "ann read back STEP 2 OPEN UPS-A-OUT",
    "ann recorded STEP 2 OPEN UPS-A-OUT",
    "ann read back STEP 3 CLOSE BYPASS-A",
    "ann recorded STEP 3 CLOSE BYPASS-A",
    "ann completed the plan",
  ]
}

test "only the exact words get a go-ahead, and wrong ones withdraw it" {
  var desk = desk_executing()
  if each(false, true) { _ = desk.send("ann", "READBACK 1 STEP 1 OPEN BATCH-B") }
  words = each(
    "STEP 1 CLOSE BATCH-B",
    "STEP 2 OPEN BATCH-B",
    "STEP 2 OPEN UPS-A-OUT",
    "STEP 1 OPEN BATCH-",
    "STEP 1 OPEN BATCH-B NOW",
    "STEP 1  OPEN BATCH-B",
    "step 1 open batch-b",
  )
  expect desk.send("ann", "READBACK 1 {words}")
    == "ERR mismatch don't operate, and read back: STEP 1 OPEN BATCH-B"
  expect desk.send("ann", "DONE 1 1") == "ERR unread"
  expect desk.history().last() == "ann misread step 1"
}

test "a word that follows a tab is part of the read-back" {
  var desk = desk_executing()
  expect desk.send("ann", "READBACK 1\tNOT STEP 1 OPEN BATCH-B").starts_with("ERR mismatch")
  expect desk.send("ann", "READBACK 1\tSTEP 1 OPEN BATCH-B").starts_with("OK go ahead")
}

test "steps are recorded in order, once, and by the operator" {
  var desk = desk_executing()
  expect desk.send("bob", "READBACK 1 STEP 1 OPEN BATCH-B") == "ERR operator"
  _ = desk.send("ann", "READBACK 1 STEP 1 OPEN BATCH-B")
  expect desk.send("bob", "DONE 1 1") == "ERR operator"
  expect desk.send("ann", "DONE 1 {each(0, 2)}") == "ERR order"
  expect desk.send("ann", "DONE 1 1").starts_with("  step 1 recorded")
  expect desk.send("ann", "DONE 1 2") == "ERR unread"

  _ = desk.send("ann", "READBACK 1 STEP 2 OPEN UPS-A-OUT")
  expect desk.send("ann", "DONE 1 1") == "  step 1 was already recorded\nOK waiting for DONE 1 2"
}

test "a plan starts only with a current approval, and while no other is underway" {
  var desk = desk_executing()
  desk.write_plan(2, ["OPEN CHAT-A"])
  expect desk.send("ann", "START 2") == "ERR unapproved"
  expect desk.approve(2) == "OK plan 2 approved"
  expect desk.send("ann", "READBACK 2 STEP 1 OPEN CHAT-A") == "ERR unstarted"
  expect desk.send("ann", "START 2") == "ERR busy"

  _ = desk.carry_out(1, "OPEN BATCH-B")
  expect desk.send("cy", "ABORT 1") == "OK plan 1 is aborted"
  expect desk.send("ann", "START 2") == "ERR stale"
  expect desk.approve(2) == "OK plan 2 approved"
  expect desk.send("cy", "START 2") == "OK read back: STEP 1 OPEN CHAT-A"
}

test "a plan can't be edited, approved or started while it's executed, or once it has ended" {
  var desk = desk_executing()
  (person, line) = each(("ann", "DROP 1 3"), ("bob", "APPROVE 1 3.1"), ("cy", "START 1"))
  expect desk.send(person, line) == "ERR executing"
  _ = desk.send("cy", "ABORT 1")
  for late in [line, "READBACK 1 STEP 1 OPEN BATCH-B", "DONE 1 1", "ABORT 1", "CHECK 1"] {
    expect desk.send(person, late) == "ERR ended"
  }
}

// ## Unexpected changes

test "an unexpected change suspends the plan, until a second person approves the rest" {
  var desk = desk_executing()
  _ = desk.carry_out(1, "OPEN BATCH-B")
  _ = desk.send("ann", "READBACK 1 STEP 2 OPEN UPS-A-OUT")
  expect desk.send("cy", "REPORT CHAT-A OPEN").contains("plan 1 is suspended")
  for line in ["DONE 1 2", "READBACK 1 STEP 2 OPEN UPS-A-OUT", "START 1"] {
    expect desk.send("ann", line) == "ERR suspended"
  }

  reply = desk.send("bob", "CHECK 1")
  expect reply.lines()[1] == "  CAUTION protected rack CHAT has all 27001 W on CHAT-B"
  expect reply.lines()[2] == "  STEP 2 OPEN UPS-A-OUT" and reply.ends_with("OK safe, version 3.3")
  expect desk.send("ann", "APPROVE 1 3.3") == "ERR second"
  expect desk.send("bob", "APPROVE 1 3.3") == "OK plan 1 approved and resumed"

  // The earlier read-back no longer counts.
  expect desk.send("ann", "DONE 1 2") == "ERR unread"
  _ = desk.send("ann", "REPORT UPS-A-OUT CLOSED")
  expect desk.carry_out(2, "OPEN UPS-A-OUT").starts_with("  step 2 recorded")
  expect desk.history()[6..9]
    == ["cy suspended the plan", "bob approved version 3.3", "bob resumed the plan"]
}

test "a breaker that goes back doesn't lift the suspension" {
  var desk = desk_executing()
  for position in ["OPEN", "CLOSED"] { _ = desk.send("cy", "REPORT CHAT-A {position}") }
  expect desk.mode(1) == "suspended"
}

test "a plan whose remaining steps have become unsafe stays suspended until they're mended" {
  var desk = desk_executing()
  _ = desk.carry_out(1, "OPEN BATCH-B")
  _ = desk.send("cy", "REPORT CHAT-B OPEN")
  expect desk.send("bob", "APPROVE 1 3.3") == "ERR unsafe"

  expect desk.send("ann", each("DROP 1 1", "INSERT 1 1 CLOSE CHAT-B")) == "ERR step"
  expect desk.send("ann", "INSERT 1 2 CLOSE CHAT-B").ends_with("OK step 2 added")
  expect desk.mode(1) == "suspended"
  expect desk.approve(1) == "OK plan 1 approved and resumed"
  expect desk.carry_out(2, "CLOSE CHAT-B").ends_with("read back: STEP 3 OPEN UPS-A-OUT")
}

test "a suspended plan keeps other plans from starting" {
  var desk = desk_executing()
  _ = desk.send("cy", "REPORT CHAT-B OPEN")
  desk.write_plan(2, ["CLOSE CHAT-B"])
  expect desk.approve(2) == "OK plan 2 approved"
  expect desk.send("ann", "START 2") == "ERR busy"
}

test "the next step's own change is expected only after its read-back" {
  var early = desk_executing(), in_turn = desk_executing()
  _ = early.send("cy", "REPORT BATCH-B OPEN")
  expect early.mode(1) == "suspended" and early.approve(1) == "unsafe"

  _ = in_turn.send("ann", "READBACK 1 STEP 1 OPEN BATCH-B")
  expect in_turn.send("cy", "REPORT BATCH-B OPEN").starts_with("  step 1 recorded")
  expect in_turn.send("ann", "DONE 1 1")
    == "  step 1 was already recorded\nOK read back: STEP 2 OPEN UPS-A-OUT"
}

test "a report that changes nothing suspends nothing" {
  var desk = desk_executing()
  _ = desk.send("cy", "REPORT TIE OPEN")
  expect desk.mode(1) == "being executed by ann"
}

test "an edited site suspends the plan, and its new loads count" {
  var desk = desk_executing()
  desk.restart(samples.site_file.replace("24000", "30001"))
  expect desk.mode(1) == "suspended" and desk.approve(1) == "unsafe"
}

// ## Unconfirmed breakers

const read_back_a = "READBACK 1 STEP 1 OPEN PHOTOS-A"
const read_back_b = "READBACK 2 STEP 1 OPEN PHOTOS-B"
const unconfirmed = "ERR unconfirmed REPORT whether PHOTOS-A is OPEN or CLOSED"

// Plans 1 and 2 are approved, and each opens one of PHOTOS's feeds. Ann has started plan 1.
fn desk_with_rival_plans() -> Desk {
  var desk = Desk()
  desk.write_plan(1, ["OPEN PHOTOS-A"])
  desk.write_plan(2, ["OPEN PHOTOS-B"])
  for id in [1, 2] { expect desk.approve(id) == "OK plan {id} approved" }
  expect desk.send("ann", "START 1") == "OK read back: STEP 1 OPEN PHOTOS-A"
  desk
}

fn Desk.switch_to_plan_2(edit self) {
  expect @send("bob", "ABORT 1") == "OK plan 1 is aborted"
  expect @send("bob", "START 2") == "OK read back: STEP 1 OPEN PHOTOS-B"
}

test "a step that's aborted after its go-ahead holds up the rack's other feed" {
  var desk = desk_with_rival_plans()
  expect desk.send("ann", read_back_a).starts_with("OK go ahead")
  desk.switch_to_plan_2()
  expect desk.send("bob", read_back_b) == unconfirmed
  expect desk.send("bob", "STATUS").starts_with("  UNCONFIRMED PHOTOS-A\n")

  expect desk.send("ann", "REPORT PHOTOS-A OPEN").ends_with("\nOK PHOTOS-A is now open")
  expect desk.mode(2) == "suspended"
  expect not desk.send("bob", "STATUS").contains("UNCONFIRMED")
  expect desk.send("bob", "CHECK 2").ends_with("OK UNSAFE at 1 step")
}

test "a report of the position on record confirms a breaker, and the approval still holds" {
  var desk = desk_with_rival_plans()
  _ = desk.send("ann", read_back_a)
  desk.switch_to_plan_2()
  before = desk.send("bob", "LOG")
  expect desk.send("bob", "READBACK 2 WRONG") == unconfirmed
  expect desk.send("ann", "READBACK 2 WRONG") == "ERR operator"
  expect desk.send("bob", "REPORT CHAT-A CLOSED") == "OK CHAT-A was already closed"
  expect desk.send("bob", read_back_b) == unconfirmed
  expect desk.send("bob", "DONE 2 1") == "ERR unread"
  expect desk.send("bob", "LOG") == before

  for _ in 0..2 {
    expect desk.send("ann", "REPORT PHOTOS-A CLOSED") == "OK PHOTOS-A was already closed"
    log = desk.send("bob", "LOG")
    expect log.ends_with(" ann confirmed PHOTOS-A closed\nOK")
    expect log.lines().size == before.lines().size + 1
  }

  expect desk.send("bob", "CHECK 2").ends_with("OK safe, version 1.1")
  expect desk.send("bob", read_back_b).starts_with("OK go ahead")
}

test "neither a wrong read-back nor a report before the stop takes the doubt away" {
  var desk = desk_with_rival_plans()
  _ = desk.send("ann", read_back_a)
  expect desk.send("ann", "READBACK 1 WRONG").starts_with("ERR mismatch")
  _ = desk.send("bob", "REPORT PHOTOS-A CLOSED")
  expect desk.approve(2) == "OK plan 2 approved"  // That REPORT has voided its approval.
  desk.switch_to_plan_2()
  expect desk.send("bob", read_back_b) == unconfirmed
}

test "the report that suspends a plan confirms its own breaker" {
  var desk = desk_with_rival_plans()
  for line in [read_back_a, "READBACK 1 WRONG"] { _ = desk.send("ann", line) }
  for (line, mode) in [("REPORT PHOTOS-A OPEN", "suspended"), ("ABORT 1", "aborted")] {
    _ = desk.send("bob", line)
    expect desk.mode(1) == mode and not desk.send("bob", "STATUS").contains("UNCONFIRMED")
  }
}

test "a step that never had a go-ahead leaves no doubt" {
  var desk = desk_with_rival_plans()
  _ = desk.send("ann", "READBACK 1 WRONG")
  desk.switch_to_plan_2()
  expect desk.send("bob", read_back_b).starts_with("OK go ahead")
}

test "a step that's suspended and then dropped still holds up its own plan" {
  var desk = desk_with_rival_plans()
  _ = desk.send("ann", read_back_a)
  _ = desk.send("bob", "REPORT BATCH-B OPEN")
  for line in ["DROP 1 1", "ADD 1 OPEN PHOTOS-B"] { _ = desk.send("ann", line) }
  _ = desk.send("bob", "CHECK 1")
  expect desk.send("bob", "APPROVE 1 3.2") == "OK plan 1 approved and resumed"
  expect desk.send("ann", "READBACK 1 STEP 1 OPEN PHOTOS-B") == unconfirmed

  _ = desk.send("ann", "REPORT PHOTOS-A CLOSED")
  expect desk.carry_out(1, "OPEN PHOTOS-B").ends_with("OK plan 1 is completed")
}

// ## Takeovers

const read_back_2 = "READBACK 1 STEP 2 OPEN UPS-A-OUT"

fn desk_with_bypass_plan() -> Desk {
  var desk = Desk()
  _ = desk.send("ann", "PLAN Put UPS A on bypass")
  for step in ["CLOSE BYPASS-A", "OPEN UPS-A-OUT", "OPEN UPS-A-IN"] {
    _ = desk.send("ann", "ADD 1 {step}")
  }

  expect desk.approve(1) == "OK plan 1 approved"
  desk
}

// Ann has recorded step 1.
fn desk_at_change_of_shift() -> Desk {
  var desk = desk_with_bypass_plan()
  _ = desk.send("ann", "START 1")
  _ = desk.carry_out(1, "CLOSE BYPASS-A")
  desk
}

test "whoever takes a plan over carries it on, and the old operator can't" {
  var desk = desk_at_change_of_shift()
  expect desk.send("cat", "TAKEOVER 1").lines() == [
    "  TRANSFER supplies are joined until BYPASS-A or UPS-A-OUT opens",
    "  racks take 66001 W, and sources give 66001 W",
    "  plan 1 by ann (being executed by cat): Put UPS A on bypass",
    "OK read back: STEP 2 OPEN UPS-A-OUT",
  ]
  expect desk.history().last() == "cat took over from ann"
  for line in [read_back_2, "DONE 1 2"] { expect desk.send("ann", line) == "ERR operator" }
  expect desk.send("cat", "DONE 1 2") == "ERR unread"

  for line in [read_back_2, "DONE 1 2", "READBACK 1 STEP 3 OPEN UPS-A-IN"] {
    _ = desk.send("cat", line)
  }

  expect desk.send("cat", "DONE 1 3") == "  step 3 recorded\nOK plan 1 is completed"
  for person in ["ann", "cat"] { expect desk.send(person, "TAKEOVER 1") == "ERR ended" }
}

test "a suspended plan that's taken over keeps its author and its CHECK, and stays suspended" {
  var desk = desk_at_change_of_shift()
  _ = desk.send("bob", "REPORT BATCH-B OPEN")
  expect desk.send("bob", "CHECK 1").ends_with("OK safe, version 3.3")
  expect desk.send("cat", "TAKEOVER 1")
    .ends_with("OK plan 1 is suspended, until its remaining steps are approved again")
  expect desk.send("cat", read_back_2) == "ERR suspended"
  expect desk.send("cat", "DROP 1 3") == "ERR author"

  expect desk.send("bob", "APPROVE 1 3.3") == "OK plan 1 approved and resumed"
  expect desk.send("ann", read_back_2) == "ERR operator"
  expect desk.send("cat", read_back_2).starts_with("OK go ahead")
}

test "only a plan that's underway can be taken over, and that voids no other's approval" {
  var desk = desk_with_bypass_plan()
  desk.write_plan(2, ["OPEN BATCH-B"])
  for id in [1, 2] { expect desk.send("cat", "TAKEOVER {id}") == "ERR unstarted" }
  expect desk.send("cat", "TAKEOVER 9") == "ERR plan"

  expect desk.approve(2) == "OK plan 2 approved"
  _ = desk.send("ann", "START 1")
  expect desk.send("cat", "TAKEOVER 2") == "ERR unstarted"
  expect desk.send("cat", "takeover 1").ends_with("OK read back: STEP 1 CLOSE BYPASS-A")
  _ = desk.send("cat", "ABORT 1")
  expect desk.send("cat", "TAKEOVER 1") == "ERR ended"
  expect desk.send("cat", "START 2") == "OK read back: STEP 1 OPEN BATCH-B"
}

test "the operator's own TAKEOVER changes nothing, not even a go-ahead" {
  var desk = desk_at_change_of_shift()
  _ = desk.send("ann", each("STATUS", read_back_2, "REPORT BATCH-B OPEN"))
  (status, log) = (desk.send("ann", "STATUS"), desk.send("ann", "LOG"))
  expect desk.send("ann", "TAKEOVER 1") == status
  expect desk.send("ann", "STATUS") == status and desk.send("ann", "LOG") == log
}

test "a go-ahead doesn't pass to the new operator, or come back to the old one" {
  var desk = desk_at_change_of_shift()
  _ = desk.send("ann", read_back_2)
  for person in ["cat", "ann"] {
    expect desk.send(person, "TAKEOVER 1").ends_with("OK read back: STEP 2 OPEN UPS-A-OUT")
    expect desk.send(person, "DONE 1 2") == "ERR unread"
    if each(false, true) {
      expect desk.send(person, read_back_2).starts_with("OK go ahead")
    }
  }
}

test "a breaker that the old operator has thrown is an unexpected change" {
  var desk = desk_at_change_of_shift()
  _ = desk.send("ann", read_back_2)
  _ = desk.send("cat", "TAKEOVER 1")
  expect desk.send("ann", "REPORT UPS-A-OUT OPEN").ends_with("OK UPS-A-OUT is now open")
  expect desk.mode(1) == "suspended"
}

test "the old operator's go-ahead still holds up the rack's other feed if the plan is stopped" {
  var desk = desk_with_rival_plans()
  _ = desk.send("ann", read_back_a)
  expect not desk.send("cat", "TAKEOVER 1").contains("UNCONFIRMED")
  desk.switch_to_plan_2()
  expect desk.send("bob", read_back_b) == unconfirmed

  expect desk.send("cat", "TAKEOVER 2").starts_with("  UNCONFIRMED PHOTOS-A\n")
  expect desk.send("cat", read_back_b) == unconfirmed
}
