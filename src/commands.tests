import ./desk { Desk, desk_with_plan }

// ## Planning

test "adding a step shows what it does, after the steps before it" {
  var desk = desk_with_plan([])
  expect desk.send("ann", "ADD 1 OPEN UPS-A-OUT").lines() == [
    "  STEP 1 OPEN UPS-A-OUT",
    "    HAZARD UPS-B carries 66001 W, and is rated 60000 W",
    "    HAZARD cable UPS-B-OUT carries 66001 W, and is rated 65000 W",
    "    PHOTOS loses redundancy, and has all 24000 W on PHOTOS-B",
    "    CHAT loses redundancy, and has all 27001 W on CHAT-B",
    "    racks take 66001 W, and sources give 66001 W",
    "OK step 1 added",
  ]
  expect desk.send("ann", "add 1 open BATCH-B").lines() == [
    "  STEP 2 OPEN BATCH-B",
    "    BATCH loses power",
    "    racks take 51001 W, and sources give 51001 W",
    "OK step 2 added",
  ]
  expect desk.send("ann", "ADD 1 OPEN BATCH-B").contains("MISTAKE BATCH-B is already open")
}

test "steps can be inserted and dropped, and planning moves no real breaker" {
  var desk = desk_with_plan(["OPEN UPS-A-OUT", "CLOSE TIE"])
  expect desk.send("ann", "INSERT 1 1 OPEN BATCH-B").ends_with("OK step 1 added")
  expect desk.send("ann", "DROP 1 3") == "OK step 3 dropped"
  expect desk.state.plan(PlanId(1)).steps.map(step => step.text())
    == ["OPEN BATCH-B", "OPEN UPS-A-OUT"]
  expect desk.send("ann", "TRACE") == Desk().send("ann", "TRACE")
}

test "an edit that's refused is told why" {
  var desk = desk_with_plan(["OPEN BATCH-B"])
  (person, line, code) = each(
    ("bob", "ADD 1 OPEN CHAT-A", "author"),
    ("bob", "DROP 1 1", "author"),
    ("ann", "ADD 2 OPEN CHAT-A", "plan"),
    ("ann", "ADD 1 OPEN CHAT-C", "breaker"),
    ("ann", "ADD 1 OPEN chat-a", "breaker"),
    ("ann", "ADD 1 SHUT CHAT-A", "usage"),
    ("ann", "ADD 99999999999999999999 OPEN CHAT-A", "usage"),
    ("ann", "INSERT 1 0 OPEN CHAT-A", "step"),
    ("ann", "INSERT 1 3 OPEN CHAT-A", "step"),
    ("ann", "DROP 1 0", "step"),
    ("ann", "DROP 1 2", "step"),
  )
  expect desk.send(person, line) == "ERR {code}"
}

test "a plan has 500 steps at most" {
  var desk = desk_with_plan(List.filled(500, "OPEN BATCH-B"))
  expect desk.send("ann", "ADD 1 OPEN CHAT-A") == "ERR long"
}

// ## Approval

test "it takes a second person to approve a plan" {
  var desk = desk_with_plan(["OPEN BATCH-B"])
  for person in ["ann", "bob"] { _ = desk.send(person, "CHECK 1") }
  expect desk.send("ann", "APPROVE 1 1.1") == "ERR second"
  expect desk.send("bob", "APPROVE 1 1.1") == "OK plan 1 approved"
  expect desk.mode(1) == "approved by bob"
  expect desk.send("cy", "HISTORY 1").contains("plan 1: bob approved version 1.1")
}

test "an unsafe or empty plan isn't approved, even with its version guessed" {
  var desk = desk_with_plan([])
  expect desk.send("bob", "APPROVE 1 0.1") == "ERR empty"
  _ = desk.send("ann", "ADD 1 {each("OPEN UPS-A-OUT", "CLOSE TIE", "CLOSE MAIN-A")}")
  expect desk.send("bob", "APPROVE 1 1.1") == "ERR unsafe"
}

test "an approval is refused if anything has changed since the approver's CHECK" {
  var desk = desk_with_plan(["OPEN BATCH-B", "OPEN CHAT-A"])
  expect desk.send("bob", "CHECK 1").ends_with("version 2.1")
  line = each("ADD 1 OPEN PHOTOS-A", "DROP 1 2", "REPORT PHOTOS-B OPEN")
  expect not desk.send("ann", line).starts_with("ERR")
  expect desk.send("bob", "APPROVE 1 2.1") == "ERR changed"
}

test "an edit or a breaker change voids an approval" {
  var desk = desk_with_plan(["OPEN BATCH-B"])
  expect desk.approve(1) == "OK plan 1 approved"
  _ = desk.send("ann", "ADD 1 CLOSE BATCH-B")
  expect desk.mode(1) == "planning"

  expect desk.approve(1) == "OK plan 1 approved"
  _ = desk.send("cy", "REPORT CHAT-A OPEN")
  expect desk.mode(1) == "approval out of date"
  expect desk.approve(1) == "OK plan 1 approved"
}

// ## Reports

test "a report is recorded even if it's unsafe, and plans are rehearsed from there" {
  var desk = desk_with_plan(["OPEN CHAT-B"])
  expect desk.send("cy", "REPORT UPS-A-IN OPEN").lines() == [
    "  HAZARD UPS-B carries 66001 W, and is rated 60000 W",
    "  HAZARD cable UPS-B-OUT carries 66001 W, and is rated 65000 W",
    "  racks take 66001 W, and sources give 66001 W",
    "OK UPS-A-IN is now open",
  ]
  expect desk.send("cy", "REPORT UPS-A-IN open") == "OK UPS-A-IN was already open"
  expect desk.send("cy", "REPORT UPS-C-IN OPEN") == "ERR breaker"
  expect desk.send("ann", "CHECK 1").contains("HAZARD protected rack CHAT has no power")
}
