import ./desk { Desk, desk_with_plan }
import ./samples

test "STATUS gives the totals, and any hazards" {
  var desk = Desk()
  expect desk.send("ann", "status").lines()
    == ["  racks take 66001 W, and sources give 66001 W", "OK no plan is underway"]

  desk.restart(samples.site_file.replace("15000", "20001"))
  expect desk.send("ann", "STATUS").lines()[0]
    == "  HAZARD cable BATCH-B carries 20001 W, and is rated 20000 W"
}

test "TRACE lists every source, unit, cable and rack" {
  var desk = Desk()
  reply = desk.send("ann", "TRACE")
  expect reply.lines().size == 9 + 14 + 3 + 2
  expect reply.lines().has(
    each(
      "  source UTILITY-A 25501 W of 200000 W",
      "  unit UPS-B 40500 W of 60000 W",
      "  cable TIE open",
      "  cable UPS-A-OUT closed, 25501 W of 65000 W",
      "  protected rack CHAT has two feeds from separate sources",
      "    cable CHAT-B closed, 13500 W of 30000 W",
      "  rack BATCH has all 15000 W on BATCH-B",
    )
  )
}

test "an edited site file doesn't move the breakers that are known" {
  var desk = Desk()
  desk.restart(samples.site_file.replace(`"open"`, `"closed"`).replace("GEN-A", "GEN-1"))
  reply = desk.send("ann", "TRACE")
  expect reply.contains("cable TIE open") and reply.contains("cable GEN-1 closed")
}

test "HELP gives each command's arguments, and the wrong ones are refused" {
  var desk = Desk()
  expect desk.send("ann", "HELP").contains("  PLAN title  ")
  expect desk.send("ann", each("PLAN", "STATUS now")) == "ERR usage"
  expect desk.send("ann", "PLAN a\tb") == "ERR title"
}

test "CHECK rehearses every step, and counts those that fail" {
  var desk = desk_with_plan(["OPEN UPS-A-OUT", "CLOSE BYPASS-A"])
  expect desk.send("bob", "CHECK 1").lines() == [
    "  plan 1 by ann (planning): Service UPS A",
    "  STEP 1 OPEN UPS-A-OUT",
    "    HAZARD UPS-B carries 66001 W, and is rated 60000 W",
    "    HAZARD cable UPS-B-OUT carries 66001 W, and is rated 65000 W",
    "    PHOTOS loses redundancy, and has all 24000 W on PHOTOS-B",
    "    CHAT loses redundancy, and has all 27001 W on CHAT-B",
    "    racks take 66001 W, and sources give 66001 W",
    "  STEP 2 CLOSE BYPASS-A",
    "    PHOTOS now has two feeds from separate sources",
    "    CHAT now has two feeds from separate sources",
    "    racks take 66001 W, and sources give 66001 W",
    "OK UNSAFE at 1 step",
  ]

  _ = desk.send("ann", "INSERT 1 1 OPEN BATCH-B")
  expect desk.send("bob", "CHECK 1").ends_with("\nOK safe, version 3.1")
}

test "CHECK doesn't call a plan with no steps safe" {
  var desk = desk_with_plan([])
  expect desk.send("bob", "CHECK 1") == "ERR empty"
}

test "CHECK notices a breaker that has left the site" {
  var desk = desk_with_plan(["OPEN BATCH-B"])
  desk.restart(samples.site_file.replace("BATCH-B", "BATCH-2"))
  reply = desk.send("bob", "CHECK 1")
  expect reply.contains("MISTAKE the site no longer has BATCH-B")
  expect reply.ends_with("OK UNSAFE at 1 step")
}

test "CHECK lists ten racks of a kind, and counts the rest" {
  site_file = samples.site_file_with_racks(11, is_protected: false, feed_fields: `"from": "PDU-B"`)
  var desk = Desk(site_file)
  desk.write_plan(1, ["OPEN UPS-B-OUT"])
  expect desk.send("bob", "CHECK 1")
    .contains("R9 loses power\n    and 2 more racks lose power\n    PHOTOS loses redundancy")
}

// Returns what CHECK says between the plan's line and its first step, and then its verdict.
fn Desk.cautions(edit self) -> List<Text> {
  reply = @send("bob", "CHECK 1")
  lines = reply.cut_text("\n  STEP ").0.lines()[1..].map(line => copy line)
  lines + [reply.lines().last() else panic("there's no reply")]
}

test "CHECK begins with the protected racks that have already lost redundancy, worst first" {
  var desk = desk_with_plan(["OPEN BATCH-B"])
  expect not desk.send("bob", "CHECK 1").contains("CAUTION")
  _ = desk.approve(1)
  _ = desk.send("ann", "START 1")
  _ = desk.send("bob", "REPORT CHAT-B OPEN")
  expect desk.cautions()
    == ["  CAUTION protected rack CHAT has all 27001 W on CHAT-A", "OK safe, version 1.2"]

  for breaker in ["PHOTOS-B", "CHAT-A"] { _ = desk.send("bob", "REPORT {breaker} OPEN") }
  expect desk.cautions() == [
    "  CAUTION protected rack CHAT has no power",
    "  CAUTION protected rack PHOTOS has all 24000 W on PHOTOS-A",
    "OK UNSAFE at 1 step",
  ]
}

test "in a transfer, CHECK's cautions go by what TRACE shows" {
  var desk = Desk(samples.site_file_with_transfers(`[["MAIN-A", "TIE", "MAIN-B"]]`))
  _ = desk.send("bob", "REPORT TIE CLOSED")
  desk.write_plan(1, ["OPEN MAIN-A"])
  expect desk.cautions() == [
    "  CAUTION protected rack PHOTOS has two feeds that both depend on BOARD-B",
    "  CAUTION protected rack CHAT has two feeds that both depend on BOARD-B",
    "OK safe, version 1.2",
  ]
}

test "TRACE can look ahead to any step of a plan" {
  var desk = desk_with_plan(["OPEN BATCH-B", "OPEN UPS-A-IN"])
  expect desk.send("bob", "TRACE 1 0") == desk.send("bob", "TRACE")
  expect desk.send("bob", "TRACE 1 1").contains("unit UPS-B 25500 W of 60000 W")
  expect desk.send("bob", "TRACE 1 2").contains("unit UPS-A supplies nothing")
  expect desk.send("bob", "TRACE 1 3") == "ERR step"
}

test "SHOW lists a plan's steps" {
  var desk = desk_with_plan(["OPEN BATCH-B", "CLOSE BATCH-B"])
  expect desk.send("bob", "SHOW 1").lines()[1..]
    == ["  STEP 1 OPEN BATCH-B", "  STEP 2 CLOSE BATCH-B", "OK"]
  expect desk.send("bob", "SHOW 2") == "ERR plan"
}

test "PLANS lists the latest hundred, and can go further back" {
  var desk = Desk()
  for id in 1..=102 { desk.write_plan(id, []) }
  reply = desk.send("bob", "PLANS")
  expect reply.lines().size == 101 and reply.starts_with("  plan 3 by ann")
  expect desk.send("bob", "PLANS 3").lines().size == 3
}

test "LOG lists the latest hundred entries, and HISTORY only a plan's" {
  var desk = desk_with_plan([])
  for _ in 0..50 {
    for position in ["OPEN", "CLOSED"] { _ = desk.send("cy", "REPORT BATCH-B {position}") }
  }

  reply = desk.send("bob", "LOG")
  expect reply.lines().size == 101
  expect reply.lines()[0] == "  3 1970-01-01T00:00:00.000Z cy reported BATCH-B open"

  created = "  2 1970-01-01T00:00:00.000Z plan 1: ann began the plan"
  expect desk.send("bob", "LOG 3").lines()[1..] == [created, "OK"]
  expect desk.send("bob", "HISTORY 1").lines() == [created, "OK"]
  expect desk.send("bob", "HISTORY 1 2") == "OK"
  expect desk.send("bob", "HISTORY 2") == "ERR plan"
}
