import ./desk { Desk }
import ./samples

test "STATUS gives the totals, and any hazards" {
  var desk = Desk()
  expect desk.send("ann", "status") == "  racks take 66001 W, and sources give 66001 W\nOK"

  desk.restart(samples.site_file.replace("15000", "20001"))
  expect desk.send("ann", "STATUS").lines()[0]
    == "  HAZARD cable BATCH-B carries 20001 W, and is rated 20000 W"
}

test "TRACE lists every source, unit, cable and rack" {
  var desk = Desk()
  reply = desk.send("ann", "TRACE")
  expect reply.lines().size == 9 + 14 + 3 + 2
  expect reply.lines().has(
    each(
      "  source UTILITY-A 25501 W of 200000 W",
      "  unit UPS-B 40500 W of 60000 W",
      "  cable TIE open",
      "  cable UPS-A-OUT closed, 25501 W of 65000 W",
      "  protected rack CHAT has two feeds from separate sources",
      "    cable CHAT-B closed, 13500 W of 30000 W",
      "  rack BATCH has all 15000 W on BATCH-B",
    )
  )
}

test "an edited site file doesn't move the breakers that are known" {
  var desk = Desk()
  desk.restart(samples.site_file.replace(`"open"`, `"closed"`).replace("GEN-A", "GEN-1"))
  reply = desk.send("ann", "TRACE")
  expect reply.contains("cable TIE open") and reply.contains("cable GEN-1 closed")
}

test "HELP gives each command's arguments, and the wrong ones are refused" {
  var desk = Desk()
  expect desk.send("ann", "HELP").contains("  PLAN title  ")
  expect desk.send("ann", each("PLAN", "STATUS now")) == "ERR usage"
  expect desk.send("ann", "PLAN a\tb") == "ERR title"
}
