import ./samples

// Returns the load on each live unit and on each cable that supplies one, by name.
fn loads_after(moved: [Str]) -> Map<Text, Int> {
  site = samples.site()
  flow = trace(site, samples.closed_after(moved))
  var loads = Map<Text, Int>()
  for index, unit in site.units { loads[unit.name] = flow.unit_load(index) else continue }
  for index, cable in site.cables {
    loads[cable.breaker] = flow.cable_load(site, index) else continue
  }

  loads
}

test "a dual-fed rack draws half on each feed, and the first takes the odd watt" {
  loads = loads_after([])
  expect loads.get("UTILITY-A") == 25_501 and loads.get("UPS-A-OUT") == 25_501
  expect loads.get("UTILITY-B") == 40_500 and loads.get("PDU-B") == 40_500
  expect loads.get("GENERATOR") == 0 and not loads.has("TIE")
}

test "when one side goes dead, its racks move to the other" {
  loads = loads_after(["UPS-A-IN"])
  expect not loads.has("UPS-A") and not loads.has("PDU-A") and not loads.has("UPS-A-OUT")
  expect loads.get("UTILITY-A") == 0 and loads.get("UPS-B") == 66_001
}

test "a tie carries power either way" {
  (main, survivor, carried) = each(("MAIN-A", "UTILITY-B", 25_501), ("MAIN-B", "UTILITY-A", 40_500))
  loads = loads_after([main, "TIE"])
  expect loads.get("TIE") == carried and loads.get(survivor) == 66_001
}

test "a rack doesn't pass power from one feed to the other" {
  expect not loads_after(["MAIN-A"]).has("PDU-A")
}

test "a rack with no live feed draws nothing" {
  site = samples.site()
  flow = trace(site, samples.closed_after(["UPS-B-OUT", "CHAT-A"]))
  expect flow.racks.map(rack => rack.watts()) == [24_000, 0, 0]
  expect flow.racks.map(rack => rack.is_powered()) == [true, false, false]
  expect flow.supplied_load() == 24_000 and flow.source_draw(site) == 24_000
}
