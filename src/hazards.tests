import random
import ./model { Model }
import ./samples

fn hazards_at(site: Site, moved: [Str]) -> List<Hazard> {
  closed = samples.closed_after(moved)
  find(site, closed, supply.trace(site, closed))
}

fn hazards_after(moved: [Str]) -> List<Hazard> { hazards_at(samples.site(), moved) }

test "taking one UPS out overloads the other, unless load is shed first" {
  expect hazards_after([]) == []
  expect hazards_after(["UPS-A-OUT"])
    == [:unit_overload("UPS-B", 66_001, 60_000), :cable_overload("UPS-B-OUT", 66_001, 65_000)]
  expect hazards_after(["BATCH-B", "UPS-A-OUT"]) == []
}

test "only a protected rack has to stay powered" {
  expect hazards_after(["BATCH-B"]) == []
  expect hazards_after(["CHAT-A", "CHAT-B"]) == [:unpowered("CHAT")]
}

test "a cable may carry its rating, but not a watt more" {
  at_rating = sites.parse(samples.site_file.replace("27001", "30000"))
  over_rating = sites.parse(samples.site_file.replace("27001", "30001"))
  (opened, survivor): (Str, Name) = each(("CHAT-A", "CHAT-B"), ("CHAT-B", "CHAT-A"))
  expect hazards_at(at_rating, [opened]) == []
  expect hazards_at(over_rating, [opened]) == [:cable_overload(survivor, 30_001, 30_000)]
}

test "a source can be overloaded too" {
  small_generator = sites.parse(
    samples.site_file.replace(`"GENERATOR", "rating": 100000`, `"GENERATOR", "rating": 25500`)
  )
  expect hazards_at(small_generator, ["MAIN-A", "GEN-A"])
    == [:unit_overload("GENERATOR", 25_501, 25_500)]
}

test "two supplies can't be joined, even if they come from one source" {
  expect hazards_after(["TIE"]) == [:parallel("TIE")]
  expect hazards_after(["GEN-A"]) == [:parallel("GEN-A")]
  expect hazards_after(["BYPASS-A"]) == [:parallel("UPS-A-OUT")]
}

test "a bypass mustn't feed the UPS from behind" {
  expect hazards_after(["UPS-A-IN", "BYPASS-A"]) == [:backfeed("UPS-A-OUT")]
  expect hazards_after(["UPS-A-IN", "UPS-A-OUT", "BYPASS-A"]) == []
}

test "loads and hazards agree with the plain model, on random sites" (seed: u32) {
  var rng = random.new(seed), plain = Model.random(edit rng)
  site = sites.parse(plain.site_file())
  for _ in 0..20 {
    for (breaker, was_closed) in plain.breakers() {
      if rng.below(5) == 0 { plain.set(breaker, not was_closed) }
    }

    closed = plain.closed()
    flow = supply.trace(site, closed)
    found = find(site, closed, flow)
    expect found.is_empty() == plain.is_safe()
    expect found.any(hazard => hazard is :parallel(_)) == plain.is_joined()

    loads = plain.loads() else continue
    for i, watts in loads.units { expect (flow.unit_load(i) else 0) == watts }
    for i, watts in loads.cables { expect (flow.cable_load(site, i) else 0) == watts }
  }
}
