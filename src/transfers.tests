import random
import ./desk { Desk }
import ./model { Model }
import ./samples

fn transfer_after(moved: [Str], listed: Str) -> Transfer? {
  site = sites.parse(samples.site_file_with_transfers(listed))
  find(site, samples.closed_after(moved))
}

test "the site is in a transfer only if opening each breaker parts the supplies, and kills no unit" {
  bypass = `[["BYPASS-A", "UPS-A-OUT"]]`
  expect transfer_after(["BYPASS-A"], bypass) == ["BYPASS-A", "UPS-A-OUT"]
  expect transfer_after([], bypass) is none
  expect transfer_after(["BYPASS-A", "TIE"], bypass) is none
  expect transfer_after(["BYPASS-A"], `[["BYPASS-A", "MAIN-A"]]`) is none
  expect transfer_after(["TIE"], `[["UPS-A-IN", "UPS-A-OUT"]]`) is none
  expect transfer_after(["BYPASS-A", "MAIN-A"], bypass) is none  // This ring is dead.
}

test "of the transfers that fit, the first listed counts" {
  listed = `[["TIE", "GEN-A"], ["TIE", "UPS-B-IN"], ["MAIN-B", "MAIN-A"], ["TIE", "MAIN-A"]]`
  expect transfer_after(["TIE"], listed) == ["MAIN-B", "MAIN-A"]
}

// ## What's shown

const bypass_line = "TRANSFER supplies are joined until BYPASS-A or UPS-A-OUT opens"

fn site_file_with_bypass_rated(rating: Int) -> Text {
  samples.site_file.replace(`65000, "initially"`, "{rating}, \"initially\"")
}

test "a hazard that every way has is listed once, and the others say which way they're in" {
  var desk = Desk(site_file_with_bypass_rated(20_000))
  for breaker in ["PHOTOS-A", "PHOTOS-B", "CHAT-B"] {
    _ = desk.send("bob", "REPORT {breaker} OPEN")
  }

  summary: List<Text> = [
    "  {bypass_line}",
    "  HAZARD protected rack PHOTOS has no power",
    "  HAZARD cable BYPASS-A carries 27001 W, and is rated 20000 W, without UPS-A-OUT",
    "  racks take 42001 W, and sources give 42001 W",
  ]
  expect desk.send("bob", "REPORT BYPASS-A CLOSED")
    == "{summary.join("\n")}\nOK BYPASS-A is now closed"
  expect desk.send("bob", "STATUS") == "{summary.join("\n")}\nOK no plan is underway"
  expect desk.send("bob", "TRACE").ends_with("\n{summary.join("\n")}\nOK")
}

test "TRACE shows a transfer as if its first breaker were open" {
  (listed, idle, loaded) = each(
    (`[["BYPASS-A", "UPS-A-OUT"]]`, "BYPASS-A", "UPS-A-OUT"),
    (`[["UPS-A-OUT", "BYPASS-A"]]`, "UPS-A-OUT", "BYPASS-A"),
  )
  var desk = Desk(samples.site_file_with_transfers(listed))
  _ = desk.send("bob", "REPORT BYPASS-A CLOSED")
  reply = desk.send("bob", "TRACE")
  expect reply.contains("  cable {idle} closed, supplies nothing\n")
  expect reply.contains("  cable {loaded} closed, 25501 W of 65000 W\n")
  expect reply.contains("  TRANSFER supplies are joined until {idle} or {loaded} opens\n")
}

test "the limit of ten hazards covers all of a transfer's ways" {
  dark_racks = List.filled_by(9, i => {
    feed = `{"breaker": "R#-B", "from": "GENERATOR", "rating": 1, "initially": "open"}`
    `{"name": "R#", "draw": 1, "protected": true, "feeds": [FEED]},`
      .replace("FEED", feed)
      .replace("#", "{i}")
  })

  site_file = samples.site_file.replace(`"racks": [`, `"racks": [` + dark_racks.join(""))
  var desk = Desk(site_file.replace(`100000, "initially"`, `1, "initially"`))
  expect desk.send("bob", "REPORT TIE CLOSED").lines()[9..12] == [
    "  HAZARD protected rack R8 has no power",
    "  HAZARD cable TIE carries 25501 W, and is rated 1 W, without MAIN-A",
    "  and 1 more hazards",
  ]
  expect desk.send("bob", "TRACE").count("HAZARD") == 11
}

// ## Against the plain model

// Returns the hazards of each transfer that came up, in the plain model's groups.
fn compare_positions(seed: u32) -> List<List<List<Text>>> {
  var rng = random.new(seed), plain = Model.random(edit rng), compared = List<List<List<Text>>>()
  plain.list_transfers(edit rng)
  site = sites.parse(plain.site_file()) catch e { panic("the site isn't valid: {e}") }
  for _ in 0..20 {
    for (breaker, _) in plain.breakers() { plain.set(breaker, rng.below(5) > 0) }
    verdict = judge(site, Set<Name>.of(plain.breakers().filter(it => it.1).map(it => it.0)))
    expect verdict.transfer?.join(" ") == plain.transfer()?.join(" ")
    expect verdict.hazards.any(it => it is :parallel(_)) == plain.as_shown().is_joined()

    loads = plain.as_shown().loads() else continue
    for i, watts in loads.units { expect (verdict.flow.unit_load(i) else 0) == watts }
    for i, watts in loads.cables { expect (verdict.flow.cable_load(site, i) else 0) == watts }

    groups = plain.transfer_hazards(plain.transfer() else continue)
    var shown = verdict.hazards.map(hazard => hazard.text())
    for group in groups {
      expect shown.first_items(group.size).sorted() == group
      shown.remove_range(0, group.size)
    }

    expect shown.is_empty()
    compared.push(groups)
  }

  compared
}

test "transfers, their loads and their hazards agree with the plain model" (seed: u32) {
  _ = compare_positions(seed)
}

test "random positions are often in transfer, with each kind of hazard or none" {
  compared = List.filled_by(50, seed => compare_positions(u32(seed))).flat_map(it => copy it)
  expect compared.size >= 100
  expect compared.any(groups => groups.all(it => it.is_empty()))
  expect compared.any(groups => not groups[0].is_empty() and not groups[1].is_empty())

  // Two of three ways have the same hazard.
  expect compared.any(groups => {
    words = groups.flat_map(group => group.map(it => copy it.cut_text(", without").0))
    Set.of(words).size < words.size
  })
}
