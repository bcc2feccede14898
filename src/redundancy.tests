import ./samples

fn changes_between(site: Site, before: [Str], after: [Str]) -> List<Text> {
  first = supply.trace(site, samples.closed_after(before))
  second = supply.trace(site, samples.closed_after(after))
  changes(site, first, second).map(change => change.text(site))
}

test "racks move onto their surviving feed, and back" {
  expect changes_between(samples.site(), [], ["UPS-B-OUT"]) == [
    "PHOTOS loses redundancy, and has all 24000 W on PHOTOS-A",
    "CHAT loses redundancy, and has all 27001 W on CHAT-A",
    "BATCH loses power",
  ]
  expect changes_between(samples.site(), ["UPS-B-OUT"], []) == [
    "PHOTOS now has two feeds from separate sources",
    "CHAT now has two feeds from separate sources",
    "BATCH now has all 15000 W on BATCH-B",
  ]
}

test "two live feeds from one source aren't redundant" {
  expect changes_between(samples.site(), [], ["MAIN-A", "TIE"]) == [
    "PHOTOS loses redundancy, and has two feeds that both depend on BOARD-B",
    "CHAT loses redundancy, and has two feeds that both depend on BOARD-B",
  ]
}

test "a site on one source loses redundancy when its paths have more in common" {
  // Here the bypass leads from one PDU to the other.
  site = sites.parse(
    samples.site_file.replace(`"BYPASS-A", "from": "BOARD-A"`, `"BYPASS-A", "from": "PDU-B"`)
  )
  two_ups = ["MAIN-A", "TIE"]
  one_ups = ["MAIN-A", "TIE", "UPS-A-OUT", "BYPASS-A"]
  expect changes_between(site, two_ups, one_ups)[0]
    == "PHOTOS loses redundancy, and has two feeds that both depend on PDU-B"
  expect changes_between(site, one_ups, two_ups)[0]
    == "PHOTOS now has two feeds that both depend on BOARD-B"
}

test "a rack that's no different is left out" {
  expect changes_between(samples.site(), ["PHOTOS-A"], ["CHAT-A"]) == [
    "PHOTOS now has two feeds from separate sources",
    "CHAT loses redundancy, and has all 27001 W on CHAT-B",
  ]
}
