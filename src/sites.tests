import ./samples

fn parse_edited(from: Str, to: Str) -> Site { parse(samples.site_file.replace(from, to)) }

test "a site is wired as its file says" {
  site = samples.site()
  expect site.units[..site.source_count].map(unit => unit.name)
    == ["UTILITY-A", "UTILITY-B", "GENERATOR"]
  expect site.cables[3] == Cable { breaker: "TIE", from: 3, to: 4, rating: 100_000, is_tie: true }
  expect site.cables_at[4] == [1, 3, 7]
  expect site.racks[2] == Rack {
    name: "BATCH",
    draw: 15_000,
    is_protected: false,
    first: Feed { breaker: "BATCH-B", from: 8, rating: 20_000 },
    second: none,
  }

  expect site.breakers.size == 14
  expect site.breakers.get("TIE") == :open and site.breakers.get("CHAT-B") == :closed
}

test "wiring that makes no sense is refused" {
  expect parse_edited(`"name": "CHAT"`, `"name": "UPS-A"`) fails WiringError.repeated_name("UPS-A")
  expect parse_edited(`"CHAT-A"`, `"TIE"`) fails WiringError.repeated_breaker("TIE")
  expect parse_edited(`"to": "UPS-A"`, `"to": "CHAT"`) fails WiringError.unknown_unit("CHAT")
  expect parse_edited(`"to": "UPS-A"`, `"to": "BOARD-A"`) fails WiringError.same_ends("UPS-A-IN")
  expect parse_edited(`"to": "UPS-A"`, `"to": "GENERATOR"`) fails WiringError.into_source(
    "UPS-A-IN"
  )

  feed = `{"breaker": "BATCH-B", "from": "PDU-B", "rating": 20000}`
  expect parse_edited(feed, each("", "{feed},{feed},{feed}")) fails WiringError.feed_count("BATCH")
}

test "a value that's misspelled, missing or out of range is refused" {
  (from, to) = each(
    (`"initially"`, `"initialy"`),
    (`"protected": true,`, ""),
    ("24000", "-1"),
    ("24000", "1000000001"),
    (`"CHAT"`, `"chat"`),
  )
  expect parse_edited(from, to) fails json.Error { .. }
}

fn parse_transfers(transfers: Str) -> List<Transfer> {
  parse(samples.site_file_with_transfers(transfers)).transfers
}

test "transfers keep their order, and there may be none, or the same one twice" {
  expect samples.site().transfers == [["BYPASS-A", "UPS-A-OUT"], ["TIE", "MAIN-A", "MAIN-B"]]
  expect parse_transfers("[]").is_empty()
  expect parse_transfers(`[["TIE", "MAIN-A"], ["TIE", "MAIN-A"]]`).size == 2
  expect parse(`{"sources": [], "units": [], "cables": [], "racks": []}`).transfers.is_empty()
}

test "a transfer is two or more different breakers of cables" {
  expect parse_transfers(each("[[]]", `[["TIE"]]`)) fails WiringError.short_transfer
  expect parse_transfers(`[["TIE", "MAIN-A", "TIE"]]`) fails WiringError.repeated_in_transfer("TIE")
  expect parse_transfers(`[["NOPE"]]`) fails WiringError.unknown_cable("NOPE")
  expect parse_transfers(`[["TIE", "CHAT-A"]]`) fails WiringError.unknown_cable("CHAT-A")
  expect parse_transfers(`[["TIE", "main-a"]]`) fails WiringError.unknown_cable("main-a")
  expect parse_transfers(each("null", `["TIE"]`, `[["TIE", 1]]`)) fails json.Error { .. }
}
