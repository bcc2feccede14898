import random
import ./model { Model }
import ./samples

fn transfer_after(moved: [Str], listed: Str) -> Transfer? {
  site = sites.parse(samples.site_file_with_transfers(listed))
  find(site, samples.closed_after(moved))
}

test "the site is in a transfer only if opening each breaker parts the supplies, and kills no unit" {
  bypass = `[["BYPASS-A", "UPS-A-OUT"]]`
  expect transfer_after(["BYPASS-A"], bypass) == ["BYPASS-A", "UPS-A-OUT"]
  expect transfer_after([], bypass) is none
  expect transfer_after(["BYPASS-A", "TIE"], bypass) is none
  expect transfer_after(["BYPASS-A"], `[["BYPASS-A", "MAIN-A"]]`) is none
  expect transfer_after(["TIE"], `[["UPS-A-IN", "UPS-A-OUT"]]`) is none
  expect transfer_after(["BYPASS-A", "MAIN-A"], bypass) is none  // This ring is dead.
}

test "of the transfers that fit, the first listed counts" {
  listed = `[["TIE", "GEN-A"], ["TIE", "UPS-B-IN"], ["MAIN-B", "MAIN-A"], ["TIE", "MAIN-A"]]`
  expect transfer_after(["TIE"], listed) == ["MAIN-B", "MAIN-A"]
}

// ## Against the plain model

// Returns how many of the positions were in transfer.
fn compare_positions(seed: u32) -> Int {
  var rng = random.new(seed), plain = Model.random(edit rng), in_transfer = 0
  plain.list_transfers(edit rng)
  site = sites.parse(plain.site_file()) catch e { panic("the site isn't valid: {e}") }
  for _ in 0..20 {
    for (breaker, _) in plain.breakers() { plain.set(breaker, rng.below(5) > 0) }
    closed = Set<Name>.of(plain.breakers().filter(it => it.1).map(it => it.0))
    expect find(site, closed)?.join(" ") == plain.transfer()?.join(" ")
    if plain.transfer() is not none { in_transfer += 1 }
  }

  in_transfer
}

test "the transfer that's found is the plain model's, on random sites" (seed: u32) {
  _ = compare_positions(seed)
}

test "random positions are often in transfer" {
  expect List.filled_by(50, seed => compare_positions(u32(seed))).sum() >= 100
}
