import ./samples

fn open(breaker: Name) -> Step { Step { breaker, position: :open } }
fn close(breaker: Name) -> Step { Step { breaker, position: :closed } }

fn failure_in(steps: [Step]) -> Size? {
  first_failure(samples.site(), samples.closed_after([]), steps)
}

test "every step counts, and not just where the sequence ends" {
  expect failure_in([open("BATCH-B"), open("UPS-A-OUT"), close("BYPASS-A"), close("BATCH-B")])
    is none
  expect failure_in([open("UPS-A-OUT"), close("BYPASS-A")]) == 0
  expect failure_in([open("BATCH-B"), open("UPS-A-OUT"), close("BATCH-B"), close("BYPASS-A")]) == 2
}

test "a step has to move a breaker that exists" {
  expect failure_in([open("BATCH-B"), open("BATCH-B")]) == 1
  expect failure_in([close("MAIN-A")]) == 0
  expect failure_in([close("MAIN-C")]) == 0
}

test "a sequence may start from an unsafe state, if its first step mends that" {
  overloaded = samples.closed_after(["UPS-A-OUT"])
  expect first_failure(samples.site(), overloaded, [open("BATCH-B")]) is none
  expect first_failure(samples.site(), overloaded, [open("UPS-A-IN"), open("BATCH-B")]) == 0
}
