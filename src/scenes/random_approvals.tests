// A random session on the real server, in which people check and approve plans among edits, trips,
// aborts and restarts.
import random
import server/scenarios
import /src/main { with_server }
import /src/samples
import ./helpers {
  Stop, details, on_record, open_cables, reconnect, restart, safe_version, send, sign_in_on,
  try_go_ahead, try_next_step, unseen, verdict, write_matching_plans,
}

with scenarios

// What each connection has been shown of each plan, and is still true. It's kept from the replies
// alone, and knows nothing of versions.
type Sightings = Map<(Text, Int), List<Text>>

// Each connection that approves, and who is signed in on it.
const approvers: List<(Text, Text)> = [("bob", "bob"), ("bob's second", "bob"), ("cy", "cy")]

// If a plan is safe and waiting, Ann reads its version out to an approver. Returns their verdict.
fn ask_for_approval(sightings: Sightings, connection: Text, id: Int) -> Text? {
  rehearsal = send("ann", "CHECK {id}")
  version = try safe_version(rehearsal)
  if rehearsal.contains("being executed") { return none }

  before = on_record()
  answer = verdict(connection, "APPROVE {id} {version}")
  if sightings.get((connection, id)) is some(steps) {
    expect answer.starts_with("OK plan {id} approved") and steps == details(rehearsal)[1..]
  } else {
    expect answer == unseen and on_record() == before
  }

  answer
}

// That counts as one unexpected change, and leaves the rest of the record as it was.
fn restart_and_compare(edit rng: random.Rng, site_file: Str) {
  (plans, log) = (details(send("ann", "PLANS")), details(send("ann", "LOG")))
  (cables, loads) = (open_cables(), details(send("ann", "TRACE")))
  is_edited = scenarios.read_file("site.json") != site_file
  restart(site_file, Stop.all[rng.below(3)])
  reconnect("bob's second", "bob")
  expect open_cables() == cables and (is_edited or details(send("ann", "TRACE")) == loads)
  expect details(send("ann", "PLANS")) == plans.map(heading => without_approval(heading))

  log_after = details(send("ann", "LOG"))
  added = log_after.filter(entry => not log.has(entry))
  expect added.size == 1 + plans.count(it => it.contains("being executed"))
  expect added[0].contains(" (server) loaded the site file ")
  expect log_after == (log + added).last_items(100)
}

fn without_approval(heading: Str) -> Text {
  heading
    .replace("being executed by ann", "suspended")
    .replace("approved by bob", "approval out of date")
    .replace("approved by cy", "approval out of date")
}

// Cy aborts a plan, unless it has been completed, and Ann writes another. Returns its number.
fn replace_plan(id: Int, breaker: Str) -> Int {
  was_completed = send("ann", "SHOW {id}").contains("(completed)")
  cables = open_cables()
  expect verdict("cy", "ABORT {id}").starts_with(if was_completed { "ERR ended " } else { "OK" })
  expect verdict("ann", "START {id}").starts_with("ERR ended ") and open_cables() == cables

  next = verdict("ann", "PLAN Another").trim_prefix("OK plan ").to_int() else panic("no number")
  action = if cables.any(it => it.contains(" {breaker} ")) { "CLOSE" } else { "OPEN" }
  expect verdict("ann", "ADD {next} {action} {breaker}") == "OK step 1 added"
  next
}

// Returns the verdicts on the approvals that were asked for, and on the work that was interrupted.
fn approve_at_random(seed: u32) -> Set<Text> {
  var rng = random.new(seed), sightings = Sightings(), verdicts = Set<Text>()
  write_matching_plans()
  sign_in_on("bob's second", "bob")
  var ids = [1, 2], site_file: Text = samples.site_file
  for turn in 0..150 {
    (connection, person) = approvers[rng.below(3)]
    slot = rng.below(2)
    id = ids[slot]
    match rng.below(17) {
      0..=4 => {
        reply = send(connection, "CHECK {id}")
        if safe_version(reply) is not none { sightings[(connection, id)] = details(reply)[1..] }
      }
      5..=9 => if ask_for_approval(sightings, connection, id) is some(it) { verdicts.add(it) }
      10 => for line in ["SHOW {id}", "TRACE {id} 1", "HISTORY {id}", "PLANS", "STATUS"] {
        _ = send(connection, line)
      }
      11 => {
        reconnect(connection, person)
        sightings.retain((key, _) => key.0 != connection)
      }
      12 => for action in ["OPEN", "CLOSE"] {
        if verdict("ann", "ADD {id} {action} BATCH-B").starts_with("OK") {
          sightings.retain((key, _) => key.1 != id)
        }
      }
      13 => {
        position = if rng.below(3) == 0 { "OPEN" } else { "CLOSED" }
        if verdict("ann", "REPORT CHAT-A {position}").contains(" is now ") { sightings.clear() }
      }
      14 => {
        for line in [
          "START {ids[0]}",
          "START {ids[1]}",
          "REPORT CHAT-B OPEN",
          "REPORT CHAT-B CLOSED",
        ] {
          _ = send("ann", line)
        }

        sightings.clear()  // A trip counts as a change even if the breaker goes back.
      }
      // These share one case, since each undoes CHECKs that an approval would need.
      15 => {
        is_underway = rng.below(3) > 0 and try_go_ahead(id)
        match rng.below(3) {
          0 => {
            ids[slot] = replace_plan(id, ["PHOTOS-A", "PHOTOS-B"][slot])
            if is_underway { verdicts.add("abort underway") }
          }
          1 => {
            restart_and_compare(edit rng, site_file)
            sightings.clear()
            if is_underway { verdicts.add("restart underway") }
          }
          else => {
            site_file = samples.site_file.replace("15000", "{14_000 + turn}")
            restart_and_compare(edit rng, site_file)
            sightings.clear()
            if is_underway { verdicts.add("edit underway") }
          }
        }
      }
      else => if try_next_step(id) { sightings.clear() }
    }
  }

  verdicts
}

test "whatever people send, a safe plan is approved just by those who have seen it" (seed: u32) {
  with_server(() => _ = approve_at_random(seed))
}

test "random approvals get far enough to refuse, approve, resume and be interrupted" {
  var verdicts = List<Text>()
  for seed in 1..=10 {
    with_server(() => verdicts += approve_at_random(u32(seed)).keys())
  }

  for ending in [
    unseen,
    "approved",
    "resumed",
    "abort underway",
    "restart underway",
    "edit underway",
  ] {
    expect verdicts.count(it => it.ends_with(ending)) >= 3
  }
}
