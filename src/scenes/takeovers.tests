// A change of shift, in which someone takes over a plan that's underway.
import tasks
import server/scenarios { kill, start }
import /src/main { with_server }
import ./helpers {
  abort_alert, alerts_in, approve_at, ask_afresh, bypass_plan, details, is_go_ahead, read_back_a,
  read_back_first_step, receive, restart, resume_alert, safe_version, send, sign_in, start_plan,
  stop_alert, token_of, verdict, warnings_for,
}

with scenarios

const read_back_2 = "READBACK 1 STEP 2 OPEN UPS-A-OUT"
const takeover_alert = "ALERT cat has taken over plan 1 from ann"
const taken_alert = "ALERT STOP: plan 1 was taken over by cat. REPORT any breaker that has moved."
const not_operator = "ERR operator only the plan's operator can do that"

// Ann has recorded step 1 of the bypass plan.
fn reach_change_of_shift() {
  read_back_first_step(bypass_plan)
  _ = send("ann", "DONE 1 1")
}

test "every console is told of a takeover, and the old operator is refused" {
  with_server(() => {
    reach_change_of_shift()
    expect send("cat", "HELP").contains("\n  TAKEOVER plan  ")
    for line in ["TAKEOVER", "TAKEOVER 1 cat"] {
      expect send("cat", line) == "ERR usage TAKEOVER plan"
    }

    reply = send("cat", "TAKEOVER 1")
    expect reply == "{send("cat", "STATUS")}\n{takeover_alert}"
    for person in ["ann", "bob"] { expect receive(person) == takeover_alert }
    for line in [read_back_2, "DONE 1 2"] { expect send("ann", line) == not_operator }
  })
}

test "a plan can be taken back, and taking it from yourself isn't logged or alerted" {
  with_server(() => {
    reach_change_of_shift()
    _ = send("bob", "TAKEOVER 1")
    expect receive("ann") == "ALERT bob has taken over plan 1 from ann"
    first = send("ann", "TAKEOVER 1")
    alert = receive("bob")
    expect alert == "ALERT ann has taken over plan 1 from bob"
    expect "{send("ann", "TAKEOVER 1")}\n{alert}" == first and receive("bob") == ""

    latest = details(send("ann", "LOG")).reversed()
    expect latest[1].ends_with("plan 1: bob took over from ann")
    expect latest[0].ends_with("plan 1: ann took over from bob")
    expect is_go_ahead(send("ann", read_back_2))
  })
}

test "after a takeover, both operators are warned, and the old one isn't prompted" {
  with_server(() => {
    read_back_first_step(["OPEN PHOTOS-A", "CLOSE PHOTOS-A", "OPEN PHOTOS-B"])
    scenarios.close("ann")
    expect send("cat", "TAKEOVER 1").lines() == [
      "  CAUTION PHOTOS-A may already have been thrown",
      "  racks take 66001 W, and sources give 66001 W",
      "  plan 1 by ann (being executed by cat): Test",
      "OK read back: STEP 1 OPEN PHOTOS-A",
      takeover_alert,
    ]

    expect is_go_ahead(send("cat", read_back_a))
    expect not send("cat", "STATUS").contains("CAUTION")
    expect send("cat", "DONE 1 1").starts_with("  step 1 recorded\n")
    expect alerts_in(send("ann", "LOGIN {token_of("ann")}")) == [taken_alert]
    expect send("ann", "DONE 1 1") == not_operator
    expect send("cat", "DONE 1 1").starts_with("  step 1 was already recorded\n")
  })
}

test "a takeover outlasts a restart" {
  with_server(() => {
    reach_change_of_shift()
    _ = send("cat", "TAKEOVER 1")
    restart()
    expect send("bob", "LOG").contains("plan 1: cat took over from ann\n")
    approve_at(1, "3.3")
    expect send("bob", "STATUS").contains("(being executed by cat)")
  })
}

// ## Alerts at sign-in

test "for the warnings at sign-in, taking a plan over counts as starting it" {
  with_server(() => {
    reach_change_of_shift()
    _ = send("cat", "TAKEOVER 1")
    expect warnings_for("cat").is_empty()
    for person in ["ann", "cat"] { scenarios.close(person) }
    _ = send("bob", "ABORT 1")
    if each(false, true) {
      kill()
      start([])
    }

    expect warnings_for("ann") == [taken_alert, abort_alert]
    expect warnings_for("cat") == [abort_alert]
    expect warnings_for("cy").is_empty()
  })
}

test "the old operator is told of a takeover at each sign-in, until they go on to other work" {
  with_server(() => {
    start_plan(["OPEN PHOTOS-A"])
    scenarios.close("ann")
    _ = send("bob", "REPORT BATCH-B OPEN")
    _ = send("cat", "TAKEOVER 1")
    expect warnings_for("ann") == [taken_alert, stop_alert]

    if each(true, false) {
      approve_at(1, "1.2")
      for line in [read_back_a, "DONE 1 1"] { expect verdict("cat", line).starts_with("OK") }
      expect warnings_for("ann") == [taken_alert]
    } else {
      _ = send("bob", "ABORT 1")
      expect warnings_for("ann") == [taken_alert, abort_alert]
    }

    sign_in("ann")
    expect verdict("ann", "PLAN Another") == "OK plan 2"
    expect warnings_for("ann").is_empty()
  })
}

test "someone who took over a suspended plan is told at sign-in that it was resumed" {
  with_server(() => {
    reach_change_of_shift()
    for line in ["REPORT BATCH-B OPEN", "TAKEOVER 1"] { _ = send("cat", line) }
    expect warnings_for("cat") == [stop_alert]
    scenarios.close("cat")
    approve_at(1, "3.3")
    expect warnings_for("cat") == [stop_alert, resume_alert]
  })
}

test "a takeover doesn't hide a STOP from an old operator who was cut off with a go-ahead" {
  with_server(() => {
    reach_change_of_shift()
    _ = send("ann", read_back_2)
    scenarios.close("ann")
    for line in ["REPORT BATCH-B OPEN", "REPORT UPS-A-OUT CLOSED"] { _ = send("bob", line) }
    approve_at(1, "3.3")
    for line in ["TAKEOVER 1", read_back_2, "DONE 1 2"] {
      expect verdict("cat", line).starts_with("OK")
      expect warnings_for("ann") == [taken_alert]
      expect warnings_for("cat").is_empty()
    }

    _ = send("bob", "REPORT BATCH-B CLOSED")
    expect warnings_for("ann") == [taken_alert, stop_alert]
  })
}

test "each old operator is told who took the plan from them, and then that it was aborted" {
  with_server(() => {
    read_back_first_step(["OPEN BATCH-B", "OPEN PHOTOS-A"])
    _ = send("ann", "DONE 1 1")
    for person in ["cat", "bob"] { _ = send(person, "TAKEOVER 1") }
    taken_by_bob = taken_alert.replace("cat", "bob")
    expect warnings_for("ann") == [taken_alert]
    expect warnings_for("cat") == [taken_by_bob]
    expect warnings_for("bob").is_empty()

    _ = send("bob", "REPORT CHAT-A OPEN")
    expect verdict("cat", "DONE 1 1") == not_operator
    _ = send("bob", "ABORT 1")
    expect receive("cat") == abort_alert
    expect send("cat", "DONE 1 1") == "  step 1 was already recorded\nOK plan 1 is aborted"
    expect warnings_for("ann") == [taken_alert, abort_alert]
    expect warnings_for("cat") == [taken_by_bob, abort_alert]
  })
}

// ## Races and failures

test "when two people take a plan over at once, only the later one gets a go-ahead" {
  with_server(() => {
    reach_change_of_shift()
    _ = simulate(only: [], () => tasks.map(["bob", "cat"], name => send(name, "TAKEOVER 1")))

    history = send("ann", "HISTORY 1")
    (first, second) = if history.contains("bob took over from ann") {
      ("bob", "cat")
    } else {
      ("cat", "bob")
    }

    expect history.ends_with("{second} took over from {first}\nOK")
    for person in ["ann", first] { expect verdict(person, read_back_2) == not_operator }
    expect is_go_ahead(send(second, read_back_2))
  })
}

test "a step that races with a takeover is refused, or answered before the alert" {
  with_server(() => {
    reach_change_of_shift()
    (reply, _) = simulate(
      only: [],
      () => tasks.all(
        () => send("ann", "{read_back_2}\nDONE 1 2"),
        () => send("cat", "TAKEOVER 1"),
      ),
    )

    seen = reply + receive("ann")
    expect seen.cut_text(takeover_alert).1 is some(rest) and not rest.contains("OK")
    was_recorded = seen.contains("step 2 recorded")
    expect was_recorded != seen.contains(not_operator)
    expect verdict("cat", "DONE 1 {if was_recorded { 3 } else { 2 }}").starts_with("ERR unread ")

    _ = send("cat", "ABORT 1")
    expect send("cat", "STATUS").contains("UNCONFIRMED UPS-A-OUT")
      == (is_go_ahead(seen) and not was_recorded)
  })
}

test "whatever fails, the operator changes just if that's logged, and the step in hand isn't lost" {
  with_server(() => {
    reach_change_of_shift()
    _ = send("ann", read_back_2)
    reply = simulate(() => send("cat", "TAKEOVER 1"))

    was_saved = ask_afresh("HISTORY 1").contains("cat took over from ann")
    expect not reply.contains(if was_saved { "ERR unsaved" } else { "OK read back" })
    restart()
    approve_at(1, safe_version(send("bob", "CHECK 1")) else panic("the rest is safe"))
    status = send("bob", "STATUS")
    expect status.starts_with("  UNCONFIRMED UPS-A-OUT\n")
    expect status.contains("(being executed by {if was_saved { "cat" } else { "ann" }})")
  })
}
