// A scene runs the real main on a simulated network, disk and clock. Those here are about
// connections and starting the server, and scenes/ has a file for each other subject.
//
// What's inside `simulate` runs many times, each with a different fault: a crash, a power loss, a
// full disk or a failed sync, at each write and sync in turn.
import tasks
import server/scenarios { checkpoint, kill, power_loss, send_sigterm, start, wait, write_bytes }
import ./samples
import ./scenes/helpers {
  abort_alert, alerts_in, approve_at, ask_afresh, bypass_plan, details, is_go_ahead, people,
  read_back_a, read_back_first_step, receive, reconnect, restart, resume_alert, safe_version, send,
  sign_in, start_plan, stop_alert, token_of, verdict, warnings_for,
}

with scenarios

pub fn with_server(scenario: fn()) {
  tokens = (people + ["Ann"]).map(person => "{person}:{token_of(person)}").join(",")
  scenarios.run(
    main,
    settings: ["--listen", "127.0.0.1:8090", "--site", "site.json", "TOKENS={tokens}"],
    files: [("site.json", samples.site_file)],
    scenario,
  )
}

test "nothing runs without a known token" {
  with_server(() => {
    (first_line, goodbye) = each(
      ("PLAN Test", "BYE the first line has to be LOGIN and your token"),
      ("LOGIN {token_of("eve")}", "BYE that token isn't known"),
    )
    reply = write_bytes("eve", "{first_line}\nLOGIN {token_of("ann")}\nPLAN Test\n", 10s)
    expect reply.bytes().ends_with("\n{goodbye}\n") and reply.is_closed()

    sign_in("ann")
    expect send("ann", "PLAN Test") == "OK plan 1"
  })
}

test "a console outlasts a typing mistake and a long silence, until QUIT" {
  with_server(() => {
    sign_in("ann")
    expect send("ann", "PALN Test").starts_with("ERR unknown ")
    wait(2h, jumps: 4)
    expect send("ann", "\r\nPLAN Test\r") == "OK plan 1"
    expect write_bytes("ann", "quit\n", 10s).is_closed()
  })
}

test "a console doesn't time out partway through a line" {
  with_server(() => {
    sign_in("ann")
    _ = write_bytes("ann", "PLAN Te", 1s)
    wait(2h, jumps: 4)
    expect send("ann", "st") == "OK plan 1"
  })
}

test "plans are numbered in turn, even after a power failure" {
  with_server(() => {
    sign_in("ann")
    expect send("ann", "PLAN Service UPS A") == "OK plan 1"
    power_loss()
    start([])
    reconnect("ann", "ann")
    expect send("ann", "plan Service UPS B") == "OK plan 2"
  })
}

test "plans that are made at once get different numbers" {
  with_server(() => {
    for person in ["ann", "bob"] { sign_in(person) }
    replies = simulate(only: [], () => tasks.map(["ann", "bob"], name => send(name, "PLAN Test")))
    expect replies.sorted() == ["OK plan 1", "OK plan 2"]
  })
}

test "a line that's too long closes the connection" {
  with_server(() => {
    sign_in("ann")
    expect send("ann", "PLAN {"x".repeat(1_020)}") == "BYE that line is too long"
  })
}

test "a shutdown doesn't wait for an idle console" {
  with_server(() => {
    sign_in("ann")
    since = checkpoint()
    send_sigterm()
    expect since.exit_codes() == [0]
    elapsed_ms = checkpoint().at - since.at
    expect elapsed_ms < 1000
  })
}

// ## Takeovers

const read_back_2 = "READBACK 1 STEP 2 OPEN UPS-A-OUT"
const takeover_alert = "ALERT cat has taken over plan 1 from ann"
const not_operator = "ERR operator only the plan's operator can do that"

// Ann has recorded step 1 of the bypass plan.
fn reach_change_of_shift() {
  read_back_first_step(bypass_plan)
  _ = send("ann", "DONE 1 1")
}

test "every console is told of a takeover, and the old operator is refused" {
  with_server(() => {
    reach_change_of_shift()
    expect send("cat", "HELP").contains("\n  TAKEOVER plan  ")
    for line in ["TAKEOVER", "TAKEOVER 1 cat"] {
      expect send("cat", line) == "ERR usage TAKEOVER plan"
    }

    reply = send("cat", "TAKEOVER 1")
    expect reply == "{send("cat", "STATUS")}\n{takeover_alert}"
    for person in ["ann", "bob"] { expect receive(person) == takeover_alert }
    for line in [read_back_2, "DONE 1 2"] { expect send("ann", line) == not_operator }
  })
}

test "a plan can be taken back, and taking it from yourself isn't logged or alerted" {
  with_server(() => {
    reach_change_of_shift()
    _ = send("bob", "TAKEOVER 1")
    expect receive("ann") == "ALERT bob has taken over plan 1 from ann"
    first = send("ann", "TAKEOVER 1")
    alert = receive("bob")
    expect alert == "ALERT ann has taken over plan 1 from bob"
    expect "{send("ann", "TAKEOVER 1")}\n{alert}" == first and receive("bob") == ""

    latest = details(send("ann", "LOG")).reversed()
    expect latest[1].ends_with("plan 1: bob took over from ann")
    expect latest[0].ends_with("plan 1: ann took over from bob")
    expect is_go_ahead(send("ann", read_back_2))
  })
}

test "a takeover outlasts a restart" {
  with_server(() => {
    reach_change_of_shift()
    _ = send("cat", "TAKEOVER 1")
    restart()
    expect send("bob", "LOG").contains("plan 1: cat took over from ann\n")
    approve_at(1, "3.3")
    expect send("bob", "STATUS").contains("(being executed by cat)")
  })
}

test "for the warnings at sign-in, taking a plan over counts as starting it" {
  with_server(() => {
    reach_change_of_shift()
    _ = send("cat", "TAKEOVER 1")
    expect warnings_for("cat").is_empty()
    for person in ["ann", "cat"] { scenarios.close(person) }
    _ = send("bob", "ABORT 1")
    if each(false, true) {
      kill()
      start([])
    }

    expect warnings_for("ann") == [taken_alert, abort_alert]
    expect warnings_for("cat") == [abort_alert]
    expect warnings_for("cy").is_empty()
  })
}

test "someone who took over a suspended plan is told at sign-in that it was resumed" {
  with_server(() => {
    reach_change_of_shift()
    for line in ["REPORT BATCH-B OPEN", "TAKEOVER 1"] { _ = send("cat", line) }
    expect warnings_for("cat") == [stop_alert]
    scenarios.close("cat")
    approve_at(1, "3.3")
    expect warnings_for("cat") == [stop_alert, resume_alert]
  })
}

test "a takeover doesn't hide a STOP from an old operator who was cut off with a go-ahead" {
  with_server(() => {
    reach_change_of_shift()
    _ = send("ann", read_back_2)
    scenarios.close("ann")
    for line in ["REPORT BATCH-B OPEN", "REPORT UPS-A-OUT CLOSED"] { _ = send("bob", line) }
    approve_at(1, "3.3")
    for line in ["TAKEOVER 1", read_back_2, "DONE 1 2"] {
      expect verdict("cat", line).starts_with("OK")
      expect warnings_for("ann") == [taken_alert]
      expect warnings_for("cat").is_empty()
    }

    _ = send("bob", "REPORT BATCH-B CLOSED")
    expect warnings_for("ann") == [taken_alert, stop_alert]
  })
}

test "when two people take a plan over at once, only the later one gets a go-ahead" {
  with_server(() => {
    reach_change_of_shift()
    _ = simulate(only: [], () => tasks.map(["bob", "cat"], name => send(name, "TAKEOVER 1")))

    history = send("ann", "HISTORY 1")
    (first, second) = if history.contains("bob took over from ann") {
      ("bob", "cat")
    } else {
      ("cat", "bob")
    }

    expect history.ends_with("{second} took over from {first}\nOK")
    for person in ["ann", first] { expect verdict(person, read_back_2) == not_operator }
    expect is_go_ahead(send(second, read_back_2))
  })
}

test "a step that races with a takeover is refused, or answered before the alert" {
  with_server(() => {
    reach_change_of_shift()
    (reply, _) = simulate(
      only: [],
      () => tasks.all(
        () => send("ann", "{read_back_2}\nDONE 1 2"),
        () => send("cat", "TAKEOVER 1"),
      ),
    )

    seen = reply + receive("ann")
    expect seen.cut_text(takeover_alert).1 is some(rest) and not rest.contains("OK")
    was_recorded = seen.contains("step 2 recorded")
    expect was_recorded != seen.contains(not_operator)
    expect verdict("cat", "DONE 1 {if was_recorded { 3 } else { 2 }}").starts_with("ERR unread ")

    _ = send("cat", "ABORT 1")
    expect send("cat", "STATUS").contains("UNCONFIRMED UPS-A-OUT")
      == (is_go_ahead(seen) and not was_recorded)
  })
}

test "whatever fails, the operator changes just if that's logged, and the step in hand isn't lost" {
  with_server(() => {
    reach_change_of_shift()
    _ = send("ann", read_back_2)
    reply = simulate(() => send("cat", "TAKEOVER 1"))

    was_saved = ask_afresh("HISTORY 1").contains("cat took over from ann")
    expect not reply.contains(if was_saved { "ERR unsaved" } else { "OK read back" })
    restart()
    approve_at(1, safe_version(send("bob", "CHECK 1")) else panic("the rest is safe"))
    status = send("bob", "STATUS")
    expect status.starts_with("  UNCONFIRMED UPS-A-OUT\n")
    expect status.contains("(being executed by {if was_saved { "cat" } else { "ann" }})")
  })
}

// ## What a takeover leaves in doubt

const taken_alert = "ALERT STOP: plan 1 was taken over by cat. REPORT any breaker that has moved."

test "after a takeover, both operators are warned, and the old one isn't prompted" {
  with_server(() => {
    read_back_first_step(["OPEN PHOTOS-A", "CLOSE PHOTOS-A", "OPEN PHOTOS-B"])
    scenarios.close("ann")
    expect send("cat", "TAKEOVER 1").lines() == [
      "  CAUTION PHOTOS-A may already have been thrown",
      "  racks take 66001 W, and sources give 66001 W",
      "  plan 1 by ann (being executed by cat): Test",
      "OK read back: STEP 1 OPEN PHOTOS-A",
      takeover_alert,
    ]

    expect is_go_ahead(send("cat", read_back_a))
    expect not send("cat", "STATUS").contains("CAUTION")
    expect send("cat", "DONE 1 1").starts_with("  step 1 recorded\n")
    expect alerts_in(send("ann", "LOGIN {token_of("ann")}")) == [taken_alert]
    expect send("ann", "DONE 1 1") == not_operator
    expect send("cat", "DONE 1 1").starts_with("  step 1 was already recorded\n")
  })
}

test "the old operator is told of a takeover at each sign-in, until they go on to other work" {
  with_server(() => {
    start_plan(["OPEN PHOTOS-A"])
    scenarios.close("ann")
    _ = send("bob", "REPORT BATCH-B OPEN")
    _ = send("cat", "TAKEOVER 1")
    expect warnings_for("ann") == [taken_alert, stop_alert]

    if each(true, false) {
      approve_at(1, "1.2")
      for line in [read_back_a, "DONE 1 1"] { expect verdict("cat", line).starts_with("OK") }
      expect warnings_for("ann") == [taken_alert]
    } else {
      _ = send("bob", "ABORT 1")
      expect warnings_for("ann") == [taken_alert, abort_alert]
    }

    sign_in("ann")
    expect verdict("ann", "PLAN Another") == "OK plan 2"
    expect warnings_for("ann").is_empty()
  })
}
