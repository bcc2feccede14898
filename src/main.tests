// A scene runs the real main on a simulated network, disk and clock. Those here are about
// connections and starting the server, and scenes/ has a file for each other subject.
//
// What's inside `simulate` runs many times, each with a different fault: a crash, a power loss, a
// full disk or a failed sync, at each write and sync in turn.
import tasks
import server/scenarios {
  checkpoint, kill, power_loss, send_sigterm, set_disk_fault, start, wait, write_bytes, write_file,
}
import ./samples
import ./scenes/helpers {
  abort_alert, alerts_in, approve_at, ask_afresh, bypass_plan, details, is_go_ahead, people,
  photos_b_open, read_back_a, read_back_first_step, receive, reconnect, restart, resume_alert,
  safe_version, send, service_plan, sign_in, sign_in_everyone, start_plan, start_rival_plans,
  stop_alert, token_of, try_next_step, unconfirmed, verdict, warnings_for, write_plan,
}

with scenarios

pub fn with_server(scenario: fn()) {
  tokens = (people + ["Ann"]).map(person => "{person}:{token_of(person)}").join(",")
  scenarios.run(
    main,
    settings: ["--listen", "127.0.0.1:8090", "--site", "site.json", "TOKENS={tokens}"],
    files: [("site.json", samples.site_file)],
    scenario,
  )
}

test "nothing runs without a known token" {
  with_server(() => {
    (first_line, goodbye) = each(
      ("PLAN Test", "BYE the first line has to be LOGIN and your token"),
      ("LOGIN {token_of("eve")}", "BYE that token isn't known"),
    )
    reply = write_bytes("eve", "{first_line}\nLOGIN {token_of("ann")}\nPLAN Test\n", 10s)
    expect reply.bytes().ends_with("\n{goodbye}\n") and reply.is_closed()

    sign_in("ann")
    expect send("ann", "PLAN Test") == "OK plan 1"
  })
}

test "a console outlasts a typing mistake and a long silence, until QUIT" {
  with_server(() => {
    sign_in("ann")
    expect send("ann", "PALN Test").starts_with("ERR unknown ")
    wait(2h, jumps: 4)
    expect send("ann", "\r\nPLAN Test\r") == "OK plan 1"
    expect write_bytes("ann", "quit\n", 10s).is_closed()
  })
}

test "a console doesn't time out partway through a line" {
  with_server(() => {
    sign_in("ann")
    _ = write_bytes("ann", "PLAN Te", 1s)
    wait(2h, jumps: 4)
    expect send("ann", "st") == "OK plan 1"
  })
}

test "plans are numbered in turn, even after a power failure" {
  with_server(() => {
    sign_in("ann")
    expect send("ann", "PLAN Service UPS A") == "OK plan 1"
    power_loss()
    start([])
    reconnect("ann", "ann")
    expect send("ann", "plan Service UPS B") == "OK plan 2"
  })
}

test "plans that are made at once get different numbers" {
  with_server(() => {
    for person in ["ann", "bob"] { sign_in(person) }
    replies = simulate(only: [], () => tasks.map(["ann", "bob"], name => send(name, "PLAN Test")))
    expect replies.sorted() == ["OK plan 1", "OK plan 2"]
  })
}

test "a line that's too long closes the connection" {
  with_server(() => {
    sign_in("ann")
    expect send("ann", "PLAN {"x".repeat(1_020)}") == "BYE that line is too long"
  })
}

test "a shutdown doesn't wait for an idle console" {
  with_server(() => {
    sign_in("ann")
    since = checkpoint()
    send_sigterm()
    expect since.exit_codes() == [0]
    elapsed_ms = checkpoint().at - since.at
    expect elapsed_ms < 1000
  })
}

// ## Failures

test "a restart with an edited site withdraws the go-ahead, and the new loads count" {
  with_server(() => {
    read_back_first_step(service_plan)
    kill()
    write_file("site.json", samples.site_file.replace("24000", "30001"))
    start([])
    scenarios.close("ann")
    expect send("ann", "LOGIN {token_of("ann")}").ends_with(stop_alert)
    expect verdict("ann", "DONE 1 1").starts_with("ERR suspended ")
    expect verdict("ann", "CHECK 1") == "OK UNSAFE at 1 step"
  })
}

// ## Unconfirmed breakers

const read_back_b = "READBACK 2 STEP 1 OPEN PHOTOS-B"

test "confirming a breaker alerts nobody, and lets the work go on" {
  with_server(() => {
    start_rival_plans()
    _ = send("ann", read_back_a)
    for line in ["ABORT 1", "START 2"] { _ = send("bob", line) }
    expect verdict("bob", read_back_b) == unconfirmed
    expect verdict("ann", "REPORT PHOTOS-A CLOSED") == "OK PHOTOS-A was already closed"
    expect receive("bob") == ""
    expect is_go_ahead(send("bob", read_back_b))
  })
}

test "when a read-back races with an abort, only one of a rack's feeds gets a go-ahead" {
  with_server(() => {
    start_rival_plans()
    (first, second) = simulate(
      only: [],
      () => tasks.all(
        () => send("ann", read_back_a),
        () => send("bob", "ABORT 1\nSTART 2\n{read_back_b}"),
      ),
    )

    expect if is_go_ahead(first) { second.ends_with(unconfirmed) } else { is_go_ahead(second) }
  })
}

test "whatever fails, a plan is never stopped on record without its breaker being unconfirmed" {
  with_server(() => {
    start_rival_plans()
    _ = send("ann", read_back_a)
    line = each("ABORT 1", "REPORT BATCH-B OPEN")
    _ = simulate(() => send("bob", line))

    status = ask_afresh("STATUS")
    expect status.starts_with("  UNCONFIRMED PHOTOS-A\n") != status.contains("being executed")
  })
}

test "whatever fails, a breaker is confirmed just if that's logged" {
  with_server(() => {
    start_rival_plans()
    for line in [read_back_a, "ABORT 1"] { _ = send("ann", line) }
    reply = simulate(() => send("ann", "REPORT PHOTOS-A CLOSED"))

    was_saved = ask_afresh("LOG").contains("ann confirmed PHOTOS-A closed")
    expect ask_afresh("STATUS").contains("UNCONFIRMED") != was_saved
    expect not reply.starts_with(if was_saved { "ERR unsaved" } else { "OK" })
  })
}

test "an unconfirmed breaker holds nothing up while the site lacks it, but isn't forgotten" {
  with_server(() => {
    start_rival_plans()
    _ = send("ann", read_back_a)
    _ = send("bob", "ABORT 1")
    restart(samples.site_file_without_photos())
    expect not send("ann", "STATUS").contains("UNCONFIRMED")
    expect verdict("ann", "REPORT PHOTOS-A CLOSED").starts_with("ERR breaker ")

    write_plan(3, ["OPEN BATCH-B"])
    approve_at(3, "1.2")
    _ = send("ann", "START 3")
    expect is_go_ahead(send("ann", "READBACK 3 STEP 1 OPEN BATCH-B"))

    restart()
    expect send("ann", "STATUS").starts_with("  UNCONFIRMED BATCH-B\n  UNCONFIRMED PHOTOS-A\n")

    // Each has to be reported, and they're asked for in order of name.
    approve_at(3, "1.3")
    for breaker in ["BATCH-B", "PHOTOS-A"] {
      expect verdict("ann", "READBACK 3 STEP 1 OPEN BATCH-B")
        == "ERR unconfirmed REPORT whether {breaker} is OPEN or CLOSED"
      _ = send("ann", "REPORT {breaker} CLOSED")
    }

    expect is_go_ahead(send("ann", "READBACK 3 STEP 1 OPEN BATCH-B"))
  })
}

// ## Restarts

test "a trip that a restart has forgotten still stops the plan" {
  with_server(() => {
    start_rival_plans()
    set_disk_fault(:full)
    expect verdict("bob", "REPORT PHOTOS-B OPEN").starts_with("ERR unsaved ")
    set_disk_fault(:ok)
    start([])

    scenarios.close("ann")
    greeting = send("ann", "LOGIN {token_of("ann")}")
    expect verdict("ann", read_back_a).starts_with("ERR suspended ")
    expect greeting.ends_with(stop_alert)
    expect not send("ann", "STATUS").contains("UNCONFIRMED")
    expect verdict("ann", "CHECK 1") == "OK safe, version 1.2"
    _ = send("ann", "ABORT 1")
    expect verdict("ann", "START 2").starts_with("ERR stale ")
  })
}

test "a step that a restart interrupts needs a new approval, and its breaker reported" {
  with_server(() => {
    start_rival_plans()
    _ = send("ann", read_back_a)
    for _ in 0..2 { restart() }
    expect verdict("ann", "DONE 1 1").starts_with("ERR suspended ")
    approve_at(1, "1.3")
    expect verdict("ann", read_back_a) == unconfirmed

    _ = send("ann", "REPORT PHOTOS-A CLOSED")
    expect is_go_ahead(send("ann", read_back_a))
    expect verdict("ann", "DONE 1 1") == "OK plan 1 is completed"
    restart()
    expect not send("ann", "STATUS").contains("UNCONFIRMED")
  })
}

test "a server that can't record its start exits with 1, and serves nobody" {
  with_server(() => {
    start_rival_plans()
    send_sigterm()
    set_disk_fault(each(:full, :error))
    result = scenarios.run_command("--listen 127.0.0.1:8090 --site site.json")
    expect result.exit_code == 1 and not result.stdout.contains("listening")
  })
}

test "whatever fails as the server starts, no earlier approval gets a go-ahead" {
  with_server(() => {
    start_rival_plans()
    kill()
    simulate(() => start([]))

    expect ask_afresh(read_back_a).starts_with("ERR suspended ")
    expect ask_afresh("SHOW 2").contains("(approval out of date)")
  })
}

// ## Transfers

test "a transfer that makes no sense stops the server with 2, which names the breaker at fault" {
  with_server(() => {
    (transfer, complaint) = each(
      ("[]", "two breakers or more"),
      (`["TIE"]`, "two breakers or more"),
      (`["TIE", "TIE"]`, "TIE"),
      (`["TIE", "NOPE"]`, "NOPE"),
      (`["TIE", "CHAT-A"]`, "CHAT-A"),
    )
    send_sigterm()
    write_file("site.json", samples.site_file_with_transfers("[{transfer}]"))
    result = scenarios.run_command("--listen 127.0.0.1:8090 --site site.json")
    expect result.exit_code == 2 and result.stderr.contains(complaint)
  })
}

const bypass_line = "  TRANSFER supplies are joined until BYPASS-A or UPS-A-OUT opens\n"

test "a transfer that a trip and a restart have stopped is finished, even if it's no longer listed" {
  with_server(() => {
    read_back_first_step(bypass_plan)
    _ = send("ann", "DONE 1 1")
    reply = send("bob", "REPORT CHAT-B OPEN")
    expect reply.starts_with(bypass_line) and not reply.contains("HAZARD")
    expect verdict("ann", "READBACK 1 STEP 2 OPEN UPS-A-OUT").starts_with("ERR suspended ")

    (site_file, first_line): (Text, Str) = each(
      (samples.site_file, bypass_line),
      (
        samples.site_file_with_transfers("[]"),
        "  HAZARD cable UPS-A-OUT joins two live supplies\n",
      ),
    )
    restart(site_file)
    expect send("bob", "STATUS").starts_with(first_line)
    approve_at(1, "3.4")
    for _ in 0..2 { expect try_next_step(1) }
    expect send("ann", "SHOW 1").contains("(completed)")
  })
}

test "when an ABORT races with a transfer's first DONE, the bypass is warned of or unconfirmed" {
  with_server(() => {
    read_back_first_step(bypass_plan)
    (done, aborted) = simulate(
      only: [],
      () => tasks.all(() => send("ann", "DONE 1 1"), () => send("bob", "ABORT 1")),
    )

    was_recorded = done.contains("step 1 recorded")
    expect aborted.starts_with(bypass_line) == was_recorded
    expect ask_afresh("STATUS")
      .starts_with(if was_recorded { bypass_line } else { "  UNCONFIRMED BYPASS-A\n  racks" })
  })
}

// ## Takeovers

const read_back_2 = "READBACK 1 STEP 2 OPEN UPS-A-OUT"
const takeover_alert = "ALERT cat has taken over plan 1 from ann"
const not_operator = "ERR operator only the plan's operator can do that"

// Ann has recorded step 1 of the bypass plan.
fn reach_change_of_shift() {
  read_back_first_step(bypass_plan)
  _ = send("ann", "DONE 1 1")
}

test "every console is told of a takeover, and the old operator is refused" {
  with_server(() => {
    reach_change_of_shift()
    expect send("cat", "HELP").contains("\n  TAKEOVER plan  ")
    for line in ["TAKEOVER", "TAKEOVER 1 cat"] {
      expect send("cat", line) == "ERR usage TAKEOVER plan"
    }

    reply = send("cat", "TAKEOVER 1")
    expect reply == "{send("cat", "STATUS")}\n{takeover_alert}"
    for person in ["ann", "bob"] { expect receive(person) == takeover_alert }
    for line in [read_back_2, "DONE 1 2"] { expect send("ann", line) == not_operator }
  })
}

test "a plan can be taken back, and taking it from yourself isn't logged or alerted" {
  with_server(() => {
    reach_change_of_shift()
    _ = send("bob", "TAKEOVER 1")
    expect receive("ann") == "ALERT bob has taken over plan 1 from ann"
    first = send("ann", "TAKEOVER 1")
    alert = receive("bob")
    expect alert == "ALERT ann has taken over plan 1 from bob"
    expect "{send("ann", "TAKEOVER 1")}\n{alert}" == first and receive("bob") == ""

    latest = details(send("ann", "LOG")).reversed()
    expect latest[1].ends_with("plan 1: bob took over from ann")
    expect latest[0].ends_with("plan 1: ann took over from bob")
    expect is_go_ahead(send("ann", read_back_2))
  })
}

test "a takeover outlasts a restart" {
  with_server(() => {
    reach_change_of_shift()
    _ = send("cat", "TAKEOVER 1")
    restart()
    expect send("bob", "LOG").contains("plan 1: cat took over from ann\n")
    approve_at(1, "3.3")
    expect send("bob", "STATUS").contains("(being executed by cat)")
  })
}

test "for the warnings at sign-in, taking a plan over counts as starting it" {
  with_server(() => {
    reach_change_of_shift()
    _ = send("cat", "TAKEOVER 1")
    expect warnings_for("cat").is_empty()
    for person in ["ann", "cat"] { scenarios.close(person) }
    _ = send("bob", "ABORT 1")
    if each(false, true) {
      kill()
      start([])
    }

    expect warnings_for("ann") == [taken_alert, abort_alert]
    expect warnings_for("cat") == [abort_alert]
    expect warnings_for("cy").is_empty()
  })
}

test "someone who took over a suspended plan is told at sign-in that it was resumed" {
  with_server(() => {
    reach_change_of_shift()
    for line in ["REPORT BATCH-B OPEN", "TAKEOVER 1"] { _ = send("cat", line) }
    expect warnings_for("cat") == [stop_alert]
    scenarios.close("cat")
    approve_at(1, "3.3")
    expect warnings_for("cat") == [stop_alert, resume_alert]
  })
}

test "a takeover doesn't hide a STOP from an old operator who was cut off with a go-ahead" {
  with_server(() => {
    reach_change_of_shift()
    _ = send("ann", read_back_2)
    scenarios.close("ann")
    for line in ["REPORT BATCH-B OPEN", "REPORT UPS-A-OUT CLOSED"] { _ = send("bob", line) }
    approve_at(1, "3.3")
    for line in ["TAKEOVER 1", read_back_2, "DONE 1 2"] {
      expect verdict("cat", line).starts_with("OK")
      expect warnings_for("ann") == [taken_alert]
      expect warnings_for("cat").is_empty()
    }

    _ = send("bob", "REPORT BATCH-B CLOSED")
    expect warnings_for("ann") == [taken_alert, stop_alert]
  })
}

test "when two people take a plan over at once, only the later one gets a go-ahead" {
  with_server(() => {
    reach_change_of_shift()
    _ = simulate(only: [], () => tasks.map(["bob", "cat"], name => send(name, "TAKEOVER 1")))

    history = send("ann", "HISTORY 1")
    (first, second) = if history.contains("bob took over from ann") {
      ("bob", "cat")
    } else {
      ("cat", "bob")
    }

    expect history.ends_with("{second} took over from {first}\nOK")
    for person in ["ann", first] { expect verdict(person, read_back_2) == not_operator }
    expect is_go_ahead(send(second, read_back_2))
  })
}

test "a step that races with a takeover is refused, or answered before the alert" {
  with_server(() => {
    reach_change_of_shift()
    (reply, _) = simulate(
      only: [],
      () => tasks.all(
        () => send("ann", "{read_back_2}\nDONE 1 2"),
        () => send("cat", "TAKEOVER 1"),
      ),
    )

    seen = reply + receive("ann")
    expect seen.cut_text(takeover_alert).1 is some(rest) and not rest.contains("OK")
    was_recorded = seen.contains("step 2 recorded")
    expect was_recorded != seen.contains(not_operator)
    expect verdict("cat", "DONE 1 {if was_recorded { 3 } else { 2 }}").starts_with("ERR unread ")

    _ = send("cat", "ABORT 1")
    expect send("cat", "STATUS").contains("UNCONFIRMED UPS-A-OUT")
      == (is_go_ahead(seen) and not was_recorded)
  })
}

test "whatever fails, the operator changes just if that's logged, and the step in hand isn't lost" {
  with_server(() => {
    reach_change_of_shift()
    _ = send("ann", read_back_2)
    reply = simulate(() => send("cat", "TAKEOVER 1"))

    was_saved = ask_afresh("HISTORY 1").contains("cat took over from ann")
    expect not reply.contains(if was_saved { "ERR unsaved" } else { "OK read back" })
    restart()
    approve_at(1, safe_version(send("bob", "CHECK 1")) else panic("the rest is safe"))
    status = send("bob", "STATUS")
    expect status.starts_with("  UNCONFIRMED UPS-A-OUT\n")
    expect status.contains("(being executed by {if was_saved { "cat" } else { "ann" }})")
  })
}

// ## What a takeover leaves in doubt

const taken_alert = "ALERT STOP: plan 1 was taken over by cat. REPORT any breaker that has moved."

test "after a takeover, both operators are warned, and the old one isn't prompted" {
  with_server(() => {
    read_back_first_step(["OPEN PHOTOS-A", "CLOSE PHOTOS-A", "OPEN PHOTOS-B"])
    scenarios.close("ann")
    expect send("cat", "TAKEOVER 1").lines() == [
      "  CAUTION PHOTOS-A may already have been thrown",
      "  racks take 66001 W, and sources give 66001 W",
      "  plan 1 by ann (being executed by cat): Test",
      "OK read back: STEP 1 OPEN PHOTOS-A",
      takeover_alert,
    ]

    expect is_go_ahead(send("cat", read_back_a))
    expect not send("cat", "STATUS").contains("CAUTION")
    expect send("cat", "DONE 1 1").starts_with("  step 1 recorded\n")
    expect alerts_in(send("ann", "LOGIN {token_of("ann")}")) == [taken_alert]
    expect send("ann", "DONE 1 1") == not_operator
    expect send("cat", "DONE 1 1").starts_with("  step 1 was already recorded\n")
  })
}

test "the old operator is told of a takeover at each sign-in, until they go on to other work" {
  with_server(() => {
    start_plan(["OPEN PHOTOS-A"])
    scenarios.close("ann")
    _ = send("bob", "REPORT BATCH-B OPEN")
    _ = send("cat", "TAKEOVER 1")
    expect warnings_for("ann") == [taken_alert, stop_alert]

    if each(true, false) {
      approve_at(1, "1.2")
      for line in [read_back_a, "DONE 1 1"] { expect verdict("cat", line).starts_with("OK") }
      expect warnings_for("ann") == [taken_alert]
    } else {
      _ = send("bob", "ABORT 1")
      expect warnings_for("ann") == [taken_alert, abort_alert]
    }

    sign_in("ann")
    expect verdict("ann", "PLAN Another") == "OK plan 2"
    expect warnings_for("ann").is_empty()
  })
}

// ## Added breakers

test "a renamed breaker holds up every go-ahead until it's reported" {
  with_server(() => {
    sign_in_everyone()
    _ = send("bob", photos_b_open)
    for _ in 0..2 {
      restart(samples.site_file.replace("PHOTOS-B", "PHOTOS-2"))
      expect send("ann", "STATUS").starts_with("  UNCONFIRMED PHOTOS-2\n  racks ")
    }

    write_plan(1, ["OPEN PHOTOS-A"])
    approve_at(1, "1.4")
    _ = send("ann", "START 1")
    expect send("ann", read_back_a) == "ERR unconfirmed REPORT whether PHOTOS-2 is OPEN or CLOSED"
    expect send("bob", "REPORT PHOTOS-2 OPEN").contains("plan 1 is suspended")
    expect verdict("bob", "CHECK 1") == "OK UNSAFE at 1 step"

    restart()
    expect send("ann", "TRACE").contains("cable PHOTOS-B open")
    expect not send("ann", "STATUS").contains("UNCONFIRMED")
  })
}
