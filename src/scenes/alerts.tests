// What consoles are told without asking. The alerts of a takeover or an unsaved REPORT are tested
// with those subjects.
import server/scenarios { kill, set_disk_fault, start, write_bytes }
import /src/main { with_server }
import ./helpers {
  abort_alert, alerts_in, approve_plan, read_back_first_step, receive, resume_alert, safe_version,
  send, service_plan, start_plan, stop_alert, token_of,
}

with scenarios

// Writes to a connection, and returns whether these words come back within two seconds.
fn hears_soon(connection: Str, lines: Str, words: Str) -> Bool {
  heard = scenarios.write_bytes_until(connection, lines, 2s, it => it.bytes().contains(words))
  heard.bytes().contains(words)
}

test "the operator is told to stop, and to resume, without asking" {
  with_server(() => {
    read_back_first_step(service_plan)
    _ = send("cy", "REPORT CHAT-A OPEN")
    expect receive("ann").lines() == ["ALERT cy reported CHAT-A open", stop_alert]

    for line in ["CHECK 1", "APPROVE 1 2.2"] { _ = send("bob", line) }
    expect receive("ann") == resume_alert

    _ = send("cy", "ABORT 1")
    expect receive("ann") == abort_alert
  })
}

test "aborting a plan that isn't underway alerts nobody" {
  with_server(() => {
    approve_plan(service_plan)
    expect send("cy", "ABORT 1") == "OK plan 1 is aborted"
    expect receive("ann") == ""
  })
}

test "an alert doesn't lose a line that's half typed" {
  with_server(() => {
    read_back_first_step(service_plan)
    _ = write_bytes("ann", "DONE 1", 1s)
    _ = send("cy", "REPORT CHAT-A OPEN")
    expect receive("ann").ends_with(stop_alert)
    expect send("ann", " 1").starts_with("ERR suspended ")
  })
}

test "STOP doesn't wait behind the lines that an operator has pasted" {
  with_server(() => {
    read_back_first_step(service_plan)
    set_disk_fault(:slow(200ms))
    _ = write_bytes("ann", "PLAN The next job\n".repeat(50), 100ms)
    _ = send("cy", "REPORT CHAT-A OPEN")
    expect hears_soon("ann", "", stop_alert)
  })
}

test "whatever is pasted after a read-back, neither its go-ahead nor a STOP is held back" {
  with_server(() => {
    start_plan(service_plan)
    _ = send("ann", "PLAN The next job")
    set_disk_fault(:slow(200ms))
    pasted = each("ADD 2 OPEN TIE\n", "STATUS\nPLAN Test\n", "\nREADBACK 1 STEP\n").repeat(50)
    expect hears_soon("ann", "READBACK 1 STEP 1 OPEN BATCH-B\n{pasted}", "OK go ahead")
    _ = send("cy", each("REPORT CHAT-A OPEN", "ABORT 1"))
    expect hears_soon("ann", "", "ALERT STOP")
  })
}

test "someone who was cut off is told to stop when they sign in again" {
  with_server(() => {
    read_back_first_step(service_plan)
    scenarios.close("ann")
    _ = send("cy", "REPORT CHAT-A OPEN")
    expect send("ann", "LOGIN {token_of("ann")}").ends_with(stop_alert)
  })
}

test "an operator who was cut off with a go-ahead is told that the plan was aborted" {
  with_server(() => {
    read_back_first_step(service_plan)
    scenarios.close("ann")
    for line in ["REPORT CHAT-A OPEN", "ABORT 1"] { _ = send("cy", line) }
    expect send("ann", "LOGIN {token_of("ann")}").contains("ALERT STOP: plan 1 is aborted. ")
  })
}

test "whatever an operator missed, signing in stops them just if the others were stopped" {
  with_server(() => {
    read_back_first_step(service_plan)
    _ = send("ann", "PLAN The next job")
    scenarios.close("ann")
    for _ in 0..3 {
      line = each("REPORT CHAT-A OPEN", "REPORT BATCH-B OPEN", "CHECK 1", "ABORT 1")
      if safe_version(send("cy", line)) is some(version) { _ = send("cy", "APPROVE 1 {version}") }
    }

    var heard = alerts_in(receive("bob"), about: "plan 1")
    if each(false, true) {
      if send("bob", "SHOW 1").contains("being executed") { heard.push(stop_alert) }
      kill()
      start([])
    }

    told = alerts_in(send("ann", "LOGIN {token_of("ann")}"), about: "plan 1")
    expect told.last() == heard.last()
    expect told.any(it => it.contains("STOP")) == heard.any(it => it.contains("STOP"))

    // Once she has gone on to other work, it's repeated only while the plan is suspended.
    _ = send("ann", "PLAN Another job")
    is_suspended = send("ann", "SHOW 1").contains("(suspended)")
    expect send("Ann", "LOGIN {token_of("ann")}").contains("ALERT") == is_suspended
  })
}
