// Starting a plan, and reading back and recording its steps.
import tasks
import server/scenarios { set_disk_fault, write_bytes }
import /src/main { with_server }
import ./helpers {
  approve_plan, ask_afresh, has_restarted, is_go_ahead, read_back_first_step, receive, send,
  service_plan, start_plan, verdict, verdict_on_full_disk,
}

with scenarios

test "when two plans are started at once, only one is" {
  with_server(() => {
    approve_plan(service_plan)
    for line in ["PLAN Move a feed", "ADD 2 OPEN CHAT-A"] { _ = send("cy", line) }
    _ = send("bob", "CHECK 2")
    expect send("bob", "APPROVE 2 1.1") == "OK plan 2 approved"

    (first, second) =
      simulate(only: [], () => tasks.all(() => send("ann", "START 1"), () => send("cy", "START 2")))
    expect [first, second].map(reply => reply.first_bytes(8)).sorted() == ["ERR busy", "OK read "]
  })
}

test "a read-back that can't be saved gets no go-ahead" {
  with_server(() => {
    start_plan(service_plan)
    set_disk_fault(:full)
    expect send("ann", "READBACK 1 STEP 1 OPEN BATCH-B").starts_with("ERR unsaved ")
    set_disk_fault(:ok)
    expect send("ann", "DONE 1 1").starts_with("ERR unread ")
  })
}

test "whatever fails, a step and its breaker are recorded together, and stay so once confirmed" {
  with_server(() => {
    read_back_first_step(service_plan)
    reply = simulate(() => send("ann", "DONE 1 1"))

    status = ask_afresh("STATUS")
    was_saved = ask_afresh("SHOW 1").contains("BATCH-B (recorded)")
    expect status.contains(if was_saved { "take 51001 W" } else { "take 66001 W" })
    expect not reply.contains(if was_saved { "ERR unsaved" } else { "step 1 recorded" })
    expect ask_afresh("HISTORY 1").contains("ann recorded STEP 1") == was_saved
    if has_restarted() {
      expect status.contains("(suspended)")
      expect status.starts_with(if was_saved { "  racks take" } else { "  UNCONFIRMED BATCH-B" })
    } else {
      expect status.ends_with(
        if was_saved { "STEP 2 OPEN UPS-A-OUT" } else { "waiting for DONE 1 1" }
      )
    }
  })
}

test "a garbled read-back leaves the go-ahead, and a wrong one leaves a caution until a stop" {
  with_server(() => {
    read_back_first_step(["OPEN PHOTOS-A"])
    expect send("ann", "READBACK 1") == "ERR usage READBACK plan words"
    not_text = concat(["READBACK 1 ", [0xFF], "\n"])
    expect write_bytes("ann", not_text, 10s).bytes().starts_with("ERR unknown ")
    expect verdict("ann", "STATUS") == "OK waiting for DONE 1 1"

    _ = send("ann", "READBACK 1 WRONG")
    expect send("ann", "STATUS").starts_with("  CAUTION PHOTOS-A may already have been thrown\n")
    _ = send("bob", "REPORT BATCH-B OPEN")
    status = send("bob", "STATUS")
    expect status.starts_with("  UNCONFIRMED PHOTOS-A\n") and not status.contains("CAUTION")
  })
}

test "an ABORT that can't be saved stops nobody" {
  with_server(() => {
    read_back_first_step(["OPEN BATCH-B", "OPEN PHOTOS-A"])
    expect verdict_on_full_disk("bob", "ABORT 1")
      == "ERR unsaved that was NOT recorded, so send it again"
    expect receive("ann") == ""
    expect send("ann", "DONE 1 1").starts_with("  step 1 recorded\n")
    expect is_go_ahead(send("ann", "READBACK 1 STEP 2 OPEN PHOTOS-A"))
  })
}
