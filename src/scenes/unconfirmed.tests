// A breaker is unconfirmed if its step was stopped after a go-ahead, or if it was added to the
// site.
import tasks
import server/scenarios { kill, remove_file, start, write_file }
import /src/main { with_server }
import /src/samples
import ./helpers {
  approve_at, ask_afresh, is_go_ahead, photos_b_open, read_back_a, read_back_first_step, receive,
  reconnect, restart, send, sign_in_everyone, start_rival_plans, unconfirmed, verdict, write_plan,
}

with scenarios

const read_back_b = "READBACK 2 STEP 1 OPEN PHOTOS-B"

// The journal that an older build wrote in the last scene here, up to its first restart. That build
// kept the stopped breaker in a Set, and the added ones in a table with their positions.
const older_data: [u8] = embed "older_data.bin"

test "confirming a breaker alerts nobody, and lets the work go on" {
  with_server(() => {
    start_rival_plans()
    _ = send("ann", read_back_a)
    for line in ["ABORT 1", "START 2"] { _ = send("bob", line) }
    expect verdict("bob", read_back_b) == unconfirmed
    expect verdict("ann", "REPORT PHOTOS-A CLOSED") == "OK PHOTOS-A was already closed"
    expect receive("bob") == ""
    expect is_go_ahead(send("bob", read_back_b))
  })
}

test "when a read-back races with an abort, only one of a rack's feeds gets a go-ahead" {
  with_server(() => {
    start_rival_plans()
    (first, second) = simulate(
      only: [],
      () => tasks.all(
        () => send("ann", read_back_a),
        () => send("bob", "ABORT 1\nSTART 2\n{read_back_b}"),
      ),
    )

    expect if is_go_ahead(first) { second.ends_with(unconfirmed) } else { is_go_ahead(second) }
  })
}

test "whatever fails, a plan is never stopped on record without its breaker being unconfirmed" {
  with_server(() => {
    start_rival_plans()
    _ = send("ann", read_back_a)
    line = each("ABORT 1", "REPORT BATCH-B OPEN")
    _ = simulate(() => send("bob", line))

    status = ask_afresh("STATUS")
    expect status.starts_with("  UNCONFIRMED PHOTOS-A\n") != status.contains("being executed")
  })
}

test "whatever fails, a breaker is confirmed just if that's logged" {
  with_server(() => {
    start_rival_plans()
    for line in [read_back_a, "ABORT 1"] { _ = send("ann", line) }
    reply = simulate(() => send("ann", "REPORT PHOTOS-A CLOSED"))

    was_saved = ask_afresh("LOG").contains("ann confirmed PHOTOS-A closed")
    expect ask_afresh("STATUS").contains("UNCONFIRMED") != was_saved
    expect not reply.starts_with(if was_saved { "ERR unsaved" } else { "OK" })
  })
}

test "an unconfirmed breaker holds nothing up while the site lacks it, but isn't forgotten" {
  with_server(() => {
    start_rival_plans()
    _ = send("ann", read_back_a)
    _ = send("bob", "ABORT 1")
    restart(samples.site_file_without_photos())
    expect not send("ann", "STATUS").contains("UNCONFIRMED")
    expect verdict("ann", "REPORT PHOTOS-A CLOSED").starts_with("ERR breaker ")

    write_plan(3, ["OPEN BATCH-B"])
    approve_at(3, "1.2")
    _ = send("ann", "START 3")
    expect is_go_ahead(send("ann", "READBACK 3 STEP 1 OPEN BATCH-B"))

    restart()
    expect send("ann", "STATUS").starts_with("  UNCONFIRMED BATCH-B\n  UNCONFIRMED PHOTOS-A\n")

    // Each has to be reported, and they're asked for in order of name.
    approve_at(3, "1.3")
    for breaker in ["BATCH-B", "PHOTOS-A"] {
      expect verdict("ann", "READBACK 3 STEP 1 OPEN BATCH-B")
        == "ERR unconfirmed REPORT whether {breaker} is OPEN or CLOSED"
      _ = send("ann", "REPORT {breaker} CLOSED")
    }

    expect is_go_ahead(send("ann", "READBACK 3 STEP 1 OPEN BATCH-B"))
  })
}

test "a renamed breaker holds up every go-ahead until it's reported" {
  with_server(() => {
    sign_in_everyone()
    _ = send("bob", photos_b_open)
    for _ in 0..2 {
      restart(samples.site_file.replace("PHOTOS-B", "PHOTOS-2"))
      expect send("ann", "STATUS").starts_with("  UNCONFIRMED PHOTOS-2\n  racks ")
    }

    write_plan(1, ["OPEN PHOTOS-A"])
    approve_at(1, "1.4")
    _ = send("ann", "START 1")
    expect send("ann", read_back_a) == "ERR unconfirmed REPORT whether PHOTOS-2 is OPEN or CLOSED"
    expect send("bob", "REPORT PHOTOS-2 OPEN").contains("plan 1 is suspended")
    expect verdict("bob", "CHECK 1") == "OK UNSAFE at 1 step"

    restart()
    expect send("ann", "TRACE").contains("cable PHOTOS-B open")
    expect not send("ann", "STATUS").contains("UNCONFIRMED")
  })
}

test "stopped and added breakers are asked for in order of name, even in an older build's data" {
  with_server(() => {
    read_back_first_step(["OPEN PHOTOS-A"])
    renamed = samples.site_file.replace("BATCH-B", "BATCH-2").replace("CHAT-B", "TALK-B")
    restart(renamed)
    is_older = each(false, true)
    if is_older {
      kill()
      for file in ["state.1", "state.end", "state.repeats"] { remove_file("data/{file}") }
      write_file("data/state.0", older_data)
      start([])
      for person in ["ann", "bob"] { reconnect(person, person) }
    }

    still_unconfirmed = "  UNCONFIRMED PHOTOS-A\n  UNCONFIRMED TALK-B\n  racks "
    expect send("ann", "STATUS").starts_with("  UNCONFIRMED BATCH-2\n{still_unconfirmed}")

    approve_at(1, if is_older { "1.3" } else { "1.2" })
    expect verdict("ann", read_back_a) == "ERR unconfirmed REPORT whether BATCH-2 is OPEN or CLOSED"
    _ = send("bob", "REPORT BATCH-2 CLOSED")
    expect send("bob", "LOG").ends_with(" bob confirmed BATCH-2 closed\nOK")
    expect verdict("ann", read_back_a) == unconfirmed

    restart(renamed)
    expect send("ann", "STATUS").starts_with(still_unconfirmed)
  })
}
