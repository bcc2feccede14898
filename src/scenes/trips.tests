// A REPORT of an unexpected change stops the plan. Those that can't be saved are in unsaved.tests.
import tasks
import server/scenarios { set_disk_fault, wait }
import /src/main { with_server }
import ./helpers {
  approve_at, ask_afresh, has_restarted, is_go_ahead, on_record, photos_b_open, read_back_close,
  read_back_first_step, receive, send, service_plan, start_plan, start_with_feed_open, stop_alert,
  trip_reply, verdict,
}

with scenarios

test "a breaker that trips before its DONE stops the plan, and has to be reported again" {
  with_server(() => {
    start_with_feed_open(["CLOSE PHOTOS-B", "OPEN PHOTOS-A"])
    expect is_go_ahead(send("ann", read_back_close))
    expect send("bob", photos_b_open).starts_with("{trip_reply}\n")
    expect receive("ann").lines() == ["ALERT bob reported PHOTOS-B open", stop_alert]
    expect send("ann", "DONE 1 1").starts_with("ERR suspended ")
    expect send("ann", "STATUS").starts_with("  UNCONFIRMED PHOTOS-B\n")

    approve_at(1, "2.3")
    expect verdict("ann", read_back_close).starts_with("ERR unconfirmed ")
    expect send("bob", photos_b_open) == "OK PHOTOS-B was already open"
    expect is_go_ahead(send("ann", read_back_close))
  })
}

test "a REPORT of no change counts only for a step that has had a go-ahead, even if it's unsaved" {
  with_server(() => {
    start_with_feed_open(["CLOSE PHOTOS-B", "OPEN PHOTOS-A"])
    for (line, reply) in [
      (photos_b_open, "OK PHOTOS-B was already open"),
      ("REPORT PHOTOS-A CLOSED", "OK PHOTOS-A was already closed"),
    ] {
      before = on_record()
      expect send("bob", line) == reply and on_record() == before
      expect is_go_ahead(send("ann", read_back_close))
    }

    _ = send("cat", "TAKEOVER 1")
    for person in ["ann", "bob"] { _ = receive(person) }
    if each(false, true) {
      set_disk_fault(:full)
      expect send("bob", photos_b_open).starts_with("ERR unsaved ")
      for person in ["ann", "cat"] { expect receive(person).ends_with("Send {photos_b_open}") }
      set_disk_fault(:ok)
      wait(10s)
      expect send("cat", read_back_close).starts_with("ERR unreported ")
    }

    expect send("bob", photos_b_open).starts_with("{trip_reply}\n")
    expect receive("cat").lines() == ["ALERT bob reported PHOTOS-B open", stop_alert]
    expect send("cat", "STATUS").starts_with("  UNCONFIRMED PHOTOS-B\n")
  })
}

test "a go-ahead that races with a report is refused, or followed by STOP" {
  with_server(() => {
    start_plan(service_plan)
    (reply, _) = simulate(
      only: [],
      () => tasks.all(
        () => send("ann", "READBACK 1 STEP 1 OPEN BATCH-B"),
        () => send("cy", "REPORT CHAT-A OPEN"),
      ),
    )

    seen = reply + receive("ann")
    (before_stop, after_stop) = seen.cut_text(stop_alert)
    expect after_stop is some(rest) and not is_go_ahead(rest)
    expect is_go_ahead(before_stop) or seen.contains("ERR suspended ")
    expect send("ann", "DONE 1 1").starts_with("ERR suspended ")
  })
}

test "whatever fails, a reported change is never on record without the suspension" {
  with_server(() => {
    read_back_first_step(service_plan)
    reply = simulate(() => send("cy", "REPORT CHAT-A OPEN"))

    was_saved = ask_afresh("TRACE").contains("cable CHAT-A open")
    expect ask_afresh("HISTORY 1").contains("cy suspended the plan") == was_saved
    expect ask_afresh("SHOW 1").contains("(suspended)") == (was_saved or has_restarted())
    expect was_saved or not reply.contains("OK CHAT-A is now open")
  })
}
