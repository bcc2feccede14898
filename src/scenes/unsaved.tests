// A REPORT that can't be saved holds up the work, until a later one replaces it.
import tasks
import server/scenarios { set_disk_fault, wait, write_bytes }
import /src/main { with_server }
import ./helpers {
  alerts_in, approve_at, details, hear_all, is_go_ahead, on_record, photos_b_open, read_back_close,
  read_back_first_step, receive, send, service_plan, start_plan, start_with_feed_open, stop_alert,
  token_of, trip_reply, try_go_ahead, verdict, verdict_on_full_disk, warnings_for,
}

with scenarios

const photos_b_closed = "REPORT PHOTOS-B CLOSED"

fn unsaved_alert(report: Str) -> Text {
  "ALERT STOP: a breaker has moved, and that wasn't saved. Send {report}"
}

// Returns the REPORT that someone who signs in is told to send.
fn report_asked_for() -> Text? { copy try (try warnings_for("cy").last()).cut_text("Send ").1 }

fn report_of(breaker: Str, is_closed: Bool) -> Text {
  "REPORT {breaker} {if is_closed { "CLOSED" } else { "OPEN" }}"
}

// Each move is a REPORT of one of two breakers, and whether the disk is full when it's sent.
data Move { is_photos: Bool, is_closed: Bool, is_disk_full: Bool }

// ## Holding up the work

test "a trip whose report can't be saved still stops the plan" {
  with_server(() => {
    read_back_first_step(service_plan)
    _ = send("ann", "DONE 1 1")
    expect verdict_on_full_disk("cy", "REPORT CHAT-B OPEN").starts_with("ERR unsaved ")

    // This step would take away CHAT's other feed.
    expect not is_go_ahead(send("ann", "READBACK 1 STEP 2 OPEN UPS-A-OUT"))
  })
}

test "however saving a report fails, everyone is stopped until the plan is approved again" {
  with_server(() => {
    read_back_first_step(service_plan)
    read_back = "READBACK 1 STEP 1 OPEN BATCH-B"
    trips = ["REPORT CHAT-A OPEN", "REPORT PHOTOS-A OPEN"]
    set_disk_fault(each(:full, :error))
    for trip in trips { expect verdict("cy", trip).starts_with("ERR un") }
    for person in ["ann", "bob"] { expect receive(person).starts_with("ALERT STOP") }
    set_disk_fault(:ok)
    wait(10s)
    expect send("Ann", "LOGIN {token_of("ann")}").contains("ALERT STOP")

    // Nothing but reporting both breakers again will do, not even a new approval.
    _ = send("cy", each("STATUS", "REPORT CHAT-A CLOSED", trips[0], trips[1]))
    expect not try_go_ahead(1) and not is_go_ahead(send("ann", read_back))

    for trip in trips { expect verdict("bob", trip).starts_with("OK") }
    expect verdict("ann", read_back).starts_with("ERR suspended ")
    expect try_go_ahead(1)
  })
}

// A server that's killed before it saves a report can't tell that from one that was never sent.
test "whatever fails while the server runs, a go-ahead that races with a report ends in STOP" {
  with_server(() => {
    start_plan(service_plan)
    read_back = "READBACK 1 STEP 1 OPEN BATCH-B"
    simulate(except: [:crash, :power_loss], () => {
      (reply, answer) =
        tasks.all(() => hear_all("ann", read_back), () => send("cy", "REPORT CHAT-A OPEN"))
      if answer.is_empty() { return }

      if reply.bytes().cut_bytes("OK go ahead").1 is some(rest) {
        expect rest.contains("ALERT STOP") or reply.is_closed()
      }

      heard = hear_all("Ann", "LOGIN {token_of("ann")}\n{read_back}")
      expect heard.bytes().contains("ALERT STOP") or heard.is_closed()
      expect not heard.bytes().contains("OK go ahead")
    })
  })
}

test "a report of no change, or of no real breaker, stops nobody even if the disk has failed" {
  with_server(() => {
    read_back_first_step(service_plan)
    set_disk_fault(each(:full, :error))
    for line in ["PLAN Test", "REPORT TIE OPEN", "REPORT NONE OPEN"] { _ = send("cy", line) }
    set_disk_fault(:ok)
    wait(10s)
    expect send("ann", "READBACK 1 STEP 1 OPEN BATCH-B").starts_with("OK go ahead")
  })
}

// ## A later REPORT of the same breaker

test "a later REPORT replaces an unsaved one, and stops the plan if it puts the breaker back" {
  with_server(() => {
    start_with_feed_open(["OPEN BATCH-B"])
    set_disk_fault(:full)
    for report in [photos_b_closed, photos_b_open].first_items(each(1, 2)) {
      expect verdict("bob", report).starts_with("ERR unsaved ")
      expect warnings_for("cat") == [unsaved_alert(report)]
      expect receive("ann") == unsaved_alert(report)
    }

    set_disk_fault(:ok)
    wait(10s)
    expect send("bob", photos_b_open).starts_with("{trip_reply}\n")
    expect receive("ann").lines() == ["ALERT bob reported PHOTOS-B open", stop_alert]
    expect warnings_for("cat") == [stop_alert]
    expect not send("ann", "STATUS").contains("UNCONFIRMED")

    approve_at(1, "1.3")
    expect is_go_ahead(send("ann", "READBACK 1 STEP 1 OPEN BATCH-B"))
  })
}

test "whichever REPORTs are unsaved, only the latest are asked for, and no change goes unnoticed" (
  moves: List<Move>,
  has_go_ahead: Bool,
) {
  with_server(() => {
    start_with_feed_open(["CLOSE PHOTOS-B", "OPEN BATCH-B"])
    if has_go_ahead { expect is_go_ahead(send("ann", read_back_close)) }

    var floor = Map<Text, Bool>.of_pairs([("PHOTOS-B", false), ("CHAT-A", true)])
    var unsaved = Set<Text>(), was_surprise = false
    for move in moves.first_items(12) {
      breaker: Text = if move.is_photos { "PHOTOS-B" } else { "CHAT-A" }
      floor[breaker] = move.is_closed
      if move.is_closed != (has_go_ahead or not move.is_photos) { was_surprise = true }

      set_disk_fault(if move.is_disk_full { :full } else { :ok }, optional: true)
      wait(10s)
      is_saved = verdict("bob", report_of(breaker, move.is_closed)).starts_with("OK")
      _ = if is_saved { unsaved.swap_remove(breaker) } else { unsaved.add(breaker) }
      if report_asked_for() is some(report) {
        expect unsaved.any(name => report == report_of(name, floor[name]))
      }
    }

    // Doing as the alerts say brings the record up to date.
    set_disk_fault(:ok)
    wait(10s)
    for _ in 0..unsaved.size {
      expect verdict("bob", report_asked_for() else break).starts_with("OK")
    }

    expect report_asked_for() is none
    trace = send("bob", "TRACE")
    expect floor.all((name, is_closed) => trace.contains("cable {name} closed") == is_closed)
    expect send("bob", "SHOW 1").contains("(suspended)") == was_surprise
  })
}

test "a REPORT overtakes another as it arrives, even if the disk has yet to answer either" {
  with_server(() => {
    start_with_feed_open(["OPEN BATCH-B"])
    set_disk_fault(:slow(5s))
    for (person, line) in [("ann", "PLAN Test"), ("bob", photos_b_closed), ("cat", photos_b_open)] {
      expect write_bytes(person, "{line}\n", 1s).bytes().is_empty()
    }

    set_disk_fault(:error)
    wait(10s)
    expect alerts_in(receive("ann")) == [unsaved_alert(photos_b_open)]

    // Whoever signs in while the next is being saved is told of that one.
    set_disk_fault(:slow(5s))
    wait(10s)
    _ = write_bytes("bob", "{photos_b_closed}\n", 1s)
    expect warnings_for("cy") == [unsaved_alert(photos_b_closed)]
    set_disk_fault(:ok)
    wait(10s)
    expect receive("ann").lines() == ["ALERT bob reported PHOTOS-B closed", stop_alert]
  })
}

test "whoever sent an unsaved REPORT isn't told to send it again if it has been overtaken" {
  with_server(() => {
    start_with_feed_open(["OPEN BATCH-B"])
    set_disk_fault(:slow(5s))
    for (person, line) in [
      ("ann", photos_b_closed),
      ("bob", photos_b_open),
      ("cat", photos_b_closed),
    ] {
      expect write_bytes(person, "{line}\n", 1s).bytes().is_empty()
    }

    set_disk_fault(:full)  // Only Ann's has been written.
    wait(10s)
    heard = receive("bob")
    expect heard.starts_with(
      "ERR unsaved that was NOT recorded, and a later REPORT has replaced it\n"
    )
    expect heard.ends_with(unsaved_alert(photos_b_closed)) and not heard.contains(photos_b_open)
    expect receive("cat").starts_with("ERR unsaved that was NOT recorded, so send it again\n")
  })
}

// A server that's killed before it saves a report can't tell that from one that was never sent.
test "whatever fails while the server runs, opposite REPORTs that race stop the plan" {
  with_server(() => {
    start_with_feed_open(["OPEN BATCH-B"])
    (closed, opened) = simulate(
      except: [:crash, :power_loss],
      () => tasks.all(() => hear_all("bob", photos_b_closed), () => hear_all("cat", photos_b_open)),
    )
    if closed.is_closed() or opened.is_closed() { return }

    if report_asked_for() is some(report) {
      expect (if report == photos_b_closed { closed } else { opened }).bytes().contains("ERR un")
      expect verdict("ann", report).starts_with("OK")
    }

    expect warnings_for("cy") == [stop_alert]
  })
}

test "a REPORT of the step with the go-ahead stops the plan, if it replaces one of a possible trip" {
  with_server(() => {
    start_with_feed_open(["CLOSE PHOTOS-B", "OPEN PHOTOS-A"])
    expect is_go_ahead(send("ann", read_back_close))
    expect verdict_on_full_disk("bob", photos_b_open).starts_with("ERR unsaved ")
    expect send("bob", photos_b_closed).lines()[..3] == [
      "  racks take 66001 W, and sources give 66001 W",
      "  plan 1 is suspended, until its remaining steps are approved again",
      "OK PHOTOS-B is now closed",
    ]

    expect not send("bob", "SHOW 1").contains("(recorded)")
    expect not send("bob", "STATUS").contains("UNCONFIRMED")
    rehearsal = send("bob", "CHECK 1")
    expect rehearsal.contains("MISTAKE PHOTOS-B is already closed\n")
    expect rehearsal.ends_with("\nOK UNSAFE at 1 step")
  })
}

test "an unsaved REPORT of the step with the go-ahead has to be sent again, even after its DONE" {
  with_server(() => {
    read_back_first_step(["OPEN BATCH-B", "OPEN PHOTOS-A"])
    read_back = "READBACK 1 STEP 2 OPEN PHOTOS-A"
    expect verdict_on_full_disk("bob", "REPORT BATCH-B OPEN").starts_with("ERR unsaved ")
    expect details(send("ann", "DONE 1 1")) == ["  step 1 recorded"]
    expect verdict("ann", read_back).starts_with("ERR unreported ")

    before = on_record()
    expect send("bob", "REPORT BATCH-B OPEN") == "OK BATCH-B was already open"
    expect on_record() == before
    expect is_go_ahead(send("ann", read_back))
  })
}
