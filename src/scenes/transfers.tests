// Transfers that are wrongly listed, or stopped halfway.
import tasks
import server/scenarios { send_sigterm, write_file }
import /src/main { with_server }
import /src/samples
import ./helpers {
  approve_at, ask_afresh, bypass_plan, read_back_first_step, restart, send, try_next_step, verdict,
}

with scenarios

const bypass_line = "  TRANSFER supplies are joined until BYPASS-A or UPS-A-OUT opens\n"

test "a transfer that makes no sense stops the server with 2, which names the breaker at fault" {
  with_server(() => {
    (transfer, complaint) = each(
      ("[]", "two breakers or more"),
      (`["TIE"]`, "two breakers or more"),
      (`["TIE", "TIE"]`, "TIE"),
      (`["TIE", "NOPE"]`, "NOPE"),
      (`["TIE", "CHAT-A"]`, "CHAT-A"),
    )
    send_sigterm()
    write_file("site.json", samples.site_file_with_transfers("[{transfer}]"))
    result = scenarios.run_command("--listen 127.0.0.1:8090 --site site.json")
    expect result.exit_code == 2 and result.stderr.contains(complaint)
  })
}

test "a transfer that a trip and a restart have stopped is finished, even if it's no longer listed" {
  with_server(() => {
    read_back_first_step(bypass_plan)
    _ = send("ann", "DONE 1 1")
    reply = send("bob", "REPORT CHAT-B OPEN")
    expect reply.starts_with(bypass_line) and not reply.contains("HAZARD")
    expect verdict("ann", "READBACK 1 STEP 2 OPEN UPS-A-OUT").starts_with("ERR suspended ")

    (site_file, first_line): (Text, Str) = each(
      (samples.site_file, bypass_line),
      (
        samples.site_file_with_transfers("[]"),
        "  HAZARD cable UPS-A-OUT joins two live supplies\n",
      ),
    )
    restart(site_file)
    expect send("bob", "STATUS").starts_with(first_line)
    approve_at(1, "3.4")
    for _ in 0..2 { expect try_next_step(1) }
    expect send("ann", "SHOW 1").contains("(completed)")
  })
}

test "when an ABORT races with a transfer's first DONE, the bypass is warned of or unconfirmed" {
  with_server(() => {
    read_back_first_step(bypass_plan)
    (done, aborted) = simulate(
      only: [],
      () => tasks.all(() => send("ann", "DONE 1 1"), () => send("bob", "ABORT 1")),
    )

    was_recorded = done.contains("step 1 recorded")
    expect aborted.starts_with(bypass_line) == was_recorded
    expect ask_afresh("STATUS")
      .starts_with(if was_recorded { bypass_line } else { "  UNCONFIRMED BYPASS-A\n  racks" })
  })
}
