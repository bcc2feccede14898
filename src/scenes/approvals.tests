// Who may approve a plan, and what they have to have seen.
import tasks
import server/scenarios
import /src/main { with_server }
import ./helpers {
  approve_plan, ask_afresh, has_restarted, is_go_ahead, send, service_plan, sign_in, sign_in_on,
  unseen, verdict, write_matching_plans,
}

with scenarios

test "a plan is approved or resumed only on a connection that has checked it" {
  with_server(() => {
    write_matching_plans()

    // A CHECK of another plan doesn't count.
    expect verdict("bob", "CHECK 1") == "OK safe, version 1.1"
    expect verdict("bob", "APPROVE 2 1.1") == unseen
    expect verdict("ann", "START 2").starts_with("ERR unapproved ")
    history = send("ann", "HISTORY 2")
    expect history.lines().size == 2 and history.ends_with("ann began the plan\nOK")

    // Nor does another command, and the other refusals come first.
    for line in ["SHOW 1", "TRACE 1 1"] { expect verdict("cy", line) == "OK" }
    expect verdict("cy", "APPROVE 1 1.1") == unseen
    expect verdict("cy", "APPROVE 1 9.1").starts_with("ERR changed ")
    expect verdict("ann", "APPROVE 1 1.1").starts_with("ERR second ")

    // Checking one plan doesn't undo the CHECK of another.
    expect verdict("bob", "CHECK 2") == "OK safe, version 1.1"
    expect verdict("bob", "APPROVE 1 1.1") == "OK plan 1 approved"
    expect verdict("bob", "APPROVE 2 1.1") == "OK plan 2 approved"

    // A CHECK from before a suspension doesn't count.
    expect verdict("ann", "START 1").starts_with("OK read back")
    expect send("cy", "REPORT BATCH-B OPEN").contains("plan 1 is suspended")
    expect verdict("bob", "APPROVE 1 1.1").starts_with("ERR changed ")
    expect verdict("bob", "APPROVE 1 1.2") == unseen
    expect verdict("ann", "READBACK 1 STEP 1 OPEN PHOTOS-A").starts_with("ERR suspended ")

    // Nor does the same person's on another connection.
    expect verdict("bob", "CHECK 1") == "OK safe, version 1.2"
    sign_in_on("bob's second", "bob")
    expect verdict("bob's second", "APPROVE 1 1.2") == unseen
    expect verdict("bob", "APPROVE 1 1.2") == "OK plan 1 approved and resumed"
    expect is_go_ahead(verdict("ann", "READBACK 1 STEP 1 OPEN PHOTOS-A"))

    // An unsafe plan is refused as unsafe, checked or not.
    expect verdict("ann", "ADD 2 OPEN PHOTOS-A") == "OK step 2 added"
    expect verdict("bob", "APPROVE 2 2.2").starts_with("ERR unsafe ")
    expect verdict("bob", "CHECK 2") == "OK UNSAFE at 1 step"
    expect verdict("bob", "APPROVE 2 2.2").starts_with("ERR unsafe ")
  })
}

test "one person with two tokens isn't two people" {
  with_server(() => {
    approve_plan(service_plan)
    sign_in("Ann")
    expect send("Ann", "APPROVE 1 2.1").starts_with("ERR second ")
  })
}

test "a step that's added during an approval is never approved unseen" {
  with_server(() => {
    approve_plan(service_plan)
    _ = simulate(
      only: [],
      () => tasks.all(() => send("ann", "ADD 1 OPEN CHAT-B"), () => send("bob", "APPROVE 1 2.1")),
    )
    expect send("ann", "START 1").starts_with("ERR unapproved ")
  })
}

test "whatever fails, an approval that was confirmed is on record" {
  with_server(() => {
    write_matching_plans()
    reply = simulate(() => send("bob", "CHECK 1\nAPPROVE 1 1.1"))

    mode = if has_restarted() { "(approval out of date)" } else { "(approved by bob)" }
    was_saved = ask_afresh("SHOW 1").contains(mode)
    expect was_saved or not reply.contains("OK plan 1 approved")
  })
}

// A power loss can destroy a reply that the server has already sent, and the server can't tell that
// from one that arrived. See rule 3 in NOTES.md.
test "an APPROVE that's sent along with its CHECK isn't saved until the CHECK has been answered" {
  with_server(() => {
    write_matching_plans()
    reply = simulate(except: [:power_loss], () => send("bob", "CHECK 1\nAPPROVE 1 1.1"))

    was_saved = ask_afresh("HISTORY 1").contains("bob approved")
    expect reply.contains("OK safe, version 1.1") or not was_saved
  })
}
