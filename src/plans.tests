import ./desk { desk_executing }
import ./samples

test "a go-ahead that an older build gave counts, unless its plan was already stopped" {
  var desk = desk_executing()
  (right, wrong) = ("READBACK 1 STEP 1 OPEN BATCH-B", "READBACK 1 WRONG")
  (first, second, is_in_doubt) = each(
    (wrong, right, true),
    (right, wrong, true),
    (wrong, wrong, false),
    (right, "DONE 1 1", false),
    (right, "ABORT 1", false),
    (right, "REPORT CHAT-A OPEN", false),
  )
  for line in [first, second] {
    _ = desk.send("ann", line)

    // Older data is read with the field's default.
    desk.state.edit_plan(PlanId(1), plan => {
      if plan.mode is :executing(run) { plan.mode = :executing(Run { ..run, had_go_ahead: false }) }
    })
  }

  desk.restart(samples.site_file)
  expect desk.send("cy", "STATUS")
    .starts_with(if is_in_doubt { "  UNCONFIRMED BATCH-B\n" } else { "  racks take" })
}
