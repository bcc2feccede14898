// These tests break each rule in `State.rules` on purpose, which the commands never do.
import ./desk { desk_executing, desk_with_plan }

fn is_allowed(before: State, make_edit: fn(edit State)) -> Bool {
  var after = copy before, tx = saved_state.fake_tx("", Moment.epoch())
  make_edit(edit after)
  saved_state.run_rules(before, after, edit tx)
  tx.broken_rule is none
}

test "a breaker or the site can't change unless the revision does" {
  before = desk_with_plan([]).state
  expect is_allowed(before, state => state.move_breaker("TIE", :closed))
  expect not is_allowed(before, state => state.breakers.put("TIE", :closed))
  expect not is_allowed(before, state => state.site_digest = "other")
  expect not is_allowed(before, state => state.revision -= 1)
}

test "the log can't be rewritten" {
  before = desk_with_plan([]).state
  expect not is_allowed(before, state => state.log.remove(2))
  expect not is_allowed(before, state => _ = state.log.update(2, entry => entry.by.person = "bob"))
}

test "a breaker can't move behind the back of a plan that's being executed" {
  before = desk_executing().state
  expect not is_allowed(before, state => state.move_breaker("TIE", :closed))
  expect not is_allowed(before, state => state.underway = none)
}

test "a second plan can't be underway" {
  before = desk_executing().state
  executing = before.plan(PlanId(1))
  expect not is_allowed(before, state => _ = state.add_plan(copy executing))
  expect not is_allowed(before, state => state.underway = state.add_plan(copy executing))
}

test "a recorded step can't be taken back, and an ended plan can't be revived" {
  var desk = desk_executing()
  blank = Plan("Blank", "ann")
  _ = desk.carry_out(1, "OPEN BATCH-B")
  expect not keeps_past(desk.state.plan(PlanId(1)), copy blank)

  _ = desk.send("cy", "ABORT 1")
  expect not is_allowed(desk.state, state => state.plans.put(PlanId(1), copy blank))
  expect not is_allowed(desk.state, state => state.plans.remove(PlanId(1)))
}
