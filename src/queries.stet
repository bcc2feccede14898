// The commands that only read.
import ./events { Entry }
import ./execution
import ./plans { Plan, PlanId, Version }
import ./protocol { Query, Verb }
import ./refusal { Refusal }
import ./rehearsal
import ./replies { reply }
import ./sites { Site }
import ./state { State }

const page_size = 100

// A reply. If it's from a CHECK that ends "OK safe", `safe_plan` says what it shows.
pub data Answer { text: Text, safe_plan: (PlanId, Version)? = none }

pub fn run(state: State, site: Site, query: Query) -> Answer {
  // Only a CHECK counts as seeing a plan, and only the plan that it names, as it is now.
  claim if succeeds and result.safe_plan is some((id, version)) {
    query == :check(id)
      and state.plans.get(id) is some(plan)
      and version == Version { edits: plan.edits, revision: state.revision }
  }

  // It counts just when the remaining steps are safe, by the test that APPROVE uses.
  claim if query is :check(id) and state.plans.get(id) is some(plan) {
    steps = plan.steps[plan.recorded..]
    is_safe = every i in 0..steps.size {
      rehearsal.is_sound_step(site, state.closed_breakers(), steps, i)
    }

    (succeeds and result.safe_plan is not none)
      == (is_safe and not steps.is_empty() and not plan.has_ended())
  }

  text = match query {
    :help => reply(Verb.all.map(verb => "{verb.usage().pad_end(38)} {verb.purpose}"), "OK")
    :status => status(state, site)
    :trace => reply(replies.full_trace(site, state.closed_breakers()), "OK")
    :trace_after(id, number) =>
      reply(replies.full_trace(site, state.closed_after_step(id, number)), "OK")
    :plans(before) => {
      page = state.plans.all().before(before).reversed().limit(page_size).to_list()
      reply(page.reversed().map(((id, plan)) => heading(state, id, plan)), "OK")
    }
    :show(id) => show(state, id)
    :check(id) => return check_plan(state, site, id)
    :log(before) => log_page(state.log.all().before(before).reversed().limit(page_size).to_list())
    :history(id, before) => {
      if not state.plans.has(id) { fail Refusal.plan }
      entries = state.log.all_with_key(it => it.plan, id)
      log_page(entries.before(before).reversed().limit(page_size).to_list())
    }
  }

  Answer { text }
}

fn log_page(latest_first: [(Int, Entry)]) -> Text {
  reply(latest_first.reversed().map(((number, entry)) => "{number} {entry.text()}"), "OK")
}

fn heading(state: State, id: PlanId, plan: Plan) -> Text {
  mode: Text = match plan.mode {
    :planning => "planning"
    :approved(approval) if approval.revision == state.revision => "approved by {approval.by}"
    :approved(_) => "approval out of date"
    :executing(run) => "being executed by {run.operator}"
    :suspended(_) => "suspended"
    :completed => "completed"
    :aborted => "aborted"
  }

  "plan {id} by {plan.author} ({mode}): {plan.title}"
}

pub fn status(state: State, site: Site) -> Text {
  claim if succeeds { not replies.says_go_ahead(result) }

  unconfirmed = state.unconfirmed_in(site).map(breaker => "UNCONFIRMED {breaker}")
  summary = unconfirmed + replies.summary(site, state.closed_breakers())
  id = state.underway else return reply(summary, "OK no plan is underway")
  plan = state.plan(id)
  var lines = summary + [heading(state, id, plan)]
  if plan.withdrawn_step() is some(step) {
    lines.insert(0, "CAUTION {step.breaker} may already have been thrown")
  }

  reply(lines, "OK {execution.prompt(id, plan)}")
}

fn show(state: State, id: PlanId) -> Text {
  plan = state.plan(id)
  var lines: List<Text> = [heading(state, id, plan)]
  for index, step in plan.steps {
    lines.push(step.numbered(index + 1) + if index < plan.recorded { " (recorded)" } else { "" })
  }

  reply(lines, "OK")
}

fn check_plan(state: State, site: Site, id: PlanId) -> Answer {
  plan = state.plan(id)
  if plan.has_ended() { fail Refusal.ended }
  if plan.remaining().is_empty() { fail Refusal.empty }
  shown = replies.rehearse(site, state.closed_breakers(), plan.remaining(), plan.recorded + 1)
  lines = [heading(state, id, plan)] + shown.lines
  if shown.failed_steps > 0 {
    verdict = "OK UNSAFE at {shown.failed_steps.with_noun("step", "steps")}"
    return Answer { text: reply(lines, verdict) }
  }

  version = plan.version(state.revision)
  Answer { text: reply(lines, "OK safe, version {version.text()}"), safe_plan: (id, version) }
}
