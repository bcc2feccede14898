// The lines that every console is sent without asking. They come from the log and the unsaved
// reports, so a slow console needs no queue.
import ./events { Entry }
import ./plans { Person, PlanId }
import ./reports { Report }
import ./state { State }

// One console's place in the log. `unsent` is what it's owed from before it signed in.
// `warned_of` is the unsaved report that it has been told of.
pub type Feed { last_seen: Int, unsent: Text, pub readonly warned_of: Report? = none }

pub fn Feed.new(state: State, person: Person) -> Feed {
  Feed { last_seen: state.log.size(), unsent: sign_in_alerts(state, person) }
}

pub fn Feed.has_news(self, state: State) -> Bool { state.log.has(@last_seen + 1) }

pub fn Feed.take_news(edit self, state: State, first_unsaved: Report?) -> Text {
  var lines = replace(edit @unsent, "")
  for row in state.log.all().after(@last_seen) { lines.add(alert_for(row.value()) else continue) }
  @last_seen = state.log.size()

  if first_unsaved != @warned_of and first_unsaved is some(report) {
    lines.add("ALERT STOP: a breaker has moved, and that wasn't saved. Send {report.command()}\n")
  }

  @warned_of = first_unsaved
  lines
}

fn alert_for(entry: Entry) -> Text? {
  match entry.event {
    :reported(_, _) => "ALERT {entry.by.person} {entry.event.text()}\n"
    :suspended => stop_line(try entry.plan, "is suspended")
    :aborted(true) => stop_line(try entry.plan, "is aborted")
    :resumed => resume_line(try entry.plan, entry.by.person)
    :took_over(previous) =>
      "ALERT {entry.by.person} has taken over plan {try entry.plan} from {previous}\n"
    :site_loaded(_)
      | :confirmed(_, _)
      | :created
      | :approved(_)
      | :started
      | :read_back(_, _)
      | :misread(_)
      | :recorded(_, _)
      | :completed
      | :aborted(false) => none
  }
}

fn stop_line(id: PlanId, news: Str) -> Text {
  "ALERT STOP: plan {id} {news}. REPORT any breaker that has moved.\n"
}

fn resume_line(id: PlanId, approver: Person) -> Text {
  "ALERT {approver} has resumed plan {id}. STATUS shows what to read back.\n"
}

// ## Signing in

// Someone who signs in may have been told to go ahead just before they were cut off. They get
// each of these alerts that applies, in this order. `take_news` then adds any unsaved report.
fn sign_in_alerts(state: State, person: Person) -> Text {
  var lines = ""
  if missed_by_operator(state, person) is some(Missed { id, taken_by, outcome }) {
    if taken_by is some(operator) { lines.add(stop_line(id, "was taken over by {operator}")) }
    if outcome is :aborted { lines.add(stop_line(id, "is aborted")) }

    // Only the plan's operator has anything to read back.
    if outcome is :resumed(approver) and taken_by is none {
      lines.add(stop_line(id, "is suspended") + resume_line(id, approver))
    }
  }

  // Everyone is told of this.
  if state.underway is some(id) and state.plans.get(id)?.mode is some(:suspended(_)) {
    lines.add(stop_line(id, "is suspended"))
  }

  lines
}

// What has happened to a plan behind its operator's back.
data Missed { id: PlanId, taken_by: Person? = none, outcome: Outcome = :not_stopped }

// How its latest stop turned out.
type Outcome = not_stopped | suspended | resumed(approver: Person) | aborted

// This is about the last plan that the person started or took over. It goes back to the last thing
// they did that's logged, since they were then on a console that told them of anything earlier.
fn missed_by_operator(state: State, person: Person) -> Missed? {
  starts = state.log.all_with_key(it => it.started_by, person).reversed().limit(1).values()
  id = try starts.first()?.plan
  acts = state.log.all_with_key(it => it.person, person).reversed().limit(1).to_list()
  (last_act, _) = acts[0]

  var missed = Missed { id }
  for row in state.log.all_with_key(it => it.plan, id).after(last_act) {
    entry = row.value()
    match entry.event {
      :took_over(previous) if previous == person => missed.taken_by = entry.by.person
      :suspended => missed.outcome = :suspended
      :resumed => missed.outcome = :resumed(entry.by.person)
      :aborted(_) => missed.outcome = :aborted
      else => {}
    }
  }

  missed
}
