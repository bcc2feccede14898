// The lines that every console is sent without asking. They come from the log and the unsaved
// reports, so a slow console needs no queue.
import ./events { Entry }
import ./plans { Person, PlanId }
import ./reports { Report }
import ./state { State }

// One console's place in the log. `unsent` is what it's owed from before it signed in.
// `warned_of` is the unsaved report that it has been told of.
pub type Feed { last_seen: Int, unsent: Text, pub readonly warned_of: Report? = none }

// Someone who signs in may have been told to go ahead just before they were cut off.
pub fn Feed.new(state: State, person: Person) -> Feed {
  var unsent = missed_by_operator(state, person) else ""
  if state.underway is some(id) and state.plans.get(id)?.mode is some(:suspended(_)) {
    unsent.add(stop_line(id, "is suspended"))
  }

  Feed { last_seen: state.log.size(), unsent }
}

// Says if the last plan that this person started or took over has been taken from them, aborted, or
// resumed after a stop. If they've done anything that's logged since then, they were on a console
// that told them.
fn missed_by_operator(state: State, person: Person) -> Text? {
  starts = state.log.all_with_key(it => it.started_by, person).reversed().limit(1).values()
  id = try starts.first()?.plan
  acts = state.log.all_with_key(it => it.person, person).reversed().limit(1).to_list()
  (last_act, _) = acts[0]

  var takeover: Text? = none, stop: Entry? = none
  for row in state.log.all_with_key(it => it.plan, id).after(last_act) {
    entry = row.value()
    match entry.event {
      :took_over(previous) if previous == person =>
        takeover = stop_line(id, "was taken over by {entry.by.person}")
      :aborted(_) | :resumed => stop = entry
      :suspended => stop = none  // Everyone is told of that.
      else => {}
    }
  }

  entry = stop else return takeover
  if entry.event is :resumed {
    takeover else (stop_line(id, "is suspended") + try alert_for(entry))
  } else {
    (takeover else "") + try alert_for(entry)
  }
}

pub fn Feed.has_news(self, state: State) -> Bool { state.log.has(@last_seen + 1) }

pub fn Feed.take_news(edit self, state: State, first_unsaved: Report?) -> Text {
  var lines = replace(edit @unsent, "")
  for row in state.log.all().after(@last_seen) { lines.add(alert_for(row.value()) else continue) }
  @last_seen = state.log.size()

  if first_unsaved != @warned_of and first_unsaved is some(report) {
    lines.add("ALERT STOP: a breaker has moved, and that wasn't saved. Send {report.command()}\n")
  }

  @warned_of = first_unsaved
  lines
}

fn alert_for(entry: Entry) -> Text? {
  match entry.event {
    :reported(_, _) => "ALERT {entry.by.person} {entry.event.text()}\n"
    :suspended => stop_line(try entry.plan, "is suspended")
    :aborted(true) => stop_line(try entry.plan, "is aborted")
    :resumed =>
      "ALERT {entry.by.person} has resumed plan {try entry.plan}. STATUS shows what to read back.\n"
    :took_over(previous) =>
      "ALERT {entry.by.person} has taken over plan {try entry.plan} from {previous}\n"
    :site_loaded(_)
      | :confirmed(_, _)
      | :created
      | :approved(_)
      | :started
      | :read_back(_, _)
      | :misread(_)
      | :recorded(_, _)
      | :completed
      | :aborted(false) => none
  }
}

fn stop_line(id: PlanId, news: Str) -> Text {
  "ALERT STOP: plan {id} {news}. REPORT any breaker that has moved.\n"
}
