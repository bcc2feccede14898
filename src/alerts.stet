// The lines that every console is sent without asking. They come from the log, so a slow console
// needs no queue, and nobody is told of something that wasn't saved.
import ./events { Entry }
import ./plans { PlanId }
import ./state { State }

// One console's place in the log. `unsent` is what it's owed from before it signed in.
pub type Feed { last_seen: Int, unsent: Text }

// Someone who signs in may have been told to go ahead just before they were cut off.
pub fn Feed.new(state: State) -> Feed {
  var unsent = ""
  if state.underway is some(id) and state.plans.get(id)?.mode is some(:suspended(_)) {
    unsent = stop_line(id, "suspended")
  }

  Feed { last_seen: state.log.size(), unsent }
}

pub fn Feed.has_news(self, state: State) -> Bool { state.log.has(@last_seen + 1) }

pub fn Feed.take_news(edit self, state: State) -> Text {
  var lines = replace(edit @unsent, "")
  for row in state.log.all().after(@last_seen) { lines.add(alert_for(row.value()) else continue) }
  @last_seen = state.log.size()
  lines
}

fn alert_for(entry: Entry) -> Text? {
  match entry.event {
    :reported(_, _) => "ALERT {entry.by.person} {entry.event.text()}\n"
    :suspended => stop_line(try entry.plan, "suspended")
    :aborted(true) => stop_line(try entry.plan, "aborted")
    :resumed =>
      "ALERT {entry.by.person} has resumed plan {try entry.plan}. STATUS shows what to read back.\n"
    :site_loaded(_)
      | :created
      | :approved(_)
      | :started
      | :read_back(_, _)
      | :misread(_)
      | :recorded(_, _)
      | :completed
      | :aborted(false) => none
  }
}

fn stop_line(id: PlanId, mode: Str) -> Text {
  "ALERT STOP: plan {id} is {mode}. REPORT any breaker that has moved.\n"
}
