// The breaker changes that were reported, but couldn't be saved. While there are any, the positions
// on record are known to be wrong. They're kept in memory, since it's the store that has failed.
import semaphore { Semaphore }
import tasks
import ./reports { Hold, Report }
import ./sites { Name, Position }

pub const changed = tasks.Notify.new()

pub shared port Unsaved = Reports {
  note_arrival,
  handle_turn,
  hold_on,
  place_hold,
  lift,
  is_empty,
  is_overtaken,
  warning,
}

pub port type Reports {
  holds: Map<Name, Hold> = Map(),
  latest: Map<Name, Position> = Map(),  // This includes the reports that are still being saved.
  turns: Map<Name, Semaphore> = Map(),
}

pub fn Reports.new() -> Reports { Reports {} }

// What a report means depends on whether the one before it was saved, so a breaker's reports take
// turns. Those of other breakers don't wait.
pub fn in_turn<T: Owned, E>(report: Report, save: fn() -> T fails E | tasks.CancelReason) -> T
    fails E | tasks.CancelReason {
  Unsaved.note_arrival(report)
  semaphore.with_permit_from(request => Unsaved.handle_turn(report.breaker, request), save)
}

fn Reports.note_arrival(edit self, report: Report) { @latest[report.breaker] = report.position }

fn Reports.handle_turn(edit self, breaker: Name, request: semaphore.Request) -> semaphore.Response {
  response = @turns.get_or_insert_by(breaker, () => Semaphore.new(1)).handle(request)
  if @turns[breaker].is_idle() { _ = @turns.swap_remove(breaker) }
  response
}

fn Reports.hold_on(self, breaker: Name) -> Hold? { @holds.get(breaker) }

fn Reports.place_hold(edit self, breaker: Name, hold: Hold) {
  @holds[breaker] = hold
  changed.wake_all()
}

fn Reports.lift(edit self, breaker: Name) {
  if @holds.swap_remove(breaker) is not none { changed.wake_all() }
}

fn Reports.is_empty(self) -> Bool { @holds.is_empty() }

fn Reports.is_overtaken(self, report: Report) -> Bool { @latest[report.breaker] != report.position }

// The report that a console should have been told to send, given the one that it was told last. If
// that was the one that's held, there's no news until the report that overtakes it is answered.
fn Reports.warning(self, warned_of: Report?) -> Report? {
  for breaker, hold in @holds {
    if warned_of == Report { breaker, position: hold.position } { return warned_of }
    return Report { breaker, position: @latest[breaker] }
  }

  none
}
