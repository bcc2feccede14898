// The breaker changes that were reported, but couldn't be saved. While there are any, the positions
// on record are known to be wrong. They're kept in memory, since it's the store that has failed.
import tasks
import ./sites { Name, Position }

pub data Report { breaker: Name, position: Position }

pub fn Report.command(self) -> Text { "REPORT {@breaker} {@position.name.upper_ascii()}" }

pub const changed = tasks.Notify.new()

pub shared port Unsaved = Reports { add, remove, first }

pub type Reports { waiting: Set<Report> = Set() }

pub fn Reports.new() -> Reports { Reports {} }

fn Reports.add(edit self, report: Report) {
  if @waiting.add(report) { changed.wake_all() }
}

fn Reports.remove(edit self, report: Report) {
  if @waiting.swap_remove(report) { changed.wake_all() }
}

fn Reports.first(self) -> Report? {
  for report in @waiting { return report }
  none
}
