// Handles one connection. A write gets its reply only once it's safely on disk.
import cores
import error
import net
import semaphore
import tasks
import unicode
import server/auth_throttle
import server/config
import server/listener
import server/rules
import ./alerts
import ./commands { Context }
import ./events { Stamp }
import ./plans { Checked, Person }
import ./protocol { Command, WrongArguments }
import ./queries { Answer }
import ./refusal { Refusal, Unconfirmed }
import ./reports { Report }
import ./sites { Site }
import ./state { database }
import ./unsaved { Unsaved }

const max_line_size = 1_024

pub const options: listener.Options = listener.Options { shutdown_timeout: 4s }

// A command keeps every other waiting while it runs, and an APPROVE rehearses a whole plan. So
// those that aren't urgent take turns, and at most one of them is ever ahead of a REPORT.
pub shared port Turns = semaphore.Semaphore

pub fn handle_connection(edit connection: listener.Connection, site: Site, tokens: config.Tokens) {
  person = sign_in(edit connection, tokens) else return
  connection.idle_timeout = forever  // Switching is slow work. TCP keepalive drops a dead console.
  converse(edit connection, site, person) catch :aborted {
    // A monitor may hang up without reading its replies, and what it has reported still counts.
    lines = connection.buffered().split('\n').list()
    for line in lines[..lines.size - 1] {
      request = protocol.parse(line) catch _ { continue }
      if request is :command(command) and command.is_urgent() {
        _ = respond(site, person, Checked(), line)
      }
    }

    fail listener.EndReason.aborted
  }
}

fn converse(edit connection: listener.Connection, site: Site, person: Person) {
  var feed = alerts.Feed(database.state(), person), checked = Checked()
  loop {
    send_now(edit connection, feed.take_news(database.state(), Unsaved.warning(feed.warned_of)))
    line = read_line_or_news(edit connection, feed) else continue
    if line.trim().is_empty() { continue }
    answer = respond(site, person, checked, line) else return connection.send("BYE\n")
    send_now(edit connection, answer.text)
    if answer.safe_plan is some((id, version)) { checked[id] = version }
  }
}

// Returns none if there may be an alert to send first.
fn read_line_or_news(edit connection: listener.Connection, feed: alerts.Feed) -> List<u8>? {
  news = database.watch(state => feed.has_news(state)) catch _ { fail listener.EndReason.aborted }

  connection.mark_idle()  // A shutdown doesn't wait for a connection that is between commands.
  tasks.cancel_when(
    () => connection.read_line_or(
      max_line_size,
      news.key,
      () => news.is_due() or Unsaved.warning(feed.warned_of) != feed.warned_of,
    ),
    // A read waits on just one key, so this passes on the wakes of the other.
    () => loop {
      if Unsaved.warning(feed.warned_of) != feed.warned_of { news.key.wake_all() }
      if unsaved.changed.wait() is not :woke { return }
    },
  )
}

// `send` alone would hold the text back for as long as there are more lines to read.
fn send_now(edit connection: listener.Connection, text: Str) {
  connection.send(text)
  connection.flush()
}

// A connection gets one try, so that a client of some other protocol can't go on to run commands.
fn sign_in(edit connection: listener.Connection, tokens: config.Tokens) -> Person? {
  connection.send("HELLO Power Switching Rehearsal. Sign in with LOGIN and your token.\n")
  connection.mark_idle()
  token = protocol.parse_login(connection.read_line(max_line_size)) else {
    connection.send("BYE the first line has to be LOGIN and your token\n")
    return none
  }

  match auth_throttle.verify_token_text(connection.socket, token, tokens) {
    :valid(name) => {
      // "Ann" and "ann" mustn't count as two people.
      person = unicode.name_key(name)
      connection.send("OK signed in as {person}\n")
      return person
    }
    :invalid => connection.send("BYE that token isn't known\n")
    :try_later => connection.send("BYE too many wrong tokens, so try again later\n")
  }

  none
}

// Returns the reply, or none if the person has quit.
fn respond(site: Site, person: Person, checked: Checked, line: [u8]) -> Answer? {
  carry_out(site, person, checked, protocol.parse(line)) catch e {
    text = match e {
      Refusal(reason) => "ERR {reason.name} {reason.advice}\n"
      Unconfirmed(doubt) => doubt.line()
      WrongArguments(wrong) => "ERR usage {wrong.verb.usage()}\n"
      error.Error(failure) => failure_line(failure)
      listener.EndReason(reason) => fail reason
    }

    Answer { text }
  }
}

fn carry_out(site: Site, person: Person, checked: Checked, request: protocol.Request) -> Answer? {
  match request {
    :quit => none
    :query(query) => {
      // Rehearsing a long plan takes a while, and mustn't hold up a report or an alert.
      snapshot = database.state()
      cores.compute(() => queries.run(snapshot, site, query)) else fail listener.EndReason.aborted
    }
    :command(:report(report)) if site.breakers.has(report.breaker) => {
      unsaved.in_turn(report, () => save_report(site, person, report))
    } catch tasks.CancelReason(_) {
      fail listener.EndReason.aborted
    }
    :command(command) if command.is_urgent() => save(site, person, Context { checked }, command)
    :command(command) => {
      semaphore.with_permit(Turns, () => save(site, person, Context { checked }, command))
    } catch tasks.CancelReason(_) {
      fail listener.EndReason.aborted
    }
  }
}

// A report that isn't saved suspends nothing, so it holds up every go-ahead until its breaker is
// reported again.
fn save_report(site: Site, person: Person, report: Report) -> Answer {
  context = Context { checked: Checked(), hold: Unsaved.hold_on(report.breaker) }
  answer = save(site, person, context, :report(report)) catch error.Error(failure) {
    if report.hold_if_unsaved(database.state(), context.hold) is some(hold) {
      Unsaved.place_hold(report.breaker, hold)
    }

    return Answer { text: failure_line(failure, Unsaved.is_overtaken(report)) }
  }

  Unsaved.lift(report.breaker)
  answer
}

fn save(site: Site, person: Person, context: Context, command: Command) -> Answer {
  if command is :read_back(_, _) and not Unsaved.is_empty() { fail Refusal.unreported }

  database.change(rules.no_caller(), (state, tx) => {
    if command.is_urgent() { tx.allow_when_full() }
    by = Stamp { person, at: tx.now }
    Answer { text: commands.run(edit state, site, by, context, command) }
  })
}

fn failure_line(failure: error.Error, is_overtaken: Bool = false) -> Text {
  Log.line("can't save a change: {failure}")
  if not failure.had_no_effect() {
    "ERR uncertain that may or may not have been recorded, so look before you go on\n"
  } else if is_overtaken {
    "ERR unsaved that was NOT recorded, and a later REPORT has replaced it\n"
  } else {
    "ERR unsaved that was NOT recorded, so send it again\n"
  }
}

pub fn send_goodbye(socket: net.Conn, reason: listener.EndReason) {
  match reason {
    :full => _ = Net.write(socket, "BYE the server is full\n")
    :draining => _ = Net.write(socket, "BYE the server is stopping\n")
    :idle => _ = Net.write(socket, "BYE you were silent for too long\n")
    :too_long => _ = Net.write(socket, "BYE that line is too long\n")
    :stopped(_) | :closed | :aborted => {}
  }
}
