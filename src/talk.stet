// Handles one connection. A write gets its reply only once it's safely on disk.
import error
import net
import server/listener
import server/rules
import ./commands
import ./protocol
import ./refusal { Refusal }
import ./state { database }

const max_line_size = 1_024

pub const options: listener.Options = listener.Options { shutdown_timeout: 4s }

pub fn handle_connection(edit connection: listener.Connection) {
  loop {
    connection.mark_idle()  // A shutdown doesn't wait for a connection that is between commands.
    line = connection.read_line(max_line_size)
    reply = respond(line) catch e {
      match e {
        // The client may be speaking another protocol, so its later lines mustn't run as commands.
        Refusal(:unknown) => return connection.send(refusal_line(:unknown))
        Refusal(reason) => refusal_line(reason)
        error.Error(failure) => failure_line(failure)
      }
    }

    connection.send(reply)
  }
}

fn respond(line: [u8]) -> Text {
  command = protocol.parse(line)
  database.change(rules.no_caller(), (state, _) => commands.run(edit state, command))
}

fn refusal_line(reason: Refusal) -> Text { "ERR {reason.name} {reason.advice}\n" }

fn failure_line(failure: error.Error) -> Text {
  Log.line("can't save a change: {failure}")
  if failure.had_no_effect() {
    "ERR unsaved that was NOT recorded, so send it again\n"
  } else {
    "ERR uncertain that may or may not have been recorded, so look before you go on\n"
  }
}

pub fn send_goodbye(socket: net.Conn, reason: listener.EndReason) {
  match reason {
    :full => _ = Net.write(socket, "BYE the server is full\n")
    :draining => _ = Net.write(socket, "BYE the server is stopping\n")
    :idle => _ = Net.write(socket, "BYE you were silent for too long\n")
    :too_long => _ = Net.write(socket, "BYE that line is too long\n")
    :stopped(_) | :closed | :aborted => {}
  }
}
