// Handles one connection. A write gets its reply only once it's safely on disk.
import error
import net
import server/listener
import server/rules
import ./protocol
import ./queries
import ./refusal { Refusal }
import ./state { database }

const max_line_size = 1_024

pub const options: listener.Options = listener.Options {
  idle_timeout: 15m,
  request_read_timeout: 30s,
  shutdown_timeout: 4s,
  files_per_connection: 0,
}

pub fn handle_connection(edit connection: listener.Connection) {
  loop {
    connection.mark_idle()  // A shutdown doesn't wait for a connection that is between requests.
    line = connection.read_line(max_line_size)
    reply = respond(line) catch e {
      match e {
        // The client may be speaking another protocol, so its later lines mustn't run as commands.
        Refusal(:unknown) => return connection.send(refusal_line(:unknown))
        Refusal(reason) => refusal_line(reason)
        error.Error(failure) => {
          Log.line("the store failed: {failure}")
          return connection.send("ERR down try again later\n")
        }
      }
    }

    connection.send(reply)
  }
}

fn respond(line: [u8]) -> Text {
  match protocol.parse(line) {
    :register_tag(name, tag) => {
      database.change(rules.no_caller(), (state, _) => state.register_tag(name, tag))
      "OK\n"
    }
    :list_tags => listing(queries.list_tags(database.state()))
  }
}

fn listing(lines: [Text]) -> Text { "OK {lines.size}\n" + lines.map(line => "{line}\n").join("") }

fn refusal_line(reason: Refusal) -> Text { "ERR {reason.name} {reason.explanation}\n" }

pub fn send_goodbye(socket: net.Conn, reason: listener.EndReason) {
  match reason {
    :full => _ = Net.write(socket, "ERR busy try again later\n")
    :too_long => _ = Net.write(socket, "ERR long a line is at most {max_line_size} bytes\n")
    :draining | :idle | :stopped(_) | :closed | :aborted => {}
  }
}
