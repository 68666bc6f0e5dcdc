// Handles one connection. A write gets its reply only once it's safely on disk.
import error
import net
import tasks
import server/listener
import server/rules
import server/saved_state
import ./access { Tokens }
import ./names { Name }
import ./protocol
import ./pulses { Detection }
import ./queries
import ./refusal { Refusal }
import ./state { database, Report, State }

const max_line_size = 1_024
const max_report_size = 5_000  // In detections. Other writers wait while a report is saved.

pub const options: listener.Options = listener.Options {
  idle_timeout: 15m,
  request_read_timeout: 30s,
  shutdown_timeout: 4s,
  limits: tasks.Limits { cpu: :per_slice(forever) },  // No question fails for taking long.
  files_per_connection: 0,
  memory_per_connection: 1 << 20,  // Enough for the largest report.
}

// A refusal that reaches this function ends the connection.
pub fn handle_connection(edit connection: listener.Connection, tokens: Tokens) {
  // The store is only reached for a researcher, or to save a report.
  claim never uses saved_state.Store except [respond, save_report]

  sign_in_and_serve(edit connection, tokens) catch e {
    match e {
      listener.EndReason(reason) => fail reason
      Refusal(reason) => connection.send(refusal_line(reason))
      error.Error(failure) => {
        Log.line("the store failed: {failure}")
        connection.send("ERR down try again later\n")
      }
    }
  }
}

fn sign_in_and_serve(edit connection: listener.Connection, tokens: Tokens) {
  (role, token) = protocol.parse_login(next_line(edit connection))
  name = tokens.verify(connection.socket, role, token)
  connection.send("OK\n")
  match role {
    :researcher => serve_researcher(edit connection)
    :receiver => serve_receiver(edit connection, Name.of(name) else fail Refusal.name)
  }
}

fn next_line(edit connection: listener.Connection) -> List<u8> {
  connection.mark_idle()  // A shutdown doesn't wait for a connection that is between lines.
  connection.read_line(max_line_size)
}

// Any refusal ends the connection. If it went on after a bad HIT, the next LISTENED would vouch for
// a report with a detection missing.
fn serve_receiver(edit connection: listener.Connection, receiver: Name) {
  // Each reply follows a report of its own, which the store has confirmed.
  claim before listener.Connection.send(_, _) {
    listener.Connection.send.calls.size < save_report.calls.size and save_report never failed
  }

  // A receiver is told nothing else, until a refusal ends its connection.
  claim before listener.Connection.send(_, reply) { reply == "OK\n" }

  var pending = List<Detection>()
  loop {
    match protocol.parse_message(next_line(edit connection)) {
      :hit(detection) => {
        if pending.size >= max_report_size { fail Refusal.many }
        pending.push(detection)
      }
      :listened(span) => {
        save_report(receiver, Report { span, detections: replace(edit pending, []) })
        connection.send("OK\n")
      }
    }
  }
}

fn save_report(receiver: Name, report: Report) {
  claim if succeeds { saved_state.Database.change returned _ }
  claim before State.add_report(_, name, added, _) { name == receiver and added == report }

  database.change(rules.no_caller(), (state, tx) => state.add_report(receiver, report, tx.now))
}

// A researcher may be typing, so a mistake doesn't end the connection.
fn serve_researcher(edit connection: listener.Connection) {
  loop {
    line = next_line(edit connection)
    reply = respond(protocol.parse_request(line)) catch Refusal(reason) { refusal_line(reason) }
    connection.send(reply)
  }
}

fn respond(request: protocol.Request) -> Text {
  claim if succeeds and request is not :ask(_) { saved_state.Database.change returned _ }

  match request {
    :register(name, record) => {
      database.change(rules.no_caller(), (state, _) => state.register(name, record))
      "OK\n"
    }
    :amend(name, record) => {
      database.change(rules.no_caller(), (state, _) => state.amend(name, record))
      "OK\n"
    }
    :ignore(receiver, window) => {
      database.change(rules.no_caller(), (state, _) => state.ignore(receiver, window))
      "OK\n"
    }
    :unignore(receiver, window) => {
      database.change(rules.no_caller(), (state, _) => state.unignore(receiver, window))
      "OK\n"
    }
    :ask(question) => listing(queries.answer(database.state(), question))
  }
}

fn listing(lines: [Text]) -> Text { "OK {lines.size}\n" + lines.map(line => "{line}\n").join("") }

fn refusal_line(reason: Refusal) -> Text { "ERR {reason.name} {reason.explanation}\n" }

pub fn send_goodbye(socket: net.Conn, reason: listener.EndReason) {
  match reason {
    :full => _ = Net.write(socket, refusal_line(:busy))
    :too_long => _ = Net.write(socket, "ERR long a line is at most {max_line_size} bytes\n")
    :draining | :idle | :stopped(_) | :closed | :aborted => {}
  }
}
