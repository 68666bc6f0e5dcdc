// RESEARCHERS=name:token,… RECEIVERS=name:token,… birds --listen HOST:PORT [--data DIR]
//
// Collects radio tag detections, and works out which birds came and how long they stayed.
// README.md describes the protocol.
import cli
import net
import system
import tasks
import server/listener
import server/saved_state
import server/saved_state_disk
import ./access
import ./state { database, State }
import ./talk

// Only a receiver can say what it heard.
claim before State.add_report(_, receiver, _, _) inside talk.handle_connection {
  any access.Tokens.verify(_, _, role, _) returned name { role is :receiver and name == receiver }
}

// Only a researcher can change the register or what's ignored, or read what's saved.
claim before State.register(_, _, _) inside talk.handle_connection { is_researcher() }
claim before State.amend(_, _, _) inside talk.handle_connection { is_researcher() }
claim before State.ignore(_, _, _) inside talk.handle_connection { is_researcher() }
claim before State.unignore(_, _, _) inside talk.handle_connection { is_researcher() }
claim before talk.respond(_) inside talk.handle_connection { is_researcher() }

spec fn is_researcher() -> Bool {
  any access.Tokens.verify(_, _, role, _) returned _ { role is :researcher }
}

data Options is cli.Cli {
  listen: net.Address,  // where receivers and researchers connect
  data: cli.File?,      // the folder that holds the data (data by default)
}

fn run_listener(address: net.Address, tokens: access.Tokens) {
  has_listened = listener.serve(
    address.host,
    address.port,
    talk.options,
    port => Console.line("listening on {address.line_with_port(port)}"),
    connection => talk.handle_connection(edit connection, tokens),
    talk.send_goodbye,
  )
  if not has_listened { tasks.quit(1) }
}

fn main() {
  system.private_file_modes()  // so that this machine's other users can't read what it saves
  options = cli.read<Options>("birds")
  tokens = access.tokens_from_env()
  folder: Path = options.data?.path() else "data"
  with saved_state.Store = saved_state_disk.open_in(database, folder) {
    database.upkeep().run(() => run_listener(options.listen, tokens))
  }
}
