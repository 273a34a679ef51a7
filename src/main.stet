// selector --listen HOST:PORT --table FILE [--max-calls N] [--groups-idle]
//
// Tells call controllers which trunk group to try. README.md has the protocol, and the
// tokens that go in CONTROLLER_TOKENS and STAFF_TOKENS.
import cli
import net
import runtime
import settings
import tasks
import server/listener
import ./access { Tokens }
import ./commands
import ./memory { Memory }
import ./event_log
import ./seats { Seating, Seats }
import ./selector { Selector, Shared }
import ./table_file
import ./talk

data Options {
  listen: net.Address,          // where controllers and staff connect
  table: cli.File,              // the routing table, which is read again at SIGHUP
  max_calls: Size = 1_000_000,  // how many calls one controller may have open
  groups_idle: Bool,            // no group has had an attempt in its last period
}

Options is cli.Cli { table as "--table" }

// There's no other way to the calls, so the claims of these two functions cover every request.
claim never uses commands.run except [talk.handle_connection]
claim never uses Shared except [commands.run, tidy_calls, reload_on_sighup]

// The exit code is 2 for a bad setting or a mistake in the table, and 1 for any other failure.
fn main() {
  _ = Reload.wait(-1)  // From here on, a SIGHUP is kept for later and doesn't end the process.
  options = cli.read<Options>("selector")
  tokens = Tokens.from_env()
  table_path = options.table.path()
  table = table_file.load(table_path)
  counted_since = if options.groups_idle { MonotonicTime.distant_past() } else { Clock.monotonic() }
  if not Memory.now().lets_table_in(new_groups: table.routes.groups.size) { fail table_too_large() }

  connections = Size(talk.options.effective_max_connections())
  with Shared = Selector.new(table, options.max_calls, counted_since),
      Seats = Seating.new(connections) {
    has_listened = listener.serve(
      options.listen.host,
      options.listen.port,
      talk.options,
      port => Console.line("listening on {options.listen.line_with_port(port)}"),
      connection => talk.handle_connection(edit connection, tokens),
      talk.send_goodbye,
      background: () => tasks.all(tidy_calls, () => reload_on_sighup(table_path)),
    )
    if not has_listened { tasks.quit(1) }
  }
}

fn tidy_calls() {
  while tasks.sleep(30s) is :woke {
    Shared.forget_idle_calls(Clock.monotonic())
    bytes = Shared.bytes_to_pack() else continue
    _room = runtime.reserve(bytes, is_lasting: false) else continue
    Shared.pack_calls()
  }
}

// It doesn't watch the file, since a half-edited table could be a valid one.
fn reload_on_sighup(path: Path) {
  settings.on_reload(
    [path],
    forever,
    _ => {
      table = table_file.load(path, Memory.now().room_to_read_table())
      if not Shared.has_room_for(table, Memory.now()) { fail table_too_large() }
      table
    },
    table => {
      for change in Shared.load(table) { event_log.log_change(change) }
    },
  )
}

fn table_too_large() -> settings.Invalid {
  settings.invalid("--table", "it would leave too little memory for calls")
}
