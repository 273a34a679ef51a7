// Handles one connection: it reads each line, and sends the reply.
import net
import server/listener
import ./routing { Table }
import ./time_rule { LocalTime }

const max_line_size = 1024

pub const options: listener.Options = listener.Options {
  files_per_connection: 0,
  idle_timeout: 1h,  // A controller keeps its connection through a quiet night.
  read_timeout: 30s,
  shutdown_timeout: 4s,
}

pub fn handle_connection(edit connection: listener.Connection, routes: Table) {
  loop {
    connection.mark_idle()  // A shutdown doesn't wait for a connection that is between requests.
    line = connection.read_line(max_line_size).utf8_lossy()

    // A bad line closes the connection, since the client may be speaking some other protocol.
    ["LOOKUP", dialed, time] = line.words().list() else return connection.send("ERR bad_request\n")
    connection.send("{look_up(routes, dialed, time)}\n")
  }
}

fn look_up(routes: Table, dialed: Str, time: Str) -> Text {
  digits = routing.parse_digits(dialed) else return "ERR bad_digits"
  at = LocalTime.parse(time) else return "ERR bad_time"
  entry = routes.choose(digits, at) else return "OK no_route"
  groups = entry.groups.join(",")
  "OK line={entry.line} prefix={entry.prefix_text()} rule={entry.rule.text()} groups={groups}"
}

// The listener calls this whenever a connection ends, unless handle_connection returned normally.
pub fn send_goodbye(socket: net.Conn, reason: listener.EndReason) {
  match reason {
    :full => _ = Net.write(socket, "ERR full\n")
    :too_long => _ = Net.write(socket, "ERR bad_request\n")
    :draining | :idle | :stopped(_) | :closed | :aborted => {}
  }
}
