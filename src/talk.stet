// Handles one connection: it reads each line, and sends the reply.
import net
import server/listener
import ./commands
import ./protocol

pub const options: listener.Options = listener.Options {
  files_per_connection: 0,
  idle_timeout: 1h,  // A controller keeps its connection through a quiet night.
  read_timeout: 30s,
  shutdown_timeout: 4s,
}

pub fn handle_connection(edit connection: listener.Connection) {
  loop {
    connection.mark_idle()  // A shutdown doesn't wait for a connection that is between requests.
    line = connection.read_line(protocol.max_line_size).utf8_lossy()
    request = protocol.parse(line) catch mistake {
      connection.send("ERR {mistake.name}\n")

      // A client that sends something other than a request may be speaking another protocol.
      if mistake is :bad_request { return }
      continue
    }

    connection.send("{commands.run(request)}\n")
  }
}

// The listener calls this whenever a connection ends, unless handle_connection returned normally.
pub fn send_goodbye(socket: net.Conn, reason: listener.EndReason) {
  match reason {
    :full => _ = Net.write(socket, "ERR full\n")
    :too_long => _ = Net.write(socket, "ERR bad_request\n")
    :draining | :idle | :stopped(_) | :closed | :aborted => {}
  }
}
