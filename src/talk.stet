// Handles one connection: it reads each line, and sends the reply.
import net
import server/listener
import ./access { Tokens }
import ./commands
import ./memory
import ./protocol
import ./seats { Seats }

// A controller keeps its connection through a quiet night.
const signed_in_idle_timeout = 24h

pub const options: listener.Options = listener.Options {
  files_per_connection: 0,
  memory_per_connection: memory.connection_bytes,
  idle_timeout: 30s,
  read_timeout: 30s,
  shutdown_timeout: 4s,
}

pub fn handle_connection(edit connection: listener.Connection, tokens: Tokens) {
  // Nothing is carried out before a sign-in, or in another's name.
  claim before commands.run(who, _) { last Tokens.sign_in returned signed_in and who == signed_in }

  // Nor once a shutdown has begun, since the next server may already be counting attempts.
  claim before commands.run(_, _) {
    last listener.is_stopping returned false
      and after read_request returned _ { listener.is_stopping called }
  }

  // A controller needs a seat, and staff never do.
  claim before commands.run(who, _) {
    who.role is :staff
      or any Seats.admit(name) returned seat { name == who.name and seat is not none }
  }

  claim before Seats.admit(_) { last Tokens.sign_in returned who and who.role is :controller }

  greeting = read_request(edit connection)
  caller = tokens.sign_in(connection.socket, greeting) catch refusal {
    return connection.send("ERR {refusal.name}\n")
  }

  _seat = match caller.role {
    :controller => some(Seats.admit(caller.name) else return connection.send("ERR full\n"))
    :staff => none
  }

  connection.idle_timeout = signed_in_idle_timeout
  connection.send("OK\n")
  loop {
    line = read_request(edit connection)
    request = protocol.parse(line) catch mistake {
      connection.send("ERR {mistake.name}\n")

      // A client that sends something other than a request may be speaking another protocol.
      if mistake is :bad_request { return }
      continue
    }

    if listener.is_stopping() { return connection.send("ERR try_later\n") }
    connection.send("{commands.run(caller, request)}\n")
  }
}

fn read_request(edit connection: listener.Connection) -> Text {
  connection.mark_idle()  // A shutdown doesn't wait for a connection that is between requests.
  connection.read_line(protocol.max_line_size).utf8_lossy()
}

// The listener calls this whenever a connection ends, unless handle_connection returned normally.
pub fn send_goodbye(socket: net.Conn, reason: listener.EndReason) {
  match reason {
    :full => _ = Net.write(socket, "ERR full\n")
    :too_long => _ = Net.write(socket, "ERR bad_request\n")
    :draining | :idle | :stopped(_) | :closed | :aborted => {}
  }
}
