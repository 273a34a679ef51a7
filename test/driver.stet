// Runs the built server for the scripts in this folder, and talks to it.
//
// A script starts in an empty folder, with the program's path in PROGRAM and a free port in PORT.
import exec
import io
import net
import settings
import tasks
import server/listener

pub const noon = "2027-01-08T12:00:00Z"

pub const controllers: List<Text> = ["east", "west", "north", "south", "central"]

pub const small_table = """
  group a 1000000000 per 1s
  group b 1000000000 per 1s
  group c 1000000000 per 1s
  route default daily@00:00-24:00 a b c

  """

pub fn group_names(count: Size, first: Size = 0) -> List<Text> {
  List.filled_by(count, at => "g{first + at}")
}

pub fn group_lines(names: [Text], limit: Str = "1000000000 per 1s") -> Text {
  names.map(name => "group {name} {limit}\n").join("")
}

// Each line's prefix is one more than the one before.
pub fn route_lines(count: Size, list: Str = "a b", first: Size = 100_000) -> Text {
  List.filled_by(count, at => "route {first + at} daily@00:00-24:00 {list}\n").join("")
}

fn server_port() -> net.Port { settings.port("PORT") else panic("PORT isn't set") }

pub fn start_server(memory: Str, shell_setup: Str = "") -> exec.Child {
  program = Env.get("PROGRAM") else panic("PROGRAM isn't set")
  tokens = controllers.map(name => "{name}:secret-token-of-{name}").join(",")

  // Each call's own lines are left out of the log, since they'd fill a gigabyte.
  script = "rm -f log.pipe; mkfifo log.pipe; : >server.log; "
    + "grep -v -E --line-buffered '^info: (offer|overflow|reject) ' <log.pipe >>server.log & "
    + "{shell_setup}CONTROLLER_TOKENS={tokens} "
    + "STAFF_TOKENS=ann:secret-token-of-ann STET_MEMORY={memory} exec \"$0\" "
    + "--listen 127.0.0.1:{server_port()} --table routes.txt --groups-idle 2>log.pipe"
  command = exec.any_program("/bin/sh", ["-c", script, copy Str(program)])
  :started(server) =
    exec.start(command, exec.Start { output: :pipe }) else panic("the server didn't start")
  if Exec.stream(server, :output)?.next() is none { panic("the server didn't start") }
  server
}

// Returns whether the table was loaded, or else refused with a line in the log.
pub fn load(server: exec.Child, text: Str) -> Bool {
  io.save("routes.txt", text)
  logged = read_log().size
  if Exec.signal(server, :hup, false) is not :done { panic("the server is gone") }
  await_load(logged)
}

// Waits for the log to say how a load went, after its first `logged` bytes.
pub fn await_load(logged: Size = 0) -> Bool {
  for _ in 0..1200 {
    _ = tasks.sleep(50ms)
    log = read_log()
    if log[logged..].contains("reload: done") { return true }
    if log[logged..].contains("reload: failed") { return false }
  }

  panic("the server never logged how the load went")
}

pub fn read_log() -> List<u8> { io.read("server.log") }

pub fn expect_load(server: exec.Child, text: Str) {
  if not load(server, text) { panic("a table was refused") }
}

pub fn load_within_a_minute(server: exec.Child, text: Str) {
  deadline = Clock.monotonic() + 1m
  while not load(server, text) {
    if Clock.monotonic() > deadline { panic("ended calls kept a table from loading") }
    _ = tasks.sleep(2s)
  }
}

pub fn stop_server(server: exec.Child) {
  if exec.stop(server, :term, 10s) is not :exited(0) { panic("the server didn't stop cleanly") }
}

// A connection, which is closed when this is dropped.
pub unique type Client { socket: net.Conn, connection: listener.Connection }

pub fn connect() -> Client {
  socket = net.connect("127.0.0.1", server_port())
  connection = listener.wrap_outgoing(socket.id(), 60s)
  Client { socket, connection }
}

// Ann is staff, and everyone else is a controller.
pub fn Client.hello(edit self, name: Str) -> Text {
  @ask("HELLO {if name == "ann" { "staff" } else { "controller" }} secret-token-of-{name}")
}

pub fn sign_in(name: Str) -> Client {
  var client = connect()
  reply = client.hello(name)
  if reply != "OK" { panic("{name}'s HELLO got {reply}") }
  client
}

// Sends the requests a hundred at a time.
pub fn Client.ask_all(edit self, requests: [Text]) -> List<Text> {
  var replies = List<Text>()
  for batch in requests.chunks(100) {
    @connection.send("{batch.join("\n")}\n")
    for _ in batch { replies.push(@connection.read_line(16 << 20).utf8_lossy()) }
  }

  replies
}

pub fn Client.ask(edit self, request: Str) -> Text { @ask_all([request])[0] }

pub fn Client.expect_replies(edit self, requests: [Text], expected: Str) {
  for at, reply in @ask_all(requests) {
    if reply != expected {
      panic("request {at}, {requests[at]}, got {reply.first_bytes(200)}")
    }
  }
}

pub fn route_each(ids: [Text]) -> List<Text> { ids.map(id => "ROUTE {id} 44 {noon}") }

pub fn next_each(ids: [Text]) -> List<Text> { ids.map(id => "NEXT {id} 41") }

pub fn Client.end_each(edit self, ids: [Text]) { @expect_replies(ids.map(id => "END {id}"), "OK") }

// Opens calls until one is rejected as congestion, and returns the ids of those that were opened.
pub fn Client.fill(edit self, id_size: Size = 8) -> List<Text> {
  var opened = List<Text>(), sent = 0
  while opened.size == sent {
    ids = List.filled_by(100, at => (sent + at).zero_pad(id_size))
    sent += ids.size
    for at, reply in @ask_all(route_each(ids)) {
      if reply == "TRY a" {
        opened.push(ids[at])
      } else if reply != "REJECT 42 congestion" {
        panic("a new call got {reply}")
      }
    }
  }

  opened
}

// These each use a new connection.
pub fn ask_all(requests: [Text]) -> List<Text> {
  var east = sign_in("east")
  east.ask_all(requests)
}

pub fn expect_reply(request: Str, expected: Str, name: Str = "east") {
  var client = sign_in(name)
  client.expect_replies([request], expected)
}

pub fn expect_staff_reply(request: Str, expected: Str) { expect_reply(request, expected, "ann") }
