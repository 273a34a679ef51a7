// Runs the built server for the scripts in this folder, and talks to it.
//
// A script starts in an empty folder, with the program's path in PROGRAM and a free port in PORT.
import exec
import io
import net
import settings
import tasks
import server/listener

pub const noon = "2027-01-08T12:00:00Z"

pub const controllers: List<Text> = ["east", "west", "north", "south", "central"]

// East has this as well as the token that every controller has.
pub const second_token = "second-token-of-east"

pub const small_table = """
  group a 1000000000 per 1s
  group b 1000000000 per 1s
  group c 1000000000 per 1s
  route default daily@00:00-24:00 a b c

  """

pub fn group_names(count: Size, first: Size = 0) -> List<Text> {
  List.filled_by(count, at => "g{first + at}")
}

pub fn group_lines(names: [Text], limit: Str = "1000000000 per 1s") -> Text {
  names.map(name => "group {name} {limit}\n").join("")
}

// Each line's prefix is one more than the one before.
pub fn route_lines(count: Size, list: Str = "a b", first: Size = 100_000) -> Text {
  List.filled_by(count, at => "route {first + at} daily@00:00-24:00 {list}\n").join("")
}

// A server that's running. Its table and its log are in `folder`.
pub type Server { process: exec.Child, port: net.Port, folder: Path }

// Servers that run at the same time each need their own `number`.
pub fn start_server(routes: Str, memory: Str, shell_setup: Str = "", number: Size = 0) -> Server {
  server = launch(routes, memory, shell_setup, number)
  if not server.listens() { panic("the server didn't start") }
  server
}

// The server has to exit with code 2 before it listens, and log this reason.
pub fn expect_refused_start(routes: Str, memory: Str, reason: Str) {
  server = launch(routes, memory, "", 0)
  if server.listens() { panic("the server started") }
  if Exec.wait(server.process) is not :exited(2) { panic("the server didn't exit with code 2") }
  _ = server.await_log([reason])
}

fn launch(routes: Str, memory: Str, shell_setup: Str, number: Size) -> Server {
  program = Env.get("PROGRAM") else panic("PROGRAM isn't set")
  first_port = settings.port("PORT") else panic("PORT isn't set")
  port = net.Port.of(first_port.number() + number) else panic("PORT is too high")
  tokens =
    controllers.map(name => "{name}:secret-token-of-{name}").join(",") + ",east:{second_token}"
  folder: Path = "server-{number}"
  io.make_folders(folder)
  io.save("{folder}/routes.txt", routes)

  // Each call's own lines are left out of the log, since they'd fill a gigabyte.
  script = "cd server-{number}; rm -f log.pipe; mkfifo log.pipe; : >server.log; "
    + "grep -v -E --line-buffered '^info: (offer|overflow|reject) ' <log.pipe >>server.log & "
    + "{shell_setup}CONTROLLER_TOKENS={tokens} "
    + "STAFF_TOKENS=ann:secret-token-of-ann STET_MEMORY={memory} exec \"$0\" "
    + "--listen 127.0.0.1:{port} --table routes.txt --groups-idle 2>log.pipe"
  command = exec.any_program("/bin/sh", ["-c", script, copy Str(program)])
  :started(process) =
    exec.start(command, exec.Start { output: :pipe }) else panic("the server didn't start")
  Server { process, port, folder }
}

// Waits for the line that says so, or for the server to exit.
fn Server.listens(self) -> Bool { Exec.stream(@process, :output)?.next() is not none }

pub fn Server.stop(self) {
  if exec.stop(@process, :term, 10s) is not :exited(0) { panic("the server didn't stop cleanly") }
}

pub fn Server.read_log(self) -> List<u8> { io.read("{@folder}/server.log") }

// Returns whether the table was loaded, or else refused with a line in the log.
pub fn Server.load(self, routes: Str) -> Bool {
  io.save("{@folder}/routes.txt", routes)
  logged = @read_log().size
  if Exec.signal(@process, :hup, false) is not :done { panic("the server is gone") }
  @await_load(logged)
}

// Waits for the log to say how a load went, after its first `logged` bytes.
pub fn Server.await_load(self, logged: Size = 0) -> Bool {
  @await_log(["reload: done", "reload: failed"], logged) == "reload: done"
}

// Returns the first of the phrases that's in the log after its first `logged` bytes.
fn Server.await_log(self, phrases: [Str], logged: Size = 0) -> Text {
  for _ in 0..1200 {
    _ = tasks.sleep(50ms)
    log = @read_log()
    if phrases.first_where(phrase => log[logged..].contains(phrase)) is some(found) { return found }
  }

  panic("the server never logged what was awaited")
}

pub fn Server.expect_load(self, routes: Str) {
  if not @load(routes) { panic("a table was refused") }
}

pub fn Server.load_within_a_minute(self, routes: Str) {
  deadline = Clock.monotonic() + 1m
  while not @load(routes) {
    if Clock.monotonic() > deadline { panic("ended calls kept a table from loading") }
    _ = tasks.sleep(2s)
  }
}

// A connection, which is closed when this is dropped.
pub unique type Client { socket: net.Conn, connection: listener.Connection }

pub fn Server.connect(self) -> Client {
  socket = net.connect("127.0.0.1", @port)
  connection = listener.wrap_outgoing(socket.id(), 60s)
  Client { socket, connection }
}

// Ann is staff, and everyone else is a controller.
pub fn Client.hello(edit self, name: Str) -> Text {
  @ask("HELLO {if name == "ann" { "staff" } else { "controller" }} secret-token-of-{name}")
}

pub fn Server.sign_in(self, name: Str) -> Client {
  var client = @connect()
  reply = client.hello(name)
  if reply != "OK" { panic("{name}'s HELLO got {reply}") }
  client
}

// Sends the requests a hundred at a time.
pub fn Client.ask_all(edit self, requests: [Text]) -> List<Text> {
  var replies = List<Text>()
  for batch in requests.chunks(100) {
    @connection.send("{batch.join("\n")}\n")
    for _ in batch { replies.push(@connection.read_line(16 << 20).utf8_lossy()) }
  }

  replies
}

pub fn Client.ask(edit self, request: Str) -> Text { @ask_all([request])[0] }

pub fn Client.expect_replies(edit self, requests: [Text], expected: Str) {
  for at, reply in @ask_all(requests) {
    if reply != expected {
      panic("request {at}, {requests[at]}, got {reply.first_bytes(200)}")
    }
  }
}

pub fn route_each(ids: [Text]) -> List<Text> { ids.map(id => "ROUTE {id} 44 {noon}") }

pub fn next_each(ids: [Text]) -> List<Text> { ids.map(id => "NEXT {id} 41") }

pub fn Client.end_each(edit self, ids: [Text]) { @expect_replies(ids.map(id => "END {id}"), "OK") }

// Opens calls until one is rejected as congestion, and returns the ids of those that were opened.
pub fn Client.fill(edit self, id_size: Size = 8) -> List<Text> {
  var opened = List<Text>(), sent = 0
  while opened.size == sent {
    ids = List.filled_by(100, at => (sent + at).zero_pad(id_size))
    sent += ids.size
    for at, reply in @ask_all(route_each(ids)) {
      if reply == "TRY a" {
        opened.push(ids[at])
      } else if reply != "REJECT 42 congestion" {
        panic("a new call got {reply}")
      }
    }
  }

  opened
}

// These each use a new connection.
pub fn Server.ask_all(self, requests: [Text]) -> List<Text> {
  var east = @sign_in("east")
  east.ask_all(requests)
}

pub fn Server.expect_reply(self, request: Str, expected: Str, name: Str = "east") {
  var client = @sign_in(name)
  client.expect_replies([request], expected)
}

pub fn Server.expect_staff_reply(self, request: Str, expected: Str) {
  @expect_reply(request, expected, "ann")
}
