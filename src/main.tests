// The tables and helpers that scenes share. A scene runs the real main on a simulated network and
// clock, and scenes/ has a file of them for each subject.
import server/scenarios { reload_config, wait, write_bytes }

pub const sample_table = """
  group direct 2 per 10s
  group cheap 3 per 10s
  group backup 1 per 10s
  route 4420 daily@06:00-22:00 direct cheap backup
  route 44 daily@00:00-24:00 cheap backup
  """

pub const sample_id = "bb719b54"  // as sha256sum prints it
pub const arguments: List<Str> = ["--listen", "127.0.0.1:8090", "--table", "routes.txt"]
const controller_tokens = "CONTROLLER_TOKENS=east:secret-token-of-east,west:secret-token-of-west"
const staff_tokens = "STAFF_TOKENS=ann:secret-token-of-ann"
pub const noon = "2027-01-08T12:00:00+01:00"
pub const night = "2027-01-08T22:30:00+01:00"

pub const abc_table = """
  group a 9 per 1h
  group b 9 per 1h
  group c 9 per 1h
  route 44 daily@00:00-24:00 a b
  """

pub fn direct_and_backup(direct: Str = "100 per 1h suspend 3 for 2s") -> Text {
  "group direct {direct}\ngroup backup 100 per 1h\nroute default daily@00:00-24:00 direct backup"
}

pub fn big_table(limit: Str) -> Text {
  "group big {limit}\ngroup spare 1000000 per 1s\nroute default daily@00:00-24:00 big spare"
}

// Starts the server, with the controllers east and west and the staff member ann signed in.
pub fn with_server(flags: [Str] = ["--groups-idle"], routes: Str = sample_table, scenario: fn()) {
  scenarios.run(
    main,
    settings: arguments + flags + [controller_tokens, staff_tokens],
    files: [("routes.txt", routes)],
    () => {
      sign_in("east", "controller", "east")
      sign_in("west", "controller", "west")
      sign_in("ann", "staff", "ann")
      scenario()
    },
  )
}

// Leaves it to the scene to run the server.
pub fn with_table_only(routes: Str, scenario: fn()) {
  scenarios.run(
    main,
    autostart: false,
    settings: [controller_tokens],
    files: [("routes.txt", routes)],
    scenario,
  )
}

// Sends a request on the named connection, which stays open, and returns the reply.
pub fn ask(connection: Str, request: Str) -> Text {
  write_bytes(connection, "{request}\n", 1s).bytes().utf8_lossy().trim_suffix("\n")
}

pub fn sign_in(connection: Str, role: Str, name: Str) {
  expect ask(connection, "HELLO {role} secret-token-of-{name}") == "OK"
}

pub fn route(connection: Str, id: Str, digits: Str = "442079460000", time: Str = noon) -> Text {
  ask(connection, "ROUTE {id} {digits} {time}")
}

// What WHY shows of the steps of one of east's calls.
pub fn steps_of(id: Str, connection: Str = "ann") -> Text {
  ask(connection, "WHY east {id}").cut_text(" steps=").1 else panic("the call isn't open")
}

pub fn expect_status(group: Str, from_state: Str) {
  expect ask("ann", "STATUS {group}") == "OK group={group} state={from_state}"
}

// Begins a call that must get `group`, and ends it with `cause`, which may be empty.
pub fn call_and_end(group: Str, cause: Str) {
  expect ask("east", "ROUTE brief 44 {noon}\nEND brief {cause}") == "TRY {group}\nOK"
}

pub fn load_table(lines: [Str]) {
  reload_config([("routes.txt", lines.join("\n").bytes)])
  wait(100ms)
}

pub fn load_direct(limit: Str) {
  load_table(["group direct {limit}", "route 44 daily@00:00-24:00 direct"])
}

pub fn load_big(limit: Str) { load_table([big_table(limit)]) }
