// These tests run the real main on a simulated network and clock.
import sim
import tasks
import server/scenarios {
  checkpoint, close, kill, start, reload_config, run_command, send_sigterm, wait, write_bytes,
}

pub const sample_table = """
  group direct 2 per 10s
  group cheap 3 per 10s
  group backup 1 per 10s
  route 4420 daily@06:00-22:00 direct cheap backup
  route 44 daily@00:00-24:00 cheap backup
  """

pub const sample_id = "bb719b54"  // as sha256sum prints it
pub const arguments: List<Str> = ["--listen", "127.0.0.1:8090", "--table", "routes.txt"]
const controller_tokens = "CONTROLLER_TOKENS=east:secret-token-of-east,west:secret-token-of-west"
const staff_tokens = "STAFF_TOKENS=ann:secret-token-of-ann"
pub const noon = "2027-01-08T12:00:00+01:00"
pub const night = "2027-01-08T22:30:00+01:00"

pub fn direct_and_backup(direct: Str = "100 per 1h suspend 3 for 2s") -> Text {
  "group direct {direct}\ngroup backup 100 per 1h\nroute default daily@00:00-24:00 direct backup"
}

pub fn big_table(limit: Str) -> Text {
  "group big {limit}\ngroup spare 1000000 per 1s\nroute default daily@00:00-24:00 big spare"
}

// Starts the server, with the controllers east and west and the staff member ann signed in.
pub fn with_server(flags: [Str] = ["--groups-idle"], routes: Str = sample_table, scenario: fn()) {
  scenarios.run(
    main,
    settings: arguments + flags + [controller_tokens, staff_tokens],
    files: [("routes.txt", routes)],
    () => {
      sign_in("east", "controller", "east")
      sign_in("west", "controller", "west")
      sign_in("ann", "staff", "ann")
      scenario()
    },
  )
}

// Leaves it to the scene to run the server.
pub fn with_table_only(routes: Str, scenario: fn()) {
  scenarios.run(
    main,
    autostart: false,
    settings: [controller_tokens],
    files: [("routes.txt", routes)],
    scenario,
  )
}

// Sends a request on the named connection, which stays open, and returns the reply.
pub fn ask(connection: Str, request: Str) -> Text {
  write_bytes(connection, "{request}\n", 1s).bytes().utf8_lossy().trim_suffix("\n")
}

pub fn sign_in(connection: Str, role: Str, name: Str) {
  expect ask(connection, "HELLO {role} secret-token-of-{name}") == "OK"
}

pub fn route(connection: Str, id: Str, digits: Str = "442079460000", time: Str = noon) -> Text {
  ask(connection, "ROUTE {id} {digits} {time}")
}

// What WHY shows of the steps of one of east's calls.
pub fn steps_of(id: Str, connection: Str = "ann") -> Text {
  ask(connection, "WHY east {id}").cut_text(" steps=").1 else panic("the call isn't open")
}

pub fn expect_status(group: Str, from_state: Str) {
  expect ask("ann", "STATUS {group}") == "OK group={group} state={from_state}"
}

// Begins a call that must get `group`, and ends it with `cause`, which may be empty.
pub fn call_and_end(group: Str, cause: Str) {
  expect ask("east", "ROUTE brief 44 {noon}\nEND brief {cause}") == "TRY {group}\nOK"
}

pub fn load_table(lines: [Str]) {
  reload_config([("routes.txt", lines.join("\n").bytes)])
  wait(100ms)
}

pub fn load_direct(limit: Str) {
  load_table(["group direct {limit}", "route 44 daily@00:00-24:00 direct"])
}

pub fn load_big(limit: Str) { load_table([big_table(limit)]) }

const city_table = """
  group city 1 per 1h
  group national 100 per 1h
  group night 100 per 1h
  group backup 100 per 1h
  route 4420 daily@00:00-24:00 city +shorter
  route 442 daily@22:00-06:00 night
  route 44 daily@00:00-24:00 national +shorter
  route default daily@00:00-24:00 backup
  """

const city_id = "d723b6ea"  // as sha256sum prints it

const city_entries = "line=5 prefix=4420 rule=daily@00:00-24:00 groups=city "
  + "then line=7 prefix=44 rule=daily@00:00-24:00 groups=national "
  + "then line=8 prefix=default rule=daily@00:00-24:00 groups=backup"

test "a lookup shows every entry that a call could go on to" with scenarios {
  with_server(routes: city_table, () => {
    expect ask("ann", "LOOKUP 442079460000 {noon}") == "OK table={city_id} {city_entries}"
    expect ask("ann", "LOOKUP 33140000000 {noon}")
      == "OK table={city_id} line=8 prefix=default rule=daily@00:00-24:00 groups=backup"
  })
}

test "a load is refused, naming the line, if `+shorter` isn't last or follows no group"
    with scenarios {
  with_server(routes: city_table, () => {
    since = checkpoint()
    list = each("+shorter", "+shorter city", "city +shorter night", "city +shorter +shorter")
    load_table([city_table.replace("city +shorter", list)])
    expect since.was_logged("line 5: `+shorter` has to be")
    expect ask("ann", "LOOKUP 442079460000 {noon}") == "OK table={city_id} {city_entries}"
  })
}

test "`default` may end with `+shorter`, and has nowhere to go on to" with scenarios {
  with_server(routes: city_table, () => {
    since = checkpoint()
    load_table(["{city_table} +shorter"])
    expect since.was_logged("reload: done")
    expect route("east", "a", "33140000000") == "TRY backup"
    expect ask("east", "NEXT a") == "REJECT 34 exhausted"
  })
}

fn city_fields(line: Int, prefix: Str) -> Text {
  `controller="east" call="a" local_time="fri@12:00" `
    + "table=\"{city_id}\" line={line} prefix=\"{prefix}\" "
    + `rule="daily@00:00-24:00"`
}

test "a call goes on to shorter prefixes, and each offer is logged with its entry" with scenarios {
  with_server(routes: city_table, () => {
    since = checkpoint()
    expect route("east", "a") == "TRY city"
    expect ask("ann", "WHY east a")
      == "OK table={city_id} {city_entries} local_time=fri@12:00 steps=city:offered"
    expect ask("east", "NEXT a 41") == "TRY national"
    expect ask("east", "NEXT a 38") == "TRY backup"
    expect ask("east", "NEXT a") == "REJECT 34 exhausted"
    expect ask("ann", "WHY east a")
      == "OK table={city_id} {city_entries} local_time=fri@12:00 "
        + "steps=city:offered:41,national:offered:38,backup:offered"
    expect_status("national", "open used=1 limit=100 failures=1")
    expect since.log_lines() == [
      `info: offer group="city" ` + city_fields(5, "4420"),
      `info: offer group="national" ` + city_fields(7, "44"),
      `info: offer group="backup" ` + city_fields(8, "default"),
      `info: reject cause="exhausted" ` + city_fields(5, "4420"),
    ]
  })
}

test "a call overflows to shorter prefixes within one request" with scenarios {
  with_server(routes: city_table, () => {
    expect route("east", "a") == "TRY city"
    expect route("east", "b") == "TRY national"
    expect steps_of("b") == "city:window_spent,national:offered"
    expect ask("ann", "BLOCK national") == "OK"
    expect route("east", "c") == "TRY backup"
    expect steps_of("c") == "city:window_spent,national:blocked,backup:offered"

    expect ask("ann", "BLOCK backup") == "OK"
    since = checkpoint()
    expect ask("east", "END a\nROUTE a 442079460000 {noon}") == "OK\nREJECT 34 exhausted"
    expect since.log_lines() == [
      `info: overflow group="city" reason="window_spent" ` + city_fields(5, "4420"),
      `info: overflow group="national" reason="blocked" ` + city_fields(7, "44"),
      `info: overflow group="backup" reason="blocked" ` + city_fields(8, "default"),
      `info: reject cause="exhausted" ` + city_fields(5, "4420"),
    ]
  })
}

test "a call stops at an entry that doesn't go on" with scenarios {
  with_server(routes: city_table, () => {
    expect route("east", "a", time: "2027-01-08T22:00:00+01:00") == "TRY city"
    expect ask("east", "NEXT a\nNEXT a") == "TRY night\nREJECT 34 exhausted"
  })
}

test "all of a call's entries come from the table that it began with" with scenarios {
  with_server(routes: city_table, () => {
    expect route("east", "a") == "TRY city"
    load_table(city_table.lines()[..6])
    expect ask("east", "NEXT a\nNEXT a") == "TRY national\nTRY backup"
    expect route("east", "b") == "REJECT 34 exhausted"
    expect ask("ann", "WHY east b")
      .ends_with(" groups=city local_time=fri@12:00 steps=city:window_spent")
  })
}

test "a call goes on to the earlier of two lines with one prefix, and never to the other"
    with scenarios {
  with_server(routes: city_table, () => {
    load_table([
      city_table,
      "route 4420 daily@00:00-24:00 night",
      "route 44 daily@00:00-24:00 night",
    ])
    expect route("east", "a") == "TRY city"
    expect ask("east", "NEXT a\nNEXT a\nNEXT a") == "TRY national\nTRY backup\nREJECT 34 exhausted"
  })
}

test "a group that a later entry lists again isn't asked again, even if it has room by then"
    with scenarios {
  routes = city_table
    .replace("city +shorter", "night city +shorter")
    .replace("national +shorter", "city night +shorter")
    .replace("24:00 backup", "24:00 night backup city national")
  with_server(routes: routes, () => {
    expect ask("ann", "BLOCK night") == "OK"
    expect route("east", "a") == "TRY city"
    load_table([routes.replace("city 1 per", "city 9 per")])
    expect ask("ann", "UNBLOCK night") == "OK"

    since = checkpoint()
    expect ask("east", "NEXT a 41\nNEXT a 38\nNEXT a")
      == "TRY backup\nTRY national\nREJECT 34 exhausted"
    expect since.log_lines().size == 3
    expect steps_of("a") == "night:blocked,city:offered:41,backup:offered:38,national:offered"
    expect ask("ann", "WHY east a").contains(" groups=city,night then line=8 ")
    expect_status("city", "open used=1 limit=9 failures=1")
    expect_status("backup", "open used=1 limit=100 failures=1")
    expect_status("night", "open used=0 limit=100 failures=0")
  })
}

test "a group's later listing has no step and no log line" with scenarios {
  routes = """
    group a 1 per 1h
    group b 9 per 1h
    route 44 daily@00:00-24:00 a +shorter
    route default daily@00:00-24:00 a b
    """
  with_server(routes: routes, () => {
    expect route("east", "x", "44") == "TRY a"
    since = checkpoint()
    expect route("east", "y", "44") == "TRY b"
    expect ask("ann", "WHY east y")
      .ends_with(" groups=a,b local_time=fri@12:00 steps=a:window_spent,b:offered")
    overflows = since.log_lines().filter(line => line.contains("overflow"))
    expect overflows.size == 1 and overflows[0].contains(" line=3 ")
  })
}
