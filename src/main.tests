// These tests run the real main on a simulated network and clock.
import server/scenarios { checkpoint, run_command, send_sigterm, write_bytes }

const sample_table = """
  group direct 2 per 10s
  group cheap 3 per 10s
  group backup 1 per 10s
  route 4420 daily@06:00-22:00 direct cheap backup
  route 44 daily@00:00-24:00 cheap backup
  """

const noon = "2027-01-08T12:00:00+01:00"
const night = "2027-01-08T22:30:00+01:00"

fn with_server(scenario: fn()) {
  scenarios.run(
    main,
    settings: ["--listen", "127.0.0.1:8090", "--table", "routes.txt"],
    files: [("routes.txt", sample_table)],
    scenario,
  )
}

// Sends a request on the named connection, which stays open, and returns the reply.
fn ask(connection: Str, request: Str) -> Text {
  write_bytes(connection, "{request}\n", 1s).bytes().utf8_lossy().trim_suffix("\n")
}

test "a lookup shows the entry with the longest prefix that covers the time" with scenarios {
  with_server(() => {
    expect ask("ann", "LOOKUP 442079460000 {noon}")
      == "OK line=4 prefix=4420 rule=daily@06:00-22:00 groups=direct,cheap,backup"
    expect ask("ann", "LOOKUP 442079460000 {night}")
      == "OK line=5 prefix=44 rule=daily@00:00-24:00 groups=cheap,backup"
    expect ask("ann", "LOOKUP 4 {noon}") == "OK no_route"
    expect ask("ann", "LOOKUP 44x {noon}") == "ERR bad_digits"
    expect ask("ann", "LOOKUP 44 noon") == "ERR bad_time"
  })
}

test "a line that isn't a request closes the connection" with scenarios {
  with_server(() => {
    reply = write_bytes("ann", "{each("HELLO", "4".repeat(2000))}\nLOOKUP 44 {noon}\n", 1s)
    expect reply.bytes() == "ERR bad_request\n"
    expect reply.is_closed()
  })
}

test "the server doesn't start with a bad table" with scenarios {
  scenarios.run(
    main,
    autostart: false,
    files: [("routes.txt", "\nroute 4x daily@00:00-24:00 direct")],
    () => {
      result = run_command("--listen 127.0.0.1:8090 --table routes.txt")
      expect result.exit_code == 2
      expect result.stderr.contains("line 2: a prefix is")
    },
  )
}

test "a shutdown doesn't wait for an idle client" with scenarios {
  with_server(() => {
    expect ask("ann", "LOOKUP 4 {noon}") == "OK no_route"
    since = checkpoint()
    send_sigterm()
    expect since.exit_codes() == [0]
    expect checkpoint().at - since.at < 1000
  })
}
