// Loading a table, and refusing a bad one.
import server/scenarios { checkpoint, run_command }
import /src/main { ask, load_table, route, with_server, with_table_only }

test "a call in progress finishes its own list after a new table is loaded" with scenarios {
  with_server(() => {
    expect route("east", "before") == "TRY direct"
    load_table([
      "group fiber 9 per 1s",
      "group direct 9 per 1s",
      "route 4 daily@00:00-24:00 fiber direct",
    ])
    expect route("east", "after") == "TRY fiber"
    expect ask("east", "NEXT before") == "TRY cheap"
    expect ask("east", "NEXT before") == "TRY backup"
    expect ask("east", "NEXT before") == "REJECT 34 exhausted"
    expect ask("east", "NEXT after") == "TRY direct"
  })
}

test "a limit of 0 closes a group at once, even to calls in progress" with scenarios {
  with_server(() => {
    expect route("east", "c1") == "TRY direct"
    load_table(["group cheap 0 per 10s"])
    expect ask("east", "NEXT c1") == "TRY backup"
  })
}

test "a bad table is logged, and changes nothing" with scenarios {
  with_server(() => {
    since = checkpoint()
    load_table(["group direct 0 per 10s", "route 44 daily@00:00-24:00 nowhere"])
    expect since.was_logged("line 2: a group has to be declared")
    expect route("east", "c1") == "TRY direct"
  })
}

test "the server doesn't start with a bad table" with scenarios {
  with_table_only("\nroute 4x daily@00:00-24:00 direct", () => {
    result = run_command("--listen 127.0.0.1:8090 --table routes.txt")
    expect result.exit_code == 2
    expect result.stderr.contains("line 2: a prefix is")
  })
}
