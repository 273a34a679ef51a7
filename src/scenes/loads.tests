// Loading a table, and refusing a bad one.
import server/scenarios { checkpoint, run_command }
import /src/main { abc_table, ask, expect_status, load_table, route, with_server, with_table_only }

test "a call in progress finishes its own list after a new table is loaded" with scenarios {
  with_server(() => {
    expect route("east", "before") == "TRY direct"
    load_table([
      "group fiber 9 per 1s",
      "group direct 9 per 1s",
      "route 4 daily@00:00-24:00 fiber direct",
    ])
    expect route("east", "after") == "TRY fiber"
    expect ask("east", "NEXT before") == "TRY cheap"
    expect ask("east", "NEXT before") == "TRY backup"
    expect ask("east", "NEXT before") == "REJECT 34 exhausted"
    expect ask("east", "NEXT after") == "TRY direct"
  })
}

test "a limit of 0 closes a group at once, even to calls in progress" with scenarios {
  with_server(() => {
    expect route("east", "c1") == "TRY direct"
    load_table(["group cheap 0 per 10s"])
    expect ask("east", "NEXT c1") == "TRY backup"
  })
}

test "a bad table is logged, and changes nothing" with scenarios {
  with_server(() => {
    since = checkpoint()
    load_table(["group direct 0 per 10s", "route 44 daily@00:00-24:00 nowhere"])
    expect since.was_logged("line 2: a group has to be declared")
    expect route("east", "c1") == "TRY direct"
  })
}

test "the server doesn't start with a bad table" with scenarios {
  with_table_only("\nroute 4x daily@00:00-24:00 direct", () => {
    result = run_command("--listen 127.0.0.1:8090 --table routes.txt")
    expect result.exit_code == 2
    expect result.stderr.contains("line 2: a prefix is")
  })
}

test "an empty file is a table at a start, but not at a load" with scenarios {
  with_server(routes: "", () => {
    expect route("east", "x", "44") == "REJECT 3 no_route"
    load_table([abc_table])
    expect route("east", "x", "44") == "TRY a"

    since = checkpoint()
    load_table([])
    expect since.was_logged("reload: failed")
    expect route("east", "y", "44") == "TRY a"
  })
}

test "a group that a table leaves out still takes old calls, and can be blocked" with scenarios {
  with_server(routes: abc_table, () => {
    for id in ["x", "y"] { expect route("east", id, "44") == "TRY a" }
    load_table(["group c 9 per 1h", "route 44 daily@00:00-24:00 c"])
    expect ask("east", "NEXT x") == "TRY b"
    expect ask("ann", "BLOCK b") == "OK"
    expect ask("ann", "STATUS") == "OK out=b:blocked"
    expect ask("east", "NEXT y") == "REJECT 34 exhausted"
    expect_status("b", "blocked used=1 limit=9 failures=0")
  })
}
