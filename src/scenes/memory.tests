// What is turned away while memory is short. A scene has no real limit, so the scripts in test/ try
// the built server with one.
import runtime
import server/scenarios { checkpoint }
import /src/main {
  ask, expect_status, load_table, noon, route, sample_table, steps_of, with_server,
}

test "a shortage of memory only turns away the calls that would be opened" with scenarios {
  with_server(() => {
    expect route("east", "c1") == "TRY direct"
    runtime.simulate_memory_shortage(true)
    expect route("east", "c2") == "REJECT 42 congestion"
    expect route("east", "c1") == "ERR duplicate_call"
    expect route("east", "c3", "33") == "REJECT 3 no_route"
    expect ask("east", "NEXT c1") == "TRY cheap"
    expect ask("east", "NEXT c2") == "ERR unknown_call"

    runtime.simulate_memory_shortage(false)
    expect route("east", "c2") == "TRY direct"
  })
}

test "a NEXT that there's no room for counts its cause, and leaves the call where it was"
    with scenarios {
  names = List.filled_by(9, at => "g{at}")
  routes = names.map(name => "group {name} 9 per 1h suspend 1 for 1h\n").join("")
    + "route 44 daily@00:00-24:00 {names[..8].join(" ")}\nroute 4420 daily@00:00-24:00 g8 +shorter"
  with_server(routes: routes, () => {
    for id in ["long", "silent", "spent"] { expect route("east", id) == "TRY g8" }
    expect ask("east", "{"NEXT spent\n".repeat(8)}NEXT spent").ends_with("g7\nREJECT 34 exhausted")
    expect route("east", "short", "44") == "TRY g0"

    runtime.simulate_memory_shortage(true)
    expect ask("east", "NEXT silent\nNEXT silent 41")
      == "REJECT 42 congestion\nREJECT 42 congestion"
    expect_status("g8", "open used=3 limit=9 failures=0")
    since = checkpoint()
    for _ in 0..2 { expect ask("east", "NEXT long 41") == "REJECT 42 congestion" }
    lines = since.log_lines()
    expect lines.size == 3 and lines[0] == `warn: suspend group="g8"`
    expect lines[1].starts_with(`info: reject cause="congestion"`)
      and lines[1].contains(" line=11 ")
    expect steps_of("long") == "g8:offered:41"
    expect_status("g8", "suspended used=3 limit=9 failures=1")
    expect_status("g0", "open used=2 limit=9 failures=0")
    expect ask("east", "NEXT short\nNEXT spent") == "TRY g1\nREJECT 34 exhausted"

    runtime.simulate_memory_shortage(false)
    expect ask("east", "NEXT long 41") == "TRY g0"
    expect_status("g8", "suspended used=3 limit=9 failures=1")
  })
}

test "a shortage of memory only refuses a table that's larger" with scenarios {
  with_server(() => {
    expect route("east", "c1") == "TRY direct"
    runtime.simulate_memory_shortage(true)
    since = checkpoint()
    load_table([sample_table, each("group fiber 1 per 1s", "route 33 daily@00:00-24:00 cheap")])
    expect since.was_logged("too little memory") and not since.was_logged("reload: done")
    expect ask("ann", "STATUS fiber\nLOOKUP 33 {noon}") == "ERR unknown_group\nOK no_route"

    load_table([sample_table.replace("cheap 3", "cheap 0")])
    expect ask("east", "NEXT c1") == "TRY backup"
  })
}
