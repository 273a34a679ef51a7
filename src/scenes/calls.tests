// A call, from its ROUTE until it ends or is forgotten.
import tasks
import server/scenarios { checkpoint, close, wait }
import /src/main { abc_table, ask, night, noon, route, sign_in, with_server }

test "a call is offered each group once, and then rejected" with scenarios {
  with_server(() => {
    expect route("east", "c1") == "TRY direct"
    expect route("east", "c1") == "ERR duplicate_call"
    expect ask("east", "NEXT c1") == "TRY cheap"
    close("east")  // A call outlives its connection.
    sign_in("east", "controller", "east")
    expect ask("east", "NEXT c1") == "TRY backup"
    expect ask("east", "NEXT c1") == "REJECT 34 exhausted"
    expect ask("east", "NEXT c1") == "REJECT 34 exhausted"
    expect route("east", "c1") == "ERR duplicate_call"

    expect ask("east", "END c1") == "OK"
    expect ask("east", "NEXT c1") == "ERR unknown_call"
    expect route("east", "c1", time: night) == "TRY cheap"
  })
}

test "a call that can't be routed is told why, and the connection carries on" with scenarios {
  with_server(() => {
    expect route("east", "c1", "33142685300") == "REJECT 3 no_route"
    expect route("east", "c".repeat(257)) == "ERR bad_call_id"
    expect ask("east", "ROUTE c2 44x {noon}\nROUTE c2 44 {noon}") == "ERR bad_digits\nTRY cheap"
  })
}

test "connections that ask about one call at once get different groups" with scenarios {
  with_server(() => {
    expect route("east", "c1") == "TRY direct"
    for i in 0..3 { sign_in("east-{i}", "controller", "east") }
    replies = simulate(only: [], () => tasks.map_index(3, i => ask("east-{i}", "NEXT c1")))
    expect replies.sorted() == ["REJECT 34 exhausted", "TRY backup", "TRY cheap"]
  })
}

test "a call is forgotten ten minutes after its last request" with scenarios {
  with_server(() => {
    expect route("east", "c1") == "TRY direct"
    wait(9m + 55s)
    expect ask("east", "NEXT c1") == "TRY cheap"
    wait(9m + 55s)
    expect ask("east", "NEXT c1") == "TRY backup"
    wait(10m + 30s)
    expect ask("east", "NEXT c1") == "ERR unknown_call"
  })
}

test "a controller with too many open calls only loses its own new ones" with scenarios {
  with_server(["--groups-idle", "--max-calls", "1"], () => {
    expect route("east", "c1") == "TRY direct"
    expect route("east", "c2") == "REJECT 42 congestion"
    expect route("west", "c1") == "TRY direct"
    expect ask("east", "NEXT c1") == "TRY cheap"
    expect ask("east", "END c1") == "OK"
    expect route("east", "c2") == "TRY cheap"
  })
}

test "an exhausted call counts as open, and one that's turned away doesn't" with scenarios {
  with_server(["--groups-idle", "--max-calls", "1"], abc_table, () => {
    expect route("east", "w", "33") == "REJECT 3 no_route"
    expect route("east", "x", "44") == "TRY a"
    expect ask("east", "NEXT x\nNEXT x") == "TRY b\nREJECT 34 exhausted"

    since = checkpoint()
    expect route("east", "y", "44") == "REJECT 42 congestion"
    expect since.log_lines() == [`info: reject cause="congestion" controller="east" call="y"`]
    expect ask("east", "NEXT y") == "ERR unknown_call"

    expect ask("east", "END x") == "OK"
    expect route("east", "y", "44") == "TRY a"
  })
}
