// Shutting down, starting again, and the wait after a start.
import sim
import tasks
import server/scenarios { checkpoint, kill, start, send_sigterm, wait, write_bytes }
import /src/main {
  arguments, ask, big_table, call_and_end, direct_and_backup, load_big, load_direct, noon, route,
  sign_in, steps_of, with_server,
}

// Waits until the server has been running for this long. It starts when the scene does.
fn wait_until_uptime(uptime: Duration) { wait(uptime - 1ms * checkpoint().since, jumps: 4) }

test "a shutdown doesn't wait for an idle client" with scenarios {
  with_server(() => {
    expect ask("ann", "LOOKUP 4 {noon}") == "OK no_route"
    since = checkpoint()
    send_sigterm()
    expect since.exit_codes() == [0]
    expect checkpoint().at - since.at < 1000
  })
}

// The next server may be listening by then, and its wait only allows for earlier attempts.
test "no group is offered once a shutdown has freed the port" with scenarios {
  with_server(() => {
    expect route("east", "c1") == "TRY direct"
    request = each("ROUTE c2 44 {noon}", "NEXT c1")

    // The request waits behind more replies than the controller has read.
    _ = write_bytes("east", "{"END c0\n".repeat(25_000)}{request}\n", 0s)
    since = checkpoint()
    (_, replies) = tasks.all(send_sigterm, () => {
      wait(1s)
      write_bytes("east", "", 1s).bytes().utf8_lossy()
    })

    expect not replies.contains("TRY") and not since.was_logged("offer")
    expect replies.ends_with("OK\nERR try_later\n")
  })
}

test "a restart doesn't refill a group, and doesn't begin a call again" with scenarios {
  with_server([], () => {
    wait(10s)
    expect route("east", "c1") == "TRY direct"
    expect route("east", "c2") == "TRY direct"
    if each(true, false) { kill() } else { send_sigterm() }
    start([])

    sign_in("east-again", "controller", "east")
    expect ask("east-again", "NEXT c1") == "ERR unknown_call"
    wait(9s)
    since = checkpoint()
    expect route("east-again", "c3") == "REJECT 34 exhausted"
    expect since.was_logged(`group="direct" reason="starting"`)
    wait(1s)
    expect route("east-again", "c4") == "TRY direct"
  })
}

test "closing a group and reopening it doesn't end its wait after a restart" with scenarios {
  with_server([], () => {
    wait(10s)
    for id in ["c1", "c2"] { expect route("east", id) == "TRY direct" }
    start([])
    load_direct("0 per 1s")
    load_direct("2 per 10s")

    sign_in("east-again", "controller", "east")
    wait(8s)
    expect route("east-again", "c3") == "REJECT 34 exhausted"
    wait(2s)
    expect route("east-again", "c4") == "TRY direct"
  })
}

// A reply takes a scene 100 ms, so each side of the boundary has a run of its own.
test "the wait after a start ends on the millisecond, even if the group is closed meanwhile"
    with scenarios {
  sim.set_max_delay(0ms)  // Otherwise each of the server's waits takes a little time too.
  (hours, is_closed_meanwhile) = each((1, false), (1, true), (24, false))
  (early, steps) = each((1ms, "big:starting,spare:offered"), (0s, "big:offered"))
  with_server([], big_table("9 per {hours}h"), () => {
    if is_closed_meanwhile {
      wait_until_uptime(10m)
      load_big("0 per 1ms")
      load_big("9 per {hours}h")
    }

    // The first connections are closed once they've been silent for a day.
    wait_until_uptime(1h * hours - 1m)
    sign_in("late", "controller", "east")
    sign_in("ann-late", "staff", "ann")
    wait_until_uptime(1h * hours - early - 1ms)  // A request takes 1 ms to reach the server.
    expect route("late", "c1") == (if early > 0s { "TRY spare" } else { "TRY big" })
    expect steps_of("c1", "ann-late") == steps
  })
}

test "a restart forgets blocks, suspensions and failures, but not a limit of 0" with scenarios {
  with_server(routes: direct_and_backup() + "\ngroup shut 0 per 1h", () => {
    for _ in 0..3 { call_and_end("direct", "41") }
    expect ask("ann", "BLOCK backup") == "OK"
    expect ask("ann", "STATUS") == "OK out=backup:blocked,direct:suspended,shut:closed"
    start(arguments.map(word => Text(word)) + ["--groups-idle"])
    sign_in("ann-again", "staff", "ann")
    expect ask("ann-again", "STATUS\nSTATUS direct")
      == "OK out=shut:closed\nOK group=direct state=open used=0 limit=100 failures=0"
  })
}
