// The causes that calls report, and the suspensions and trials that they lead to. The timing of
// trials is tested in commands.tests.
import server/scenarios { checkpoint, wait }
import /src/main {
  ask, call_and_end, direct_and_backup, expect_status, load_table, route, steps_of, with_server,
}

fn expect_overflow(id: Str, reason: Str) {
  expect route("east", id) == "TRY backup"
  expect steps_of(id) == "direct:{reason},backup:offered"
}

test "staff see each cause beside its offer, but not one that follows a rejection" with scenarios {
  with_server(() => {
    expect route("east", "a") == "TRY direct"
    expect ask("east", "NEXT a\nNEXT a 127\nNEXT a") == "TRY cheap\nTRY backup\nREJECT 34 exhausted"
    expect ask("east", "NEXT a 41") == "REJECT 34 exhausted"
    expect steps_of("a") == "direct:offered,cheap:offered:127,backup:offered"
    expect ask("east", "END a 1\nEND a 41\nNEXT a 41") == "OK\nOK\nERR unknown_call"
  })
}

test "a bad cause or a denied request changes nothing, and the connection carries on"
    with scenarios {
  with_server(routes: direct_and_backup(), () => {
    expect route("east", "a") == "TRY direct"
    for cause in ["0", "128", "busy", "-41", "+41", "4.1", "9".repeat(30)] {
      expect ask("east", "NEXT a {cause}\nEND a {cause}") == "ERR bad_cause\nERR bad_cause"
    }

    for request in ["BLOCK direct", "STATUS", "STATUS direct"] {
      expect ask("east", request) == "ERR denied"
    }

    expect ask("east", "NEXT a") == "TRY backup"
    expect steps_of("a") == "direct:offered,backup:offered"
    expect_status("direct", "open used=1 limit=100 failures=0")
    expect ask("ann", "BLOCK nosuch\nSTATUS nosuch") == "ERR unknown_group\nERR unknown_group"
  })
}

test "a load is refused, naming the line, if its rule for suspending is wrong" with scenarios {
  with_server(routes: direct_and_backup(), () => {
    since = checkpoint()
    rule = each("0 for 2s", "1001 for 2s", "3 for 25h", "3")
    load_table([direct_and_backup("7 per 1h suspend {rule}")])
    expect since.was_logged("line 1: expected `suspend FAILS for PAUSE`")
    expect_status("direct", "open used=0 limit=100 failures=0")
  })
}

test "failures from any controller suspend a group, until staff unblock it" with scenarios {
  with_server(routes: direct_and_backup(), () => {
    for id in ["a", "b"] { expect route("east", id) == "TRY direct" }
    expect route("west", "c") == "TRY direct"
    expect ask("east", "NEXT a 41") == "TRY backup"
    expect ask("east", "NEXT b 38") == "TRY backup"
    expect ask("west", "END c 102") == "OK"
    expect route("east", "d") == "TRY backup"
    expect steps_of("a") == "direct:offered:41,backup:offered"
    expect steps_of("d") == "direct:suspended,backup:offered"
    expect_status("direct", "suspended used=3 limit=100 failures=3")
    expect ask("ann", "STATUS") == "OK out=direct:suspended"

    expect ask("ann", "UNBLOCK direct") == "OK"
    expect route("east", "e") == "TRY direct"
    expect_status("direct", "open used=4 limit=100 failures=0")
  })
}

test "only failures in a row count, and a new FAILS waits for the next one" with scenarios {
  with_server(routes: direct_and_backup(), () => {
    for cause in ["41", "41", "34", "41", "", "41"] { call_and_end("direct", cause) }
    expect_status("direct", "open used=6 limit=100 failures=2")
    load_table([direct_and_backup("100 per 1h suspend 1 for 2s")])
    expect_status("direct", "open used=6 limit=100 failures=2")
    call_and_end("direct", "42")
    expect_status("direct", "suspended used=7 limit=100 failures=3")
  })
}

test "a report from before a suspension or a restoration counts for nothing" with scenarios {
  with_server(routes: direct_and_backup(), () => {
    for id in ["a", "b", "c", "d", "e"] { expect route("east", id) == "TRY direct" }
    for id in ["a", "b", "c"] { expect ask("east", "END {id} 41") == "OK" }
    expect ask("east", "END d 16") == "OK"
    expect_status("direct", "suspended used=5 limit=100 failures=3")

    wait(2s)
    expect route("east", "t") == "TRY direct"
    expect ask("east", "END t 16") == "OK"
    expect ask("east", "NEXT e 41") == "TRY backup"
    expect steps_of("e") == "direct:offered:41,backup:offered"
    expect_status("direct", "open used=6 limit=100 failures=0")
  })
}

test "a trial waits for room in the window, and a suspension follows each load" with scenarios {
  with_server(routes: direct_and_backup("3 per 1h suspend 3 for 2s"), () => {
    for _ in 0..3 { call_and_end("direct", "41") }
    expect_overflow("a", "suspended")
    wait(3s)
    expect_overflow("b", "window_spent")

    load_table([direct_and_backup("5 per 1h suspend 3 for 2s")])
    expect_status("direct", "suspended used=3 limit=5 failures=3")
    expect route("east", "c") == "TRY direct"
    expect_overflow("d", "suspended")

    load_table([direct_and_backup("5 per 1h suspend 3 for 1h")])
    wait(3s)
    expect_overflow("e", "suspended")

    load_table([direct_and_backup("5 per 1h")])
    expect_status("direct", "open used=4 limit=5 failures=0")
  })
}

test "a suspension and a restoration are each logged once" with scenarios {
  with_server(routes: direct_and_backup("100 per 1h suspend 1 for 2s"), () => {
    (command, reply) = each(("NEXT", "TRY backup"), ("END", "OK"))
    since = checkpoint()
    for (id, cause) in [("failure", 41), ("failed-trial", 41), ("trial", 16), ("again", 41)] {
      expect route("east", id) == "TRY direct"
      expect ask("east", "{command} {id} {cause}") == reply
      wait(2s)
    }

    for _ in 0..2 { load_table([direct_and_backup("100 per 1h")]) }
    (suspend, restore) = (`warn: suspend group="direct"`, `info: restore group="direct"`)
    expect since.log_lines().filter(line => line.contains("suspend") or line.contains("restore"))
      == [suspend, restore, suspend, restore]
  })
}
