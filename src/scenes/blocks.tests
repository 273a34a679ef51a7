// BLOCK and UNBLOCK, and what STATUS lists.
import server/scenarios { checkpoint, wait }
import /src/main {
  ask, call_and_end, direct_and_backup, expect_status, load_table, route, steps_of, with_server,
}

test "a blocked group is offered to no call, even one in progress, until it's unblocked"
    with scenarios {
  with_server(routes: direct_and_backup(), () => {
    expect route("east", "a") == "TRY direct"
    expect ask("ann", "BLOCK backup") == "OK"
    expect ask("ann", "BLOCK direct") == "OK"
    load_table([direct_and_backup("50 per 1m")])
    expect ask("east", "NEXT a") == "REJECT 34 exhausted"
    expect route("east", "b") == "REJECT 34 exhausted"
    expect steps_of("b") == "direct:blocked,backup:blocked"

    expect ask("ann", "UNBLOCK direct") == "OK"
    expect ask("east", "NEXT b") == "REJECT 34 exhausted"
    expect route("east", "c") == "TRY direct"
  })
}

test "unblocking refunds no attempt, and doesn't end the wait after a start" with scenarios {
  with_server([], direct_and_backup("1 per 10s"), () => {
    expect ask("ann", "BLOCK direct\nUNBLOCK direct") == "OK\nOK"
    expect route("east", "a") == "REJECT 34 exhausted"
    expect steps_of("a") == "direct:starting,backup:starting"
    wait(10s)
    expect route("east", "b") == "TRY direct"
    expect ask("ann", "BLOCK direct\nUNBLOCK direct") == "OK\nOK"
    expect route("east", "c") == "REJECT 34 exhausted"
    expect steps_of("c") == "direct:window_spent,backup:starting"
  })
}

test "only staff block and unblock, and each time is logged with who sent it" with scenarios {
  with_server(routes: direct_and_backup(), () => {
    command = each("BLOCK", "UNBLOCK")
    since = checkpoint()
    for group in ["direct", "nosuch"] { expect ask("east", "{command} {group}") == "ERR denied" }
    expect ask("ann", "{command} nosuch") == "ERR unknown_group"
    for _ in 0..2 { expect ask("ann", "{command} direct") == "OK" }

    line = "info: {command.lower_ascii()} " + `group="direct" staff="ann"`
    expect since.log_lines() == [line, line]
  })
}

test "a block outlasts a load, and a rejected call's causes count for nothing" with scenarios {
  with_server(routes: direct_and_backup(), () => {
    expect route("east", "a") == "TRY direct"
    for _ in 0..2 { expect ask("ann", "BLOCK backup") == "OK" }
    load_table(["# a comment", direct_and_backup()])
    expect ask("ann", "STATUS") == "OK out=backup:blocked"
    expect ask("east", "NEXT a 41") == "REJECT 34 exhausted"
    expect steps_of("a") == "direct:offered:41,backup:blocked"

    expect ask("ann", "UNBLOCK backup") == "OK"
    expect ask("east", "NEXT a 41") == "REJECT 34 exhausted"
    expect ask("east", "END a 16") == "OK"
    expect_status("direct", "open used=1 limit=100 failures=1")
    expect_status("backup", "open used=0 limit=100 failures=0")
    expect ask("ann", "STATUS") == "OK out=none"
  })
}

test "any group counts its failures, and a block is shown before a limit of 0" with scenarios {
  with_server(routes: direct_and_backup(), () => {
    expect ask("ann", "BLOCK direct") == "OK"
    for _ in 0..5 { call_and_end("backup", "41") }
    expect_status("backup", "open used=5 limit=100 failures=5")
    load_table([direct_and_backup("0 per 1h")])
    expect ask("ann", "STATUS") == "OK out=direct:blocked"
    expect ask("ann", "UNBLOCK direct") == "OK"
    expect ask("ann", "STATUS") == "OK out=direct:closed"
  })
}

test "the groups that aren't open are listed in byte order, even those that a table has left out"
    with scenarios {
  routes = "group a-1 1 per 1h\ngroup a 0 per 1h\ngroup b 1 per 1ms\ngroup Z 0 per 1h"
  with_server([], routes, () => {
    load_table(["group a.b 1 per 1h"])
    expect ask("ann", "BLOCK Z") == "OK"
    expect ask("ann", "STATUS") == "OK out=Z:blocked,a:closed,a-1:starting,a.b:starting"
    expect_status("a-1", "starting used=0 limit=1 failures=0")
  })
}
