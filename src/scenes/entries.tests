// Which entry a number and a time choose, and how staff can read that.
import server/scenarios
import /src/main {
  abc_table, ask, expect_status, load_table, night, noon, route, sample_id, with_server,
}

test "a lookup shows the entry with the longest prefix that covers the time" with scenarios {
  with_server(() => {
    expect ask("ann", "LOOKUP 442079460000 {noon}")
      == "OK table={sample_id} line=4 prefix=4420 rule=daily@06:00-22:00 groups=direct,cheap,backup"
    expect ask("ann", "LOOKUP 442079460000 {night}")
      == "OK table={sample_id} line=5 prefix=44 rule=daily@00:00-24:00 groups=cheap,backup"
    expect ask("ann", "LOOKUP 4 {noon}") == "OK no_route"
    expect ask("ann", "LOOKUP 44x {noon}") == "ERR bad_digits"
    expect ask("ann", "LOOKUP 44 noon") == "ERR bad_time"
  })
}

test "two lines route a Friday night that runs into Saturday" with scenarios {
  with_server(() => {
    load_table([
      "group night 1 per 1s",
      "group backup 1 per 1s",
      "route 44 fri@22:00-24:00 night",
      "route 44 sat@00:00-06:00 night",
      "route default daily@00:00-24:00 backup",
    ])
    for time in ["08T22:00", "09T00:00", "09T05:59"] {
      expect ask("ann", "LOOKUP 4420 2027-01-{time}:00+01:00").ends_with(" groups=night")
    }

    for time in ["08T02:00", "09T06:00"] {
      expect ask("ann", "LOOKUP 4420 2027-01-{time}:00+01:00").ends_with(" groups=backup")
    }
  })
}

test "a lone plus is a prefix, but not a number" with scenarios {
  routes = """
    group a 9 per 1h
    group b 9 per 1h
    group c 9 per 1h
    route default daily@00:00-24:00 a b c
    route + daily@00:00-24:00 b
    """
  with_server(routes: routes, () => {
    expect route("east", "p", "+") == "ERR bad_digits"
    expect ask("ann", "LOOKUP + {noon}") == "ERR bad_digits"
    expect_status("b", "open used=0 limit=9 failures=0")
    expect ask("east", "NEXT p") == "ERR unknown_call"
    expect route("east", "p", "+44") == "TRY b"
  })
}

test "staff can read what chose a call's groups, even after that table is replaced" with scenarios {
  with_server(() => {
    expect route("east", "c1") == "TRY direct"
    load_table(["group cheap 0 per 10s"])
    expect ask("east", "NEXT c1") == "TRY backup"
    expect ask("ann", "WHY east c1")
      == "OK table={sample_id} line=4 prefix=4420 rule=daily@06:00-22:00 groups=direct,cheap,backup "
        + "local_time=fri@12:00 steps=direct:offered,cheap:closed,backup:offered"
    expect ask("ann", "WHY west c1") == "ERR unknown_call"
    expect ask("west", "WHY east c1") == "ERR denied"
  })
}

test "a number is matched key for key, as it's sent" with scenarios {
  with_server(routes: "{abc_table}\nroute *21# daily@00:00-24:00 c", () => {
    for number in ["+4420", "004420", "*21"] {
      expect route("east", "x", number) == "REJECT 3 no_route"
    }

    expect route("east", "x", "*21#4420") == "TRY c"
    expect route("east", "y", "4420") == "TRY a"
  })
}
