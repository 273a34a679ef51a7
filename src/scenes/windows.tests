// A group's limit on its attempts, and how its count outlasts loads.
import tasks
import server/scenarios { checkpoint, wait }
import /src/main {
  ask, big_table, load_big, load_direct, load_table, noon, route, sample_table, sign_in, steps_of,
  with_server,
}

// Begins `calls` new calls at once. The first `big` of them must get big, and the rest spare.
fn expect_burst(calls: Size, big: Size) {
  burst = checkpoint().at
  requests = List.filled_by(calls, call => "ROUTE {burst}-{call} 44 {noon}")

  // A scene doesn't read while it writes, and the server waits once 64 KB of replies are unread.
  replies = requests.chunks(5000).map(batch => ask("east", batch.join("\n"))).join("\n")
  expect replies.count("TRY big") == big
  expect replies.lines()
    == List.filled_by(calls, at => if at < big { "TRY big" } else { "TRY spare" })
}

test "a spent group overflows until its window has moved on" with scenarios {
  with_server(() => {
    expect route("east", "c1") == "TRY direct"
    wait(5s)
    expect route("east", "c2") == "TRY direct"

    // The window runs on the server's clock, whatever time the call gives.
    expect route("east", "c3", time: "2031-01-08T12:00:00Z") == "TRY cheap"
    wait(5s)
    expect route("east", "c4") == "TRY direct"
    expect route("east", "c5") == "TRY cheap"
  })
}

test "controllers that call at once share each group's allowance" with scenarios {
  with_server(() => {
    for i in 0..7 { sign_in("east-{i}", "controller", "east") }
    replies = simulate(only: [], () => tasks.map_index(7, i => route("east-{i}", "c{i}")))
    expect replies.count(reply => reply == "TRY direct") == 2
    expect replies.count(reply => reply == "TRY cheap") == 3
    expect replies.count(reply => reply == "TRY backup") == 1
    expect replies.count(reply => reply == "REJECT 34 exhausted") == 1
  })
}

test "loading a table doesn't refill a group, even one that was left out in between"
    with scenarios {
  with_server(() => {
    expect route("east", "c1") == "TRY direct"
    expect route("east", "c2") == "TRY direct"
    load_table(["# no routes"])
    expect route("east", "c3") == "REJECT 3 no_route"
    load_table([sample_table])
    expect route("east", "c4") == "TRY cheap"
  })
}

test "shortening a group's period and restoring it doesn't refill the group" with scenarios {
  with_server(() => {
    load_direct("3 per 1m")
    for id in ["c1", "c2"] { expect route("east", id) == "TRY direct" }
    load_direct("1 per 10s")
    wait(10s)
    expect route("east", "c3") == "TRY direct"

    load_direct("3 per 1m")
    expect route("east", "c4") == "REJECT 34 exhausted"
    wait(50s)
    expect route("east", "c5") == "TRY direct"
  })
}

test "throttling a large limit and restoring it doesn't refill the group" with scenarios {
  with_server(routes: big_table("5000 per 1h"), () => {
    expect_burst(5000, big: 5000)
    load_big("10 per 1s")
    wait(3s)
    expect_burst(1, big: 1)
    load_big("5000 per 1h")
    expect_burst(5000, big: 0)
  })
}

test "a large limit with a longer period counts the bursts of earlier periods" with scenarios {
  (burst, limit, room) = each((2000, 10_000, 4000), (6000, 20_000, 2000))
  with_server(routes: big_table("{burst} per 1s"), () => {
    for _ in 0..3 {
      expect_burst(burst, big: burst)
      wait(1.5s)
    }

    load_big("{limit} per 1m")
    expect_burst(limit, big: room)
  })
}

test "a large limit that a longer period leaves spent comes back whole" with scenarios {
  with_server(routes: big_table("5000 per 1s"), () => {
    expect_burst(5000, big: 5000)
    wait(2s)
    expect_burst(1, big: 1)
    load_big("5001 per 5s")
    expect route("east", "c1") == "TRY spare"
    expect steps_of("c1") == "big:window_spent,spare:offered"
    wait(7s)
    expect_burst(6000, big: 5001)
  })
}

test "a period that's made a day long counts a whole day back" with scenarios {
  with_server(routes: big_table("5000 per 1s"), () => {
    expect_burst(5000, big: 5000)
    wait(23h, jumps: 4)
    expect_burst(1, big: 1)
    load_big("5000 per 24h")
    expect_burst(1, big: 0)
    wait(1h + 15m, jumps: 4)
    expect_burst(5000, big: 4999)
  })
}
