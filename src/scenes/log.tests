// What the log says of a decision, and what it mustn't say.
import server/scenarios { checkpoint }
import /src/main { ask, night, noon, route, sample_id, sign_in, with_server }

test "each decision is logged with its prefix, rule and overflow reason" with scenarios {
  with_server(() => {
    for id in ["a", "b", "c"] { expect route("west", id, time: night) == "TRY cheap" }

    since = checkpoint()
    expect route("east", "c1", time: night) == "TRY backup"
    expect ask("east", "NEXT c1") == "REJECT 34 exhausted"
    expect route("east", "c2", "33") == "REJECT 3 no_route"

    fields = `controller="east" call="c1" local_time="fri@22:30" `
      + "table=\"{sample_id}\" "
      + `line=5 prefix="44" rule="daily@00:00-24:00"`
    expect since.log_lines() == [
      `info: overflow group="cheap" reason="window_spent" ` + fields,
      `info: offer group="backup" ` + fields,
      `info: reject cause="exhausted" ` + fields,
      `info: reject cause="no_route" controller="east" call="c2"`,
    ]
  })
}

test "no token or dialed number is logged, even when it's refused" with scenarios {
  with_server(["--groups-idle", "--max-calls", "1"], () => {
    since = checkpoint()
    sign_in("east-again", "controller", "east")
    expect ask("stranger", "HELLO staff secret-token-of-east") == "ERR denied"
    expect route("east", "c1", "442079460000") == "TRY direct"
    expect route("east", "c2", "442079460000") == "REJECT 42 congestion"
    expect route("east", "c3", "332079460000") == "REJECT 3 no_route"
    expect route("east", "c4", "442079460000x") == "ERR bad_digits"
    expect ask("ann", "LOOKUP 442079460000 {noon}").starts_with("OK table=")
    expect ask("east", "DIAL 442079460000") == "ERR bad_request"

    expect since.was_logged("offer")
    expect not since.log_lines().any(line => line.contains("secret") or line.contains("7946"))
  })
}
