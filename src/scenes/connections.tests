// Signing in, what each role may ask, and what closes a connection.
import server/scenarios { wait, write_bytes }
import /src/main { abc_table, ask, noon, route, sign_in, steps_of, with_server }

test "nothing is answered without the right token for the role" with scenarios {
  with_server(() => {
    greeting = each(
      "HELLO controller guess",
      "HELLO admin secret-token-of-east",
      "HELLO staff secret-token-of-east",
      "HELLO controller secret-token-of-ann",
      "NEXT c1",
    )
    reply = write_bytes("stranger", "{greeting}\nROUTE c1 44 {noon}\n", 1s)
    expect reply.bytes() == "ERR denied\n"
    expect reply.is_closed()
  })
}

test "each role has its own requests, and each controller its own calls" with scenarios {
  with_server(() => {
    expect route("ann", "c1") == "ERR denied"
    expect ask("east", "LOOKUP 44 {noon}") == "ERR denied"

    expect route("east", "c1") == "TRY direct"
    expect ask("west", "NEXT c1") == "ERR unknown_call"
    expect route("west", "c1") == "TRY direct"
    expect ask("west", "END c1") == "OK"
    expect ask("east", "NEXT c1") == "TRY cheap"
  })
}

test "a line that isn't a request closes the connection" with scenarios {
  with_server(() => {
    reply = write_bytes("ann", "{each("HELLO", "4".repeat(2000))}\nLOOKUP 44 {noon}\n", 1s)
    expect reply.bytes() == "ERR bad_request\n"
    expect reply.is_closed()
  })
}

test "a silent stranger is dropped, but a silent controller isn't" with scenarios {
  with_server(() => {
    expect write_bytes("stranger", "", 1m).is_closed()
    wait(2h, jumps: 4)
    expect route("east", "c1") == "TRY direct"
  })
}

test "a blank line or an extra word closes the connection, and nothing after it is carried out"
    with scenarios {
  with_server(routes: abc_table, () => {
    expect route("east", "x", "44") == "TRY a"
    reply = write_bytes("east", "{each("", "NEXT x 41 now")}\nEND x 16\n", 1s)
    expect reply.bytes() == "ERR bad_request\n"
    expect reply.is_closed()

    sign_in("east-again", "controller", "east")
    expect ask("east-again", "NEXT x") == "TRY b"
    expect steps_of("x") == "a:offered,b:offered"
  })
}
