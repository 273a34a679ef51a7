// Routes that end with `+shorter`, and the calls that go on from them.
import server/scenarios { checkpoint }
import /src/main { ask, expect_status, load_table, noon, route, steps_of, with_server }

const city_table = """
  group city 1 per 1h
  group national 100 per 1h
  group night 100 per 1h
  group backup 100 per 1h
  route 4420 daily@00:00-24:00 city +shorter
  route 442 daily@22:00-06:00 night
  route 44 daily@00:00-24:00 national +shorter
  route default daily@00:00-24:00 backup
  """

const city_id = "d723b6ea"  // as sha256sum prints it

const city_entries = "line=5 prefix=4420 rule=daily@00:00-24:00 groups=city "
  + "then line=7 prefix=44 rule=daily@00:00-24:00 groups=national "
  + "then line=8 prefix=default rule=daily@00:00-24:00 groups=backup"

fn city_fields(line: Int, prefix: Str) -> Text {
  `controller="east" call="a" local_time="fri@12:00" `
    + "table=\"{city_id}\" line={line} prefix=\"{prefix}\" "
    + `rule="daily@00:00-24:00"`
}

test "a lookup shows every entry that a call could go on to" with scenarios {
  with_server(routes: city_table, () => {
    expect ask("ann", "LOOKUP 442079460000 {noon}") == "OK table={city_id} {city_entries}"
    expect ask("ann", "LOOKUP 33140000000 {noon}")
      == "OK table={city_id} line=8 prefix=default rule=daily@00:00-24:00 groups=backup"
  })
}

test "a load is refused, naming the line, if `+shorter` isn't last or follows no group"
    with scenarios {
  with_server(routes: city_table, () => {
    since = checkpoint()
    list = each("+shorter", "+shorter city", "city +shorter night", "city +shorter +shorter")
    load_table([city_table.replace("city +shorter", list)])
    expect since.was_logged("line 5: `+shorter` has to be")
    expect ask("ann", "LOOKUP 442079460000 {noon}") == "OK table={city_id} {city_entries}"
  })
}

test "`default` may end with `+shorter`, and has nowhere to go on to" with scenarios {
  with_server(routes: city_table, () => {
    since = checkpoint()
    load_table(["{city_table} +shorter"])
    expect since.was_logged("reload: done")
    expect route("east", "a", "33140000000") == "TRY backup"
    expect ask("east", "NEXT a") == "REJECT 34 exhausted"
  })
}

test "a call goes on to shorter prefixes, and each offer is logged with its entry" with scenarios {
  with_server(routes: city_table, () => {
    since = checkpoint()
    expect route("east", "a") == "TRY city"
    expect ask("ann", "WHY east a")
      == "OK table={city_id} {city_entries} local_time=fri@12:00 steps=city:offered"
    expect ask("east", "NEXT a 41") == "TRY national"
    expect ask("east", "NEXT a 38") == "TRY backup"
    expect ask("east", "NEXT a") == "REJECT 34 exhausted"
    expect ask("ann", "WHY east a")
      == "OK table={city_id} {city_entries} local_time=fri@12:00 "
        + "steps=city:offered:41,national:offered:38,backup:offered"
    expect_status("national", "open used=1 limit=100 failures=1")
    expect since.log_lines() == [
      `info: offer group="city" ` + city_fields(5, "4420"),
      `info: offer group="national" ` + city_fields(7, "44"),
      `info: offer group="backup" ` + city_fields(8, "default"),
      `info: reject cause="exhausted" ` + city_fields(5, "4420"),
    ]
  })
}

test "a call overflows to shorter prefixes within one request" with scenarios {
  with_server(routes: city_table, () => {
    expect route("east", "a") == "TRY city"
    expect route("east", "b") == "TRY national"
    expect steps_of("b") == "city:window_spent,national:offered"
    expect ask("ann", "BLOCK national") == "OK"
    expect route("east", "c") == "TRY backup"
    expect steps_of("c") == "city:window_spent,national:blocked,backup:offered"

    expect ask("ann", "BLOCK backup") == "OK"
    since = checkpoint()
    expect ask("east", "END a\nROUTE a 442079460000 {noon}") == "OK\nREJECT 34 exhausted"
    expect since.log_lines() == [
      `info: overflow group="city" reason="window_spent" ` + city_fields(5, "4420"),
      `info: overflow group="national" reason="blocked" ` + city_fields(7, "44"),
      `info: overflow group="backup" reason="blocked" ` + city_fields(8, "default"),
      `info: reject cause="exhausted" ` + city_fields(5, "4420"),
    ]
  })
}

test "a call stops at an entry that doesn't go on" with scenarios {
  with_server(routes: city_table, () => {
    expect route("east", "a", time: "2027-01-08T22:00:00+01:00") == "TRY city"
    expect ask("east", "NEXT a\nNEXT a") == "TRY night\nREJECT 34 exhausted"
  })
}

test "all of a call's entries come from the table that it began with" with scenarios {
  with_server(routes: city_table, () => {
    expect route("east", "a") == "TRY city"
    load_table(city_table.lines()[..6])
    expect ask("east", "NEXT a\nNEXT a") == "TRY national\nTRY backup"
    expect route("east", "b") == "REJECT 34 exhausted"
    expect ask("ann", "WHY east b")
      .ends_with(" groups=city local_time=fri@12:00 steps=city:window_spent")
  })
}

test "a call goes on to the earlier of two lines with one prefix, and never to the other"
    with scenarios {
  with_server(routes: city_table, () => {
    load_table([
      city_table,
      "route 4420 daily@00:00-24:00 night",
      "route 44 daily@00:00-24:00 night",
    ])
    expect route("east", "a") == "TRY city"
    expect ask("east", "NEXT a\nNEXT a\nNEXT a") == "TRY national\nTRY backup\nREJECT 34 exhausted"
  })
}

test "a group that a later entry lists again isn't asked again, even if it has room by then"
    with scenarios {
  routes = city_table
    .replace("city +shorter", "night city +shorter")
    .replace("national +shorter", "city night +shorter")
    .replace("24:00 backup", "24:00 night backup city national")
  with_server(routes: routes, () => {
    expect ask("ann", "BLOCK night") == "OK"
    expect route("east", "a") == "TRY city"
    load_table([routes.replace("city 1 per", "city 9 per")])
    expect ask("ann", "UNBLOCK night") == "OK"

    since = checkpoint()
    expect ask("east", "NEXT a 41\nNEXT a 38\nNEXT a")
      == "TRY backup\nTRY national\nREJECT 34 exhausted"
    expect since.log_lines().size == 3
    expect steps_of("a") == "night:blocked,city:offered:41,backup:offered:38,national:offered"
    expect ask("ann", "WHY east a").contains(" groups=city,night then line=8 ")
    expect_status("city", "open used=1 limit=9 failures=1")
    expect_status("backup", "open used=1 limit=100 failures=1")
    expect_status("night", "open used=0 limit=100 failures=0")
  })
}

test "a group's later listing has no step and no log line" with scenarios {
  routes = """
    group a 1 per 1h
    group b 9 per 1h
    route 44 daily@00:00-24:00 a +shorter
    route default daily@00:00-24:00 a b
    """
  with_server(routes: routes, () => {
    expect route("east", "x", "44") == "TRY a"
    since = checkpoint()
    expect route("east", "y", "44") == "TRY b"
    expect ask("ann", "WHY east y")
      .ends_with(" groups=a,b local_time=fri@12:00 steps=a:window_spent,b:offered")
    overflows = since.log_lines().filter(line => line.contains("overflow"))
    expect overflows.size == 1 and overflows[0].contains(" line=3 ")
  })
}
