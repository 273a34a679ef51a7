# Trunk group route selector

This server tells a carrier's call controllers which trunk group to try for each outgoing call. Switching staff write a table that lists groups by dialed prefix and time of day, and they can load a new one without dropping calls.

A controller sends a call's digits and time over TCP. The server finds the entry with the longest matching prefix whose time rule covers the call, and offers its first group. If that group fails, the controller asks for the next. The server overflows past groups that have spent their allowance of attempts, keep failing or are blocked, and it never offers one call the same group twice.

## Routing a first call

Build the server, and start it with the sample table in `routes.example`:

    stet build
    export CONTROLLER_TOKENS=east:replace-this-east-token STAFF_TOKENS=ann:replace-this-ann-token
    tmp/main --listen 127.0.0.1:7400 --table routes.example --groups-idle

Once it says that it's listening, paste this into bash in another terminal. It connects as the controller east, and routes a call to London at noon on a Friday. Each comment shows the reply.

    ask() { echo "$1" >&3; read -r reply <&3; echo "$reply"; }
    exec 3<>/dev/tcp/127.0.0.1/7400
    ask 'HELLO controller replace-this-east-token'         # OK
    ask 'ROUTE c1 442079460000 2027-01-08T12:00:00+01:00'  # TRY direct
    ask 'NEXT c1 41'                                       # TRY backup
    ask 'NEXT c1'                                          # REJECT 34 exhausted

The group direct failed with cause 41, and then backup failed too, so the call had nowhere left to go. Now connect as staff, and ask what chose those groups:

    exec 3<>/dev/tcp/127.0.0.1/7400
    ask 'HELLO staff replace-this-ann-token'  # OK
    ask 'WHY east c1'                         # OK table=6d95654f line=7 prefix=4420 rule=mon,tue,wed,thu,fri@06:00-22:00 groups=direct,backup local_time=fri@12:00 steps=direct:offered:41,backup:offered

For real use, give each variable `name:token` pairs with random tokens, separated by commas. Keep spaces out of a controller's name, or `WHY` can't name it. Use a private network, since connections aren't encrypted, and read [Restarts](#restarts) before you pass `--groups-idle` again.

## The table

This is `routes.example`:

    # group NAME ATTEMPTS per PERIOD [suspend FAILS for PAUSE]
    group direct 30 per 1s suspend 5 for 30s
    group night 100 per 10s
    group backup 5 per 1s

    # route PREFIX DAYS@START-END GROUP... [+shorter]
    route 4420 mon-fri@06:00-22:00 direct backup
    route 44 daily@22:00-06:00 night direct backup
    route default daily@00:00-24:00 backup

A group takes at most ATTEMPTS in any PERIOD, which is from `1ms` to `24h`. A limit of 0 closes it. Declare it above the routes that list it. Only a group whose line has `suspend` is ever [suspended](#failing-groups). FAILS is from 1 to 1,000, and PAUSE is written and bounded like a period.

Each route is an entry. Its prefix is made of `0-9 * #`, and may begin with `+`. A lone `+` matches every number that begins with one, and `default` matches every number. If two entries with the same prefix cover a call, the earlier line wins.

DAYS is `daily`, or days and ranges such as `mon-wed,sat`. A rule covers its start and stops just before its end, so a whole day is `00:00-24:00`. Its days are tested against the call's own day, so `fri@22:00-06:00` covers Friday until 06:00 and from 22:00, and none of Saturday. A Friday night that runs into Saturday takes two lines, with `fri@22:00-24:00` and `sat@00:00-06:00`.

### Going on to a shorter prefix

A call that runs out of groups is rejected, unless its route ends with `+shorter` after at least one group. It then goes on to the entry with the next shorter prefix that matches its digits and covers its time, if there is one. With these lines, a call to 4420 asks direct, night and backup at night, and direct and backup by day:

    route 4420 daily@00:00-24:00 direct +shorter
    route 44 daily@22:00-06:00 night +shorter
    route default daily@00:00-24:00 backup

A group that several of a call's entries list is only asked at the first, even if it overflowed there.

### Loading a new table

Write the table to another file in the same folder, **rename the finished file over the old one,** and send the server SIGHUP. Don't write it in place, since a table that's cut short can still be valid. Calls in progress keep all the entries that they began with, under the new limits.

The log says `reload: done`, or else which line is wrong or that [memory is short](#memory), and then the old table stays. An empty file is refused at SIGHUP, but it's accepted at a start, and then no number has a route.

## The protocol

Each request is a line, and gets a line in reply, in order. Requests may be sent without waiting.

| From | Request | Reply |
|-|-|-|
| anyone, first | `HELLO controller TOKEN` or `HELLO staff TOKEN` | `OK` |
| a controller | `ROUTE CALL DIGITS TIME` begins a call | `TRY GROUP` or `REJECT CODE REASON` |
| a controller | `NEXT CALL [CAUSE]`, when that group failed | the same |
| a controller | `END CALL [CAUSE]`, when it needs no more groups | `OK` |
| staff | `WHY CONTROLLER CALL` | `OK`, an open call's entries, and what each group said |
| staff | `LOOKUP DIGITS TIME`, which spends no attempt | `OK`, and the entries or `no_route` |
| staff | `BLOCK GROUP`, to take it out of service, even for calls in progress | `OK` |
| staff | `UNBLOCK GROUP`, to lift any block and suspension, and zero its failures | `OK` |
| staff | `STATUS GROUP` | `OK group=direct state=open used=3 limit=100 failures=0` |
| staff | `STATUS`, for the groups that aren't `open`, in byte order | `OK out=backup:blocked,direct:suspended` or `OK out=none` |

CALL is an id of the controller's choosing. DIGITS is at least one of `0-9 * #`, with an optional `+` first. TIME is RFC 3339 with the call's local offset. CAUSE says how the call's latest offer went, as a Q.850 number from 1 to 127.

A call stays open until its `END`, or for ten minutes after its last `ROUTE` or `NEXT`, and any of its controller's connections can continue it. A lost reply to `ROUTE` can't be had again: a repeat gets `ERR duplicate_call`, and `NEXT` moves past the group that was offered.

A rejection is `3 no_route`, `34 exhausted`, or `42 congestion` when there's [no room](#limits) for another call or for a call to go further. Any other refusal is `ERR` and one of `duplicate_call`, `unknown_call`, `unknown_group`, `bad_call_id`, `bad_digits`, `bad_time`, `bad_cause`, `denied`, `try_later`, `bad_request` or `full`. The last three close the connection, and so does a failed `HELLO`. A blank line is a `bad_request`, so it can't be used as a keepalive. A request that's still waiting when the server begins to shut down gets `try_later`.

### What staff see

In `LOOKUP` and `WHY`, `table` is the start of the file's SHA-256 hash. Each entry that the call could go on to follows the first, as in `groups=direct then line=9 prefix=default ...`, and `steps=` stays one list.

A group overflows for the first that applies of `blocked`, `closed`, `starting`, `suspended` and `window_spent`. Its state is the first that applies of the same list, leaving out `window_spent`, or else `open`. `used` is its attempts in the last period. Past 4,096, it may include some that are older by up to 1/4,096 of the period plus 1 ms.

Each offer, overflow and rejection is logged to standard error, with the table, line, prefix and rule if an entry was chosen. That's the entry that listed the group, or for a rejection the call's first. The log also has each suspension and restoration, and each `BLOCK` and `UNBLOCK` with who sent it.

### Failing groups

Causes 38, 41, 42 and 102 each add one to a group's failures, and any other zeroes them. **Send a cause when a call works too,** as in `END c1 16`, since a request without one reports nothing. A cause that follows a rejection is ignored.

- A failure that leaves a group with FAILS or more suspends it. Calls then overflow past it, and spend no attempt.
- Once PAUSE has passed, the next call to reach it is offered it as a trial, and the pause begins again. A trial is an ordinary attempt, so the group stays `suspended` and the trial stays due until the window has room.
- A trial that works restores the group. One that fails only adds to the failures.
- A report counts for nothing if the group has been suspended, restored or unblocked since that offer. `WHY` still shows it.
- A load keeps blocks, suspensions and failures. A new PAUSE applies at once, from when the current pause began, and a new FAILS is first tested at the next failure. Dropping `suspend` from a suspended group's line restores it, with no failures.

## Limits

**Set each group's limit below its lease's.** An attempt is timed when it's offered, with no margin for delay, so attempts can reach the far network closer together than they were counted. Offers can bunch if a controller reads its replies late. They can also bunch if it sends many requests together, since their replies may be held and arrive together.

Each controller may have a million calls open, unless `--max-calls` gives another number.

One controller may hold half of the server's connections, rounded up, and all controllers together seven eighths, rounded down. The rest are left for staff. A controller's `HELLO` over either limit gets `ERR full`, and no signed-in connection is closed to make room. The server has 160 connections with 256 file descriptors, and 704 with 1,024, but at most four for each megabyte of its memory limit.

### Restarts

A restart forgets every call, count, block, suspension and failure. To keep a group out of service across one, give it a limit of 0.

So that a restart can't flood a group, **each group takes no attempts for one of its periods after a start.** That's the period in force or its first since the start, whichever is shorter. `--groups-idle` skips the wait, and is only safe if no group has had an attempt in its last period, as at the first start. A period that's made longer after a start counts only the attempts since that start, so it can hold more than its limit until a whole new period has passed since the start.

### Memory

The limit is `STET_MEMORY`, or else the container's or the machine's. `STET_MEMORY=100M` holds about 200,000 calls with a small table, or about 200,000 groups. A million prefixes take about 450 MB, and over twice that while they're being replaced. **Allow up to about 1 MB more for each busy group's count,** since nothing sets that aside. A quiet group stays small.

- A new call that needs more room gets `congestion` if it would bring memory to 70% of the limit, counting each open call one and a half times.
- A `NEXT` gets `congestion` while memory is 70% full if the call's entries list more than eight groups in all. With up to eight, that only happens if groups' counts have brought memory to 80%. The call stays where it was and its cause counts, so the controller can send `NEXT` again.
- A table is refused if reading it would bring memory to 77%, or if it would leave memory 66% full, counting the open calls. One that adds no group and is no larger than the table in force only has to be read. A start is refused at 66% too. A group's room isn't freed when a later table leaves it out.
- A call that's over leaves its room to any controller's new calls at once, while memory is under 75%. Every 30 seconds, if a quarter of the calls have gone and there's room to copy the rest, the server packs them together. A load can then take most of that room too.
- `STATUS` and `WHY` close staff's connection if their reply doesn't fit in memory. `WHY` for a call with 64 entries of 64 groups, whose reply is about 140 KB, did that on a full server with `STET_MEMORY=16M`. It has been answered at 24M, though not always.

Routing is held up for about 50 ms for each 100,000 calls that are packed, 0.3 s by a `STATUS` that lists a million groups, and 40 ms by a request that overflows from the longest possible chain of 4,160 groups.

## What's proved

The proofs begin with a table and a request that have already been read, and end with the text of the reply. They cover one run of one server. They assume a steady clock that never runs backward, and take the runtime's measure of memory as given. They also rely on a check that's made as each table is read: no route lists a group twice, more than 64, or one that isn't declared.

- **Entries.** A new call that there's room for begins at the longest matching prefix whose rule covers it, and gets `no_route` only if there's none. A rule that spans midnight covers, on its days, exactly the minutes at or after its start or before its end. A call only goes on after `+shorter`, to the next shorter prefix that applies. `LOOKUP` finds the same entries.
- **Calls.** An open call asks its groups in order, is never offered one twice, and is only exhausted once it has asked them all. `WHY` shows what each said. A call only goes away at its `END` or after ten idle minutes, and no other call's request changes it.
- **Windows.** Each `TRY` is counted once, and is only given when the group's last period has room under the limit in force, counting every attempt since the start. No period holds more than the limit while that limit and period stay the same. A group only says `window_spent` if it has taken its whole limit in the last period, though a limit over 4,096 may look back further, by 1/4,096 of the period plus 1 ms. It takes no attempt during its wait after a start, and no request is carried out once a shutdown has begun.
- **Blocks and suspensions.** A blocked group takes no attempt until `UNBLOCK`. Only FAILS counted failures in a row suspend a group, and each offer counts at most once. A suspended group is only offered after a whole PAUSE with no attempt. `STATUS` changes nothing, and finds each group's state, limit and failures.
- **Loads.** A load changes no open call, and every group keeps its count and its block.
- **Room.** Only open calls count toward `--max-calls` and toward the room that calls take. A `NEXT` only gets `congestion` if the call has groups left and memory is too full, and it then spends no attempt.
- **Access.** Nothing is carried out before a sign-in. A controller reaches only its own calls, and only staff can use staff's requests. The counts of controllers' connections stay within their limits, which never refuse staff.
- **Panics.** The code that holds the calls and counts can't panic.

## What's only tested

- Reading tables, requests and times is only tested, and so are ties between entries, checking tokens, the wording and order of what staff see, sending replies, and the log.
- So is what happens at a start and at SIGHUP: that the wait runs from the start, that windows hold across a restart, that a restart forgets blocks and suspensions, and that a bad table changes nothing.
- So are how soon idle calls are cleared away, and that a connection is counted until it ends.
- Scripts fill the built server with calls, counts, tables and connections, to test that the limits above keep its memory from running out and let staff in.

The tests also compare the server with a plain model on generated requests, and watch every group's window through simulated call storms. `stet prove` checks the proofs, and `stet test --scripts` runs the tests.
