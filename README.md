# Trunk group route selector

A TCP signaling server that tells call controllers which trunk group to try. It chooses a list of groups by the longest dialed prefix whose time rule covers the call, overflows past groups that have spent their allowance, keep failing or are blocked, goes on to a shorter prefix's groups if the route says so, and never offers one call the same group twice.

## Running it

    stet build
    export CONTROLLER_TOKENS=east:replace-this-east-token STAFF_TOKENS=ann:replace-this-ann-token
    tmp/main --listen 127.0.0.1:7400 --table routes.example --groups-idle

Each variable holds `name:token` pairs, separated by commas. Keep spaces out of a controller's name, or `WHY` can't name it. Use random tokens, and a private network, since connections aren't encrypted.

Counts and calls are kept in memory. So that a restart can't flood a group, **each group takes no attempts for one of its periods after a start.** `--groups-idle` skips that wait, and is only safe if no group has had an attempt in its last period, as at the first start. The wait is the period in force or the group's first period since the start, whichever is shorter. **A period that's made longer after a start counts only the attempts since that start,** so it can hold more than its limit until a whole new period has passed since the start.

**A restart forgets every block, suspension and count of failures.** To keep a group out of service across one, give it a limit of 0 in the table, which outlasts a restart.

`--max-calls` is how many calls each controller may have open, a million by default.

**One controller may hold half of the server's connections,** rounded up, and all controllers together seven eighths, rounded down. The rest are left for staff. A controller's `HELLO` over either limit gets `ERR full`, and no signed-in connection is closed to make room. The server has 160 connections with 256 file descriptors, and 704 with 1,024. It has at most four for each megabyte of its memory limit.

## Memory

The limit is `STET_MEMORY`, or else the container's or the machine's. `STET_MEMORY=100M` holds about 200,000 calls with a small table.

- **A new call** that needs more room gets `REJECT 42 congestion` if it would bring memory to 70% of the limit, counting each open call one and a half times.
- **A call whose entries list up to eight groups in all** has room for each `NEXT`, however many calls are open. The one exception is if the groups' own counts have grown until memory is 80% full, so allow for up to 1 MB for each busy group.
- **With a longer list,** a `NEXT` gets `REJECT 42 congestion` while memory is 70% full. It spends no attempt and skips no group, and its cause still counts. The call stays open, so the controller can send `NEXT` again.
- **A table** is refused, with a line in the log, if reading it would bring memory to 77%, or if it would leave memory 66% full, counting the open calls. One that adds no group and is no larger than the table in force only has to be read. A start is refused at 66% too. `STET_MEMORY=100M` holds about 200,000 groups, and a group's room isn't freed when a later table leaves it out.
- **A call that has ended or been forgotten** leaves its room to any controller's new calls at once, so long as memory is under 75%. Every 30 seconds, if a quarter of the calls have gone and there's room to copy the rest, the server packs them together, and a load can then use most of that room too. That holds up routing for about 50 ms for each 100,000 calls.

## The table

    # group NAME ATTEMPTS per PERIOD [suspend FAILS for PAUSE]
    group direct 30 per 1s suspend 5 for 30s
    group night 100 per 10s
    group backup 5 per 1s

    # route PREFIX DAYS@START-END GROUP... [+shorter]
    route 4420 mon-fri@06:00-22:00 direct backup
    route 44 daily@22:00-06:00 night direct backup
    route default daily@00:00-24:00 backup

- A group takes at most ATTEMPTS in any PERIOD, which is from `1ms` to `24h`. A limit of 0 closes it. Declare it above the routes that list it.
- **Set each limit below the lease's.** An attempt is timed when it's offered, with no margin for delay, so attempts can reach the far network closer together than they were counted.
- A group's line may end with `suspend FAILS for PAUSE`, and only such a group is ever [suspended](#failing-groups). FAILS is from 1 to 1,000, and PAUSE is written and bounded like a period.
- A prefix is made of `0-9 * #`, and may begin with `+`. A lone `+` matches every number that begins with one, and `default` matches every number.
- DAYS is `daily`, or days and ranges such as `mon-wed,sat`. A rule covers its start and stops just before its end. Its days are tested against the call's own day, so `fri@22:00-06:00` covers none of Saturday.

A Friday night that runs into Saturday takes two lines:

    route 44 fri@22:00-24:00 night
    route 44 sat@00:00-06:00 night

A route that ends with `+shorter` goes on to a shorter prefix's groups, so a city's line needn't copy its country's:

    route 4420 daily@00:00-24:00 direct +shorter
    route 44 daily@22:00-06:00 night +shorter
    route default daily@00:00-24:00 backup

A call to 4420 asks direct, night and backup at night, and direct and backup by day.

- The next entry has the longest prefix that's shorter than this one's, among those that match the call's digits and cover its time. The earlier line wins a tie, and `default` is the shortest.
- A call that runs out of groups is exhausted if its entry doesn't end with `+shorter`, or if there's no next entry.
- A group that several of a call's entries list is only asked at the first, even if it overflowed there. It has one step in `WHY`.
- `+shorter` has to be the line's last word, and follow at least one group. It doesn't count toward a line's 64 groups.

To load a new table, write it to another file in the same folder, **rename the finished file over the old one,** and send the server SIGHUP. Don't write it in place, since a table that's cut short can still be valid. The log says `reload: done`, or else which line is wrong or that [memory is short](#memory), and then the old table stays. Calls in progress keep all the entries that they began with, under the new limits.

## The protocol

Each request is a line, and gets a line in reply, in order. Requests may be sent without waiting.

| From | Request | Reply |
|-|-|-|
| anyone, first | `HELLO controller TOKEN` or `HELLO staff TOKEN` | `OK` |
| a controller | `ROUTE CALL DIGITS TIME` begins a call | `TRY GROUP` or `REJECT CODE CAUSE` |
| a controller | `NEXT CALL [CAUSE]`, when that group failed | the same |
| a controller | `END CALL [CAUSE]`, when it needs no more groups | `OK` |
| staff | `WHY CONTROLLER CALL` | `OK`, an open call's entries, and what each group said |
| staff | `LOOKUP DIGITS TIME`, which spends no attempt | `OK`, and the entries or `no_route` |
| staff | `BLOCK GROUP`, to take it out of service, even for calls in progress | `OK` |
| staff | `UNBLOCK GROUP`, to lift any block and suspension, and zero its failures | `OK` |
| staff | `STATUS GROUP` | `OK group=direct state=open used=3 limit=100 failures=0` |
| staff | `STATUS`, for the groups that aren't `open`, in byte order | `OK out=backup:blocked,direct:suspended` or `OK out=none` |

CALL is an id of the controller's choosing. DIGITS is at least one of `0-9 * #`, with an optional `+` first. TIME is RFC 3339 with the call's local offset. CAUSE is optional, and says how the call's latest offer went, as a Q.850 number from 1 to 127. A call stays open until its `END`, or for ten minutes after its last `ROUTE` or `NEXT`, and any of its controller's connections can continue it.

    > HELLO controller replace-this-east-token
    OK
    > ROUTE c1 442079460000 2027-01-08T12:00:00+01:00
    TRY direct
    > NEXT c1 41
    TRY backup
    > NEXT c1
    REJECT 34 exhausted

On another connection:

    > HELLO staff replace-this-ann-token
    OK
    > WHY east c1
    OK table=6d95654f line=7 prefix=4420 rule=mon,tue,wed,thu,fri@06:00-22:00 groups=direct,backup local_time=fri@12:00 steps=direct:offered:41,backup:offered

`LOOKUP` and `WHY` show each entry that the call could go on to straight after the first one's `groups=`, and `steps=` stays one list:

    ... groups=direct then line=9 prefix=default rule=daily@00:00-24:00 groups=backup

`table` is the start of the file's SHA-256 hash. Each offer, overflow and rejection is also logged to standard error, with the table, line, prefix and rule if an entry was chosen. That's the entry that listed the group, or for a rejection the call's first. The log also has each suspension and restoration, and each `BLOCK` and `UNBLOCK` with who sent it.

A group overflows for the first that applies of `blocked`, `closed`, `starting`, `suspended` and `window_spent`. Its state is the first that applies of the same list, leaving out `window_spent`, or else `open`. `used` is its attempts in the last period, and past 4,096 it may include some that are older by up to 1/4,096 of the period plus 1 ms.

A rejection's causes are Q.850's: `3 no_route`, `34 exhausted`, and `42 congestion` when the server has [no room](#memory) for another call, or for a call to go further. Any other refusal is `ERR` and one of `duplicate_call`, `unknown_call`, `unknown_group`, `bad_call_id`, `bad_digits`, `bad_time`, `bad_cause`, `denied`, `try_later`, `bad_request` or `full`. The last three close the connection, and so does a failed `HELLO`. A request that's still waiting when the server begins to shut down gets `try_later`.

## Failing groups

Causes 38, 41, 42 and 102 each add one to a group's failures, and any other zeroes them. **Send a cause when a call works too,** as in `END c1 16`, since a request without one reports nothing. A rejected call has no offer to report on, so its cause is ignored.

- A failure that leaves a group with FAILS or more suspends it. Calls then overflow past it, and spend no attempt.
- Once PAUSE has passed, the next call to reach it is offered it as a trial, and the pause begins again. A trial is an ordinary attempt, so it stays due until the window has room. Meanwhile the state is still `suspended`.
- A trial that works restores the group. One that fails only adds to the failures.
- A report counts for nothing if the group has been suspended, restored or unblocked since that offer. `WHY` still shows it.
- A load keeps blocks, suspensions and failures. A new PAUSE applies at once, from when the current pause began, and a new FAILS is first tested at the next failure. Dropping `suspend` from a suspended group's line restores it, with no failures.

## What's proved

The proofs begin with a table and a request that have already been read, and end with the text of the reply. They cover one run of one server.

They take the runtime's measure of memory as given. That the limits under [Memory](#memory) keep it from running out is only tested.

**Choosing entries**
- A new call that there's room for begins at an entry whose prefix matches and whose rule covers it, and no such entry has a longer prefix. It gets `no_route` only if there's none.
- After an entry that ends with `+shorter` comes a shorter one that matches the digits and covers the time, if there is one. It has the longest prefix of all such entries. Nothing comes after an entry without `+shorter`.
- All of a call's entries come from the table in force at its `ROUTE`, and never change.
- A rule that spans midnight covers, on its days, exactly the minutes at or after its start or before its end.
- A `ROUTE` or `LOOKUP` is only read as valid if its number has a dialed key.
- `LOOKUP` finds the entries that `ROUTE` would choose, and spends no attempt.

**Calls**
- An open call is never offered a group twice, and a repeated `ROUTE` can't begin it again.
- A call asks its groups in order, and each only once, however many of its entries list it. It only reaches an entry's groups once it has asked every group of the entries before.
- A `NEXT` for an open call only gets `congestion` if the call has groups left and memory is too full, which for up to eight groups is 80%. It then changes no count of attempts, reaches no group and leaves the call open, and its cause is reported as any other is.
- A call is offered the first group that takes the attempt, and is exhausted only when it has asked every group of every entry.
- The steps that `WHY` shows are what each group said when the call reached it, with the cause that was reported for each offer.
- Only open calls count toward `--max-calls` and toward the room that calls take. A new call that fits in the room that others have left, and that no load has taken since, is only turned away by `--max-calls`, or if memory is 75% full.
- A request changes no call but its own. A call only goes away at its `END`, or once it has been idle for ten minutes.
- Nothing is carried out before a sign-in. A controller reaches only its own calls, and only staff can use `WHY`, `LOOKUP`, `STATUS`, `BLOCK` and `UNBLOCK`.

**Windows**
- Each `TRY` is counted once against its group, even a trial, and `UNBLOCK` refunds none.
- A group is only offered when its last period has room under the limit in force. That counts every attempt since the server started, whatever the limit's size and whatever loads came between.
- No period holds more attempts than the group's limit, while that limit and period stay the same. After a load changes them, the attempts already made may be over the new limit.
- A group only says `window_spent` if it has taken its whole limit in the last period, whatever was loaded. For a limit over 4,096, that may look back further, by 1/4,096 of the period plus 1 ms.
- A group takes no attempt until its wait after a start has passed, whatever is loaded meanwhile. Unless it's blocked or closed, it says `starting` for exactly that long. That the wait runs from the server's start, unless `--groups-idle` is given, is only tested.
- No request is carried out once a shutdown has begun.
- The counts rest on a steady clock that never runs backward. They time an attempt when it's offered, and not when it reaches the far network.

**Blocks and suspensions**
- `BLOCK` blocks a group, and it then takes no attempt until `UNBLOCK`, whatever is reported or loaded. `UNBLOCK` also lifts its suspension and zeroes its failures.
- A suspended group is only offered once it has had no attempt for a whole PAUSE, as that's now set. Calls overflow from it as `suspended` only until PAUSE has passed since its suspension or its last trial.
- A group whose line has `suspend` is suspended when a failure that counts leaves it with FAILS or more in a row, and nothing else suspends a group. The suspension only ends by a trial that works, an `UNBLOCK`, or a load that drops `suspend`.
- A cause only reaches the group of the call's latest offer, and each offer counts at most once. It counts for nothing after a rejection, or if the group has since been suspended, restored or unblocked.
- `STATUS` changes nothing. It finds a group's state, limit and failures, and lists the groups that aren't open and no others. `used` is exact if it's 4,096 or less. Above that it may include attempts that are older than the period, by up to 1/4,096 of it plus 1 ms. It's never too low until it reaches a billion.

**Loads**
- The check for room passes any table that adds no group and is measured as no larger than the one in force.
- Loading a table changes no open call. Its entries and settings are then in force, and a group that it leaves out is untouched. Every group keeps its count and its block, and also its suspension and failures unless dropping `suspend` restores it.

**Connections**
- A controller's requests are only carried out on a connection that was counted as one of its own. Staff's connections are never counted or refused by these limits.
- The counts never pass half of the connections for one controller, or seven eighths for all, and a controller is only refused at one of those limits. On a server with four connections or more, one controller alone can't keep another from its first.

The code that holds the calls and counts can't panic.

## What's checked at run time

- That no route lists a group twice, more than 64, or one that isn't declared. A table that does is refused as it's read, and the proofs rely on that.

## What's only tested

- The window limit across a restart. Groups are compared with a plain list of attempts, through drawn loads, bursts and pauses of up to a day, and are watched throughout simulated call storms whose loads change lists, limits and periods.
- Reading tables, requests and times, ties between entries, and that SIGHUP loads a good table, even during a start, and a bad one changes nothing.
- Checking tokens, sending each reply, how entries and a status are worded, the order of `STATUS`'s list, and how soon idle calls are cleared away. The running server is also compared with a plain model, on generated requests, causes, blocks and loads.
- That a connection is counted until it ends, and that staff and a second controller get in while drawn controllers leak connections.
- That a restart forgets blocks, suspensions and failures.
- What's logged and with which entry, and that it holds no token or dialed number.
- Memory: scripts fill the built server with calls, steps, counts, drawn tables and connections. They check that every request is answered, during loads too, that a table is loaded whole or refused, and that ended calls' room goes to other calls and to loads.
- Size: a script opens 200,000 calls over 100 connections on a million prefixes, and runs the server short of memory. A table of that size takes about 450 MB, and over twice that while it's being replaced. A group's count takes about 1.1 MB after the busiest possible day, and a quiet group's takes a few dozen bytes for each attempt that it remembers. `STATUS` holds up routing for about 0.3 s if it lists a million groups, and closes its connection if the list doesn't fit in memory. The script also takes calls through the longest possible chain, of 65 entries with 64 different groups each. A request that overflows from all 4,160 holds up routing for about 40 ms.
