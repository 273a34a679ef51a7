# Notes

## Open questions about the spec
None.

## Rules that must always hold
1. A call begins at the entry with the longest matching prefix, among those whose time rule covers its local time. A rule that spans midnight covers exactly the minutes at or after its start, or before its end.
2. A call only reaches a shorter prefix's groups once it has been through the entry before, and only if that ends with `+shorter`. It never passes over a prefix in between that matches its digits and covers its time.
3. No call is offered the same group twice, even if several of its entries list it, and even after a trial or an unblocking.
4. A call is offered its groups in order, skips only those that refuse it or that it has already asked, and is rejected when none is left. A `NEXT` that there's no room for spends no attempt and skips no group.
5. No group receives more attempts in any period than its window allows. It's only offered when its last period has room under the limit in force, counting every attempt since the server started. That holds for a trial too, whatever the limit's size and whatever was loaded or unblocked.
6. A group that has room isn't refused as spent, beyond the leeway below.
7. Without `--groups-idle`, a group takes no attempt until its wait after a start has passed. The wait is exactly the period in force or the group's first period, whichever is shorter.
8. A blocked group is offered to no call. A suspended one is offered to at most one call in each pause, whatever is reported or loaded, until it's restored or unblocked.
9. A group is only suspended by FAILS counted failures in a row, and each offer counts at most once.
10. Loading a table leaves a working server and drops no call in progress, and all of a call's entries come from the table that was in force at its `ROUTE`. A table that's bad or doesn't fit changes nothing.
11. No controller can keep staff from signing in by holding connections, and one controller alone never shuts out another.
12. Calls that are over never cause a new call to be rejected for lack of room, except through their groups' counts. Rule 5 needs those and comes first, so enough busy groups can fill the memory, and new calls then get `congestion` until a restart. Staff allow memory for the counts, and no table is refused for what they might grow to.
13. Every request about an open call gets its reply, however many calls are open and whatever was loaded or refused. The exception is a `WHY` whose reply doesn't fit in memory, which closes staff's connection.

## Other rules
**Tables and entries**
- A table is refused if a route lists a group twice, lists none, or has a rule that starts and ends at the same time. A comment takes a line of its own, and lines end with LF or CR LF.
- The largest sizes are 256 MiB for a table, 64 groups in a line (not counting `+shorter`, and with no limit on a call's total), 32 bytes for a group's name, a billion attempts, 64 digits, 256 bytes of printable ASCII for a call's id, and 1,024 bytes for a request.
- A call's digits and clock are read as they're written. So `+44` and `44` are different prefixes, and a controller that sends its times with `Z` is routed by UTC.
- A group's later listing in a call's entries has no step and no log line, though `LOOKUP` and `WHY` show it in `groups=`. An entry that has only such listings still decides whether the call goes further.
- A group that a new table leaves out keeps its last settings, for the calls that are still on an old list. Staff can still block it, and `STATUS` lists it while it isn't open.

**Windows**
- An attempt is timed on the server's steady clock, and never by the call's own time. An offer that goes unused isn't refunded. Only this server's offers are counted, so two servers mustn't share a group.
- A new limit or period applies at once, to the attempts that were already made. So a load can leave a group spent until they've aged, and `used` over its limit. `used` stops at about a billion.
- A limit of up to 4,096 is counted exactly. A larger one has leeway: it may count an attempt for up to 1/4,096 of the period in force plus 1 ms too long, and never too briefly. The owner allows a further second and a hundredth of the period for attempts from before the period was made longer, which the program doesn't use.
- The wait after a start also applies to a group that a later table adds. It still runs from the start, and the group's first period is the one that it's added with.

**Calls**
- A call whose `ROUTE` gets `no_route` or `congestion` isn't opened. One that's exhausted stays open, and keeps getting `exhausted`, however full the memory is.
- Every `NEXT` moves on, unless it gets `congestion`. If a reply is lost and the controller asks again, the call misses one group, and a cause that it repeats is counted against the group that it missed.
- An idle call is forgotten within 30 seconds after its ten minutes. Once a call has ended or been forgotten, `NEXT` gets `unknown_call`, and its id begins a new call.

**Failures and blocks**
- A cause is written in digits, with no sign. A word after it makes the line a `bad_request`. The cause on an `END` for a call that isn't open is ignored.
- A call that's forgotten reports nothing. A trial that gets no report leaves its group suspended, and its report still counts after the next trial has begun.
- A group without `suspend` still counts its failures. Adding `suspend`, or dropping it from a group that isn't suspended, keeps them.
- A block doesn't stop reports on earlier offers from counting, so a blocked group can be suspended or restored. It stays blocked.
- Every `UNBLOCK` zeroes the failures and voids the reports on earlier offers, even if the group was neither blocked nor suspended. It doesn't end the wait after a start.

**The log and connections**
- Each `BLOCK` and `UNBLOCK` that gets `OK` is logged, even if it changes nothing. An `UNBLOCK` isn't also logged as a restoration. Dialed numbers aren't logged.
- Routing goes on if the log's reader falls behind or its disk is full, and lines may then be lost.
- A controller's connections are counted by its name, whichever token it uses. Two controllers that both leak can shut out a third. Staff have no limit but the server's own.
- A connection is closed after 30 seconds of silence before its `HELLO` or partway through a request, and otherwise after 24 hours.
