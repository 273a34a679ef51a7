# Notes

## Open questions about the spec
None.

## Rules that must always hold
1. A call begins at the entry with the longest matching prefix, among those whose time rule covers its local time.
2. A time rule that spans midnight covers exactly the minutes at or after its start, or before its end.
3. No call is offered the same group twice, even if several of its entries list it.
4. A call is offered its groups in order, skips only those that refuse it or that it has already asked, and gets a reject cause when none is left. A `NEXT` that there's no room for spends no attempt and skips no group.
5. No group receives more attempts in any period than its window allows. It's only offered when its last period has room under the limit in force, counting every attempt since the server started, whatever the limit's size and whatever was loaded.
6. Loading a table drops no call in progress, and leaves a working server. A table that's bad or doesn't fit changes nothing.
7. A group that has room isn't refused as spent, beyond the leeway below.
8. Without `--groups-idle`, a group takes no attempt until its wait after a start has passed. The wait is the period in force or the group's first period, whichever is shorter, and is never shorter or longer than that.
9. A blocked group is offered to no call. A suspended one is offered to at most one call in each pause, whatever is reported or loaded, until it's restored or unblocked.
10. A group is only suspended by FAILS counted failures in a row, and each offer counts at most once.
11. No trial or unblocking takes a group over its window, or offers it twice to one call.
12. A call only reaches a shorter prefix's groups once it has been through the entry before, and only if that ends with `+shorter`.
13. A call never passes over an entry that matches its digits and covers its time, and whose prefix is shorter than the one that it leaves and longer than the one that it goes on to.
14. All of a call's entries come from the table that was in force at its `ROUTE`.
15. No controller can keep staff from signing in by holding connections, and one controller alone never shuts out another.
16. Calls that are over never cause a new call to be rejected for lack of room, except through their groups' counts. Rule 5 needs those and comes first, so enough busy groups can fill the memory, and new calls then get `congestion` until a restart. Staff allow memory for the counts, and no table is refused for what they might grow to.
17. Every request about an open call gets its reply, however many calls are open and whatever was loaded or refused. The exception is a `WHY` whose reply doesn't fit in memory, which closes staff's connection.

## Other rules
- A rule's days are tested against the call's own day. `fri@22:00-06:00` covers Friday until 06:00 and Friday from 22:00, and none of Saturday.
- Local time is the controller's: rules read the call's clock as it's written. A controller that sends `Z` is routed by UTC.
- Of two entries with the same prefix that both cover a call, the earlier line wins.
- An exhausted list only falls back to a shorter prefix if its line ends with `+shorter`, and never to another line with the same prefix.
- A group that several of a call's entries list is only asked at its first listing. A later one has no step and no log line, though `LOOKUP` and `WHY` show it in `groups=`.
- An entry whose groups have all been asked already still decides whether the call goes further.
- Counts are only kept in memory. A period that's made longer after a start counts only the attempts since that start.
- Windows have no margin for delay. If a controller reads its replies late, two periods' offers can reach the far network together.
- An attempt is counted when the group is offered, on the server's steady clock. The call's own time never affects a window, and an offer that goes unused isn't refunded.
- A new limit or period applies at once, to the attempts that were already made. So a longer period can leave a group spent until they've aged.
- Only this server's offers are counted, so two servers mustn't share a group.
- A limit of up to 4,096 is counted exactly. A larger one has leeway: it may count an attempt for up to 1/4,096 of the period in force plus 1 ms too long, and never too briefly. The owner allows a further second and a hundredth of the period for attempts from before the period was made longer, which the program doesn't use.
- A group takes up to about 1 MB, however busy it is. A quiet one stays small.
- A call doesn't go back to a group that it overflowed from, even if that group has room again and a later entry lists it.
- A `NEXT` that gets `congestion` is a rejection like any other: it's logged with the call's first entry, a later cause is ignored until the next offer, and the call's ten minutes begin again. A call with no groups left gets `exhausted`, however full the memory is.
- Any other `NEXT` moves on. If a reply is lost and the controller asks again, the call misses one group, and a cause that it repeats is counted against the group that it missed.
- A cause is written in digits, with no sign. A word after it makes the line a `bad_request`. The cause on an `END` for a call that isn't open is ignored.
- A `NEXT` or `END` with no cause reports nothing, and nor does a call that's forgotten. A trial that gets no report leaves its group suspended.
- A trial's report still counts after the next trial has begun.
- A block doesn't stop reports on earlier offers from counting, so a blocked group can be suspended or restored. It stays blocked.
- Every `UNBLOCK` zeroes the failures and voids the reports on earlier offers, even if the group was neither blocked nor suspended. It doesn't end the wait after a start.
- A group without `suspend` still counts its failures. Adding `suspend`, or dropping it from a group that isn't suspended, keeps them.
- Each `BLOCK` and `UNBLOCK` that gets `OK` is logged, even if it changes nothing. An `UNBLOCK` isn't also logged as a restoration.
- `used` can be over the limit after a load. It only counts attempts since the start, and stops at about a billion.
- A call whose `ROUTE` gets `no_route` or `congestion` isn't opened. One that's exhausted stays open, and keeps getting that cause.
- An idle call is forgotten within 30 seconds after its ten minutes. Once a call has ended or been forgotten, its id begins a new call. A restart forgets every call, and `NEXT` then gets `unknown_call`.
- A load that makes the table larger may take the room that ended calls have left.
- A group that a new table leaves out keeps its last settings, for the calls that are still on an old list. Staff can still block it, and `STATUS` lists it while it isn't open.
- The wait after a start also applies to a group that a later table adds. It still runs from the start, and the group's first period is the one that it's added with.
- Digits are matched as they're sent, so `+44` and `44` are different prefixes. Dialed numbers aren't logged.
- Routing goes on if the log's reader falls behind or its disk is full, and lines may then be lost.
- A table is refused if a route lists a group twice, lists none, or has a rule that starts and ends at the same time. A whole day is `00:00-24:00`. A comment takes a line of its own, and lines end with LF or CR LF.
- The largest sizes are 256 MiB for a table, 64 groups in a line (not counting `+shorter`, and with no limit on a call's total), 32 bytes for a group's name, a billion attempts, 64 digits, 256 bytes of printable ASCII for a call's id, and 1,024 bytes for a request.
- A controller's connections are counted by its name, whichever token it uses. Two controllers that both leak can shut out a third. Staff have no limit but the server's own.
- A connection is closed after 30 seconds of silence before its `HELLO` or partway through a request, and otherwise after 24 hours.
