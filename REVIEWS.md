# Reviews

## 2027-01-07, at 9b84077

Two bugs, both near the memory limit. I found no wrong choice of group and no flood.

Both use this table, `--groups-idle` and `STET_MEMORY=100M`. A container's limit has the same role.

    group a 1000000000 per 1s
    group b 1000000000 per 1s
    group c 1000000000 per 1s
    route default daily@00:00-24:00 a b c

### Bug 1: a load that only just fits says `reload: done`, and then the server answers nobody
- **Input.** `ROUTE k 44 2027-01-08T12:00:00+01:00` gets `TRY a`. Add the 320,000 lines `group g0 10 per 1s` to `group g319999 10 per 1s` (under 8 MB), rename the file into place and send SIGHUP. Then send `NEXT k`.
- **Right answer.** `TRY b`, whether the table is loaded or refused. NOTES.md's rule 6 says that loading a table drops no call in progress, and a bad table changes nothing.
- **What it did.** The log says `reload: done`. `NEXT k` resets its connection, and no new connection gets a reply to `HELLO`, even from staff. Loading the small table again fails with "the work ran out of memory". Two minutes later the process was still up and still silent. Only a restart is left, which forgets every call and block.
- **How far it goes.** It also happens with 310,000 and 350,000 groups, and with a million under `STET_MEMORY=300M`. With 300,000 the call goes on, and 380,000 are refused cleanly. Tables that were too large by their routes were always refused cleanly.

### Bug 2: once calls have filled the memory, `NEXT` resets the connection of any controller
- **Input.** Send `ROUTE c0 44 2027-01-08T12:00:00+01:00`, then `c1` and so on, until `REJECT 42 congestion`, which comes after about 369,000 calls. Then send `NEXT c0 41`, `NEXT c1 41` and so on, one at a time, as when group a goes down.
- **Right answer.** `TRY b` for each. These calls were accepted, and by NOTES.md's rule 4 each gets its next group or a reject cause. README.md only turns away new calls for lack of room.
- **What it did.** From about c307000 on, each `NEXT` got no reply, and its connection was reset. That was so for all 301 that I tried, each on a new connection. `WHY` shows the call still at `a:offered`. A `NEXT` from another controller was reset too. `END` still works, and ending the calls clears it.
- **How far it goes.** It happened at each of nine limits from 32M to 256M, with the default `--max-calls`.

### Gaps for the owner to decide
README.md or NOTES.md names each but the last, and earlier tickets settled some. I saw each of them.
- **A repeated `NEXT` can suspend a healthy group.** With the list `a b`, and `suspend 1 for 1h` on b, `NEXT x 41` sent twice, as after a lost reply, rejects the call and suspends b, which the controller never tried.
- **A restart rejects calls for a whole period,** which can be a day. They get `REJECT 34 exhausted` until a group's wait is over. It also forgets every `BLOCK`.
- **A longer period after a restart can flood.** Under `3 per 1s`, I made three calls, restarted, waited a second and loaded `3 per 1h`. The group took three more, so six in seconds.
- **A controller that reads late gets two periods' offers together:** six `TRY` at once under `3 per 1s`.
- **A table that's cut short can load.** Calls to the lost prefixes then get `no_route`.
- **`fri@22:00-06:00` covers Friday at 01:00, and not Saturday at 01:00.** It loads with no warning.
- **`+44…` doesn't match the prefix `44`,** so it takes the `default` route, which may be the dear one.
- **A lone `+` is taken as a dialed number.** It gets a `TRY` from `default`, and spends an attempt.

### What else I tried, on the built server
- 239,000 drawn requests against a model of my own, with two controllers, overlapping `+shorter` lines, ties, midnight rules, causes, blocks and loads. Every reply agreed, as did the entry logged with each offer, overflow and exhausted call.
- Sixteen connections on a window of 200 ms during 50 loads, the spacing of trials, and forgetting an idle call after ten real minutes.
- Leap seconds, odd offsets and years, the longest ids, numbers and lines, quotes in an id, a request that's cut short, and wrong tokens.
- Tables that are empty, doubled or not UTF-8, with a byte-order mark, odd line endings or odd periods, behind a link that's swapped, or replaced during a load. A million prefixes reloaded while calls ran, with and without enough memory.
- A log that's stalled or on a full disk, a kill and a restart, and a second server on the same port.
