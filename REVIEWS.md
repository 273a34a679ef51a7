# Reviews

## 2027-01-07, at 9b84077

Two bugs, both near the memory limit. I found no wrong choice of group and no flood.

Both use this table, `--groups-idle` and `STET_MEMORY=100M`. A container's limit has the same role.

    group a 1000000000 per 1s
    group b 1000000000 per 1s
    group c 1000000000 per 1s
    route default daily@00:00-24:00 a b c

### Bug 1: a load that only just fits says `reload: done`, and then the server answers nobody
- **Input.** `ROUTE k 44 2027-01-08T12:00:00+01:00` gets `TRY a`. Add the 320,000 lines `group g0 10 per 1s` to `group g319999 10 per 1s` (under 8 MB), rename the file into place and send SIGHUP. Then send `NEXT k`.
- **Right answer.** `TRY b`, whether the table is loaded or refused. NOTES.md's rule 6 says that loading a table drops no call in progress, and a bad table changes nothing.
- **What it did.** The log says `reload: done`. `NEXT k` resets its connection, and no new connection gets a reply to `HELLO`, even from staff. Loading the small table again fails with "the work ran out of memory". Two minutes later the process was still up and still silent. Only a restart is left, which forgets every call and block.
- **How far it goes.** It also happens with 310,000 and 350,000 groups, and with a million under `STET_MEMORY=300M`. With 300,000 the call goes on, and 380,000 are refused cleanly. Tables that were too large by their routes were always refused cleanly.

### Bug 2: once calls have filled the memory, `NEXT` resets the connection of any controller
- **Input.** Send `ROUTE c0 44 2027-01-08T12:00:00+01:00`, then `c1` and so on, until `REJECT 42 congestion`, which comes after about 369,000 calls. Then send `NEXT c0 41`, `NEXT c1 41` and so on, one at a time, as when group a goes down.
- **Right answer.** `TRY b` for each. These calls were accepted, and by NOTES.md's rule 4 each gets its next group or a reject cause. README.md only turns away new calls for lack of room.
- **What it did.** From about c307000 on, each `NEXT` got no reply, and its connection was reset. That was so for all 301 that I tried, each on a new connection. `WHY` shows the call still at `a:offered`. A `NEXT` from another controller was reset too. `END` still works, and ending the calls clears it.
- **How far it goes.** It happened at each of nine limits from 32M to 256M, with the default `--max-calls`.

### Gaps for the owner to decide
README.md or NOTES.md names each but the last, and earlier tickets settled some. I saw each of them.
- **A repeated `NEXT` can suspend a healthy group.** With the list `a b`, and `suspend 1 for 1h` on b, `NEXT x 41` sent twice, as after a lost reply, rejects the call and suspends b, which the controller never tried.
- **A restart rejects calls for a whole period,** which can be a day. They get `REJECT 34 exhausted` until a group's wait is over. It also forgets every `BLOCK`.
- **A longer period after a restart can flood.** Under `3 per 1s`, I made three calls, restarted, waited a second and loaded `3 per 1h`. The group took three more, so six in seconds.
- **A controller that reads late gets two periods' offers together:** six `TRY` at once under `3 per 1s`.
- **A table that's cut short can load.** Calls to the lost prefixes then get `no_route`.
- **`fri@22:00-06:00` covers Friday at 01:00, and not Saturday at 01:00.** It loads with no warning.
- **`+44…` doesn't match the prefix `44`,** so it takes the `default` route, which may be the dear one.
- **A lone `+` is taken as a dialed number.** It gets a `TRY` from `default`, and spends an attempt.

### What else I tried, on the built server
- 239,000 drawn requests against a model of my own, with two controllers, overlapping `+shorter` lines, ties, midnight rules, causes, blocks and loads. Every reply agreed, as did the entry logged with each offer, overflow and exhausted call.
- Sixteen connections on a window of 200 ms during 50 loads, the spacing of trials, and forgetting an idle call after ten real minutes.
- Leap seconds, odd offsets and years, the longest ids, numbers and lines, quotes in an id, a request that's cut short, and wrong tokens.
- Tables that are empty, doubled or not UTF-8, with a byte-order mark, odd line endings or odd periods, behind a link that's swapped, or replaced during a load. A million prefixes reloaded while calls ran, with and without enough memory.
- A log that's stalled or on a full disk, a kill and a restart, and a second server on the same port.

## 2027-01-07, a second review, at 80d3bc3

One new bug. I looked where the review above didn't, and didn't try its two bugs again. The code hasn't changed since.

### Bug 3: calls that have ended still take up room, so a server with no open calls says `congestion`
- **Input.** Use the table of bugs 1 and 2, `--groups-idle`, `STET_MEMORY=100M` and five controllers. They take turns. Each sends `ROUTE c0 44 2027-01-08T12:00:00+01:00` and so on to `c99999`, and then `END` for every one, before the next controller begins.
- **Right answer.** `TRY a` for all 500,000. README.md gives `42 congestion` only "when the server has no room for another call". At most 100,000 calls are open at once, and this server holds about 365,000 when it's fresh. One controller can take ten such turns with no rejection.
- **What it did.** The first three controllers got all their calls. The fourth got `REJECT 42 congestion` after 60,659, and the fifth after 1,025 to 4,097, depending on the run. With every call ended, a single `ROUTE` from each of the five was rejected too.
- **How long it lasts.** Single calls usually get through again within a second, but the room doesn't come back. After five quiet minutes, the fifth controller could open at most 4,097 calls, and the first under 25,000. In a run like it, eleven minutes and a load didn't bring the room back either.
- **One peak is enough to do harm.** After one controller had opened and ended 300,000 calls, a second could open only 112,666. After the same peak, a table with 60,000 more routes, which had loaded before, was refused with "the work ran out of memory", both one and two minutes later. Without the peak it loads again.
- **How far it goes.** When controllers took turns to fill the server, it ended up rejecting everyone at each of six limits from 64M to 512M. Calls that are forgotten as idle also leave less room for other controllers. With no limit, five turns of 300,000 left the process at 218 MB, where one left it at 62 MB.

### More gaps for the owner to decide
I saw each of them.
- **The server itself can bunch its offers.** It holds replies back while it works through requests that were sent together. A controller that sent 5,000 at once, and read promptly, got 15 `TRY a` within 10 ms under `3 per 10ms`, with 63 closed groups listed before a. On the longest chain, the first reply was held for 1.5 s. NOTES.md only warns of a controller that reads late. With 200 requests at once and a short list, the effect was under a tenth of a period.
- **One controller can shut out the others, and staff.** If it leaks connections until they're all taken (160, with 256 file descriptors), every newcomer gets `ERR full`, so nobody new can send `BLOCK`. A signed-in connection may stay silent for 24 hours. It can also fill the memory before it reaches `--max-calls`, and then the others get `congestion`.
- **A lost reply to `ROUTE` can't be had again.** A repeat gets `ERR duplicate_call`, and `NEXT` skips the group that was offered, which is the preferred one.
- **An empty table is refused at SIGHUP, but accepted at a start.** After such a restart, every number has `no_route`.
- **A blank line is a `bad_request`.** So a controller that sends one as a keepalive loses its connection, and the requests that it sent after it.

### What else I tried, on the built server
- Strangers that fill every connection by staying silent, dripping bytes or sending wrong tokens. Controllers still got in.
- One connection that sends 900,000 calls, 1,000 of the longest chain, or 40 lists of a million groups without waiting. Another controller never waited over about 0.3 s.
- A new server that's started before the old one stops, which exits at once. SIGTERM and SIGINT during a large load and a call storm, where the offers in the log equaled the `TRY` replies. A burst of 500,000 offers was logged in full.
- A folder that's renamed or reached by a swapped link, a link to another folder, relative paths, and a table that's missing, a folder or a pipe. About 600 quick loads, where the last of each burst always won.
- Thirty loads of 100,000 routes with calls kept open from each, which didn't leak. `NEXT` during loads of a million routes, under five limits. A million lines with one prefix, and tables of 256 MiB and one byte more.
- Tokens that are empty, shared between roles, or two to a name, a half-closed connection, and ids that look like HTTP or a log's fields.
