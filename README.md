# Trace Critical Path Finder

A TCP server that collects spans in any order, and shows what each request was really waiting for.

    stet build
    tmp/main --listen 127.0.0.1:9411

It keeps everything in memory, so a restart empties it. There's no sign-in: anyone who can reach the port can send and read spans.

## An example
A checkout loads a cart and a user in parallel, takes a payment, and mails a receipt in the background. In bash:

    exec 3<>/dev/tcp/127.0.0.1/9411
    cat >&3 <<END
    SPAN t1 e d 95 400 mail send receipt
    SPAN t1 b a 0 40 cart load
    SPAN t1 c a 0 25 users load
    SPAN t1 a - 0 100 web POST /checkout
    SPAN t1 d a 40 90 pay charge
    PATH t1
    SHARES
    END
    head -n 13 <&3

After an `OK` for each span, that prints:

    OK 3 complete total=100
    0 40 40 b cart load
    40 90 50 d pay charge
    90 100 10 a web POST /checkout
    OK 3 requests=1 skipped=0 total=100
    50.0% 50 1 pay charge
    40.0% 40 1 cart load
    10.0% 10 1 web POST /checkout

## From a slow tail to one request's path
Say that four requests have come in, and one of them was slow:

    SPAN a 1 - 0 100 web home
    SPAN b 1 - 1000 1500 web home
    SPAN b 2 1 1000 1450 cart load
    SPAN b 3 2 1020 1420 db lock
    SPAN c 1 - 2000 2100 web home
    SPAN d 1 - 3000 3300 api search

Ask what the slowest quarter waited for. With more requests, try `slowest=1`, and add `from=` to look only at those since a deploy.

    > SHARES slowest=25
    OK 3 requests=1 skipped=0 total=500
    80.0% 400 1 db lock
    10.0% 50 1 cart load
    10.0% 50 1 web home

Keep the same options, and ask which of them waited for the lock. `REQUESTS slowest=25` would list them all.

    > BLAMED slowest=25 db lock
    OK 1 requests=1 skipped=0 total=400
    400 500 1000 b web home

Request b waited for 400 of its 500 microseconds. Its path shows when:

    > PATH b
    OK 4 complete total=500
    1000 1020 20 2 cart load
    1020 1420 400 3 db lock
    1420 1450 30 2 cart load
    1450 1500 50 1 web home

## When to use JOB
Send a span by `JOB` if its parent starts it and never waits for it, such as an audit write or a cache fill. The times can't tell such work from a call that timed out, so as a `SPAN` it can take the time of the calls that were really waited for. Keep `SPAN` for anything that the parent did wait for, even if it gave up.

    SPAN a 1 - 0 100 web checkout
    JOB a 2 1 5 500 audit write
    SPAN a 3 1 10 90 db query

    > PATH a
    OK 3 complete total=100
    0 10 10 1 web checkout
    10 90 80 3 db query
    90 100 10 1 web checkout

- A job isn't one of its parent's calls, even if it ends first. `PATH`, `SHARES` and `BLAMED` leave it out with everything below it, so its own calls can still come by `SPAN`.
- It's still in the tree, and counts in the status and toward the limits. `TREE` writes `~` after the id on its own line, as in `1 2~ 1 5 500 audit write`.
- If it has already come by `SPAN`, send it again by `JOB` with every field the same. That's no conflict, but it counts as two spans toward the limits, and can't be undone. If a field differs they conflict, and the version that's used is a job only if that version came by `JOB`.
- A root that's sent by `JOB` is still a request, with a path of its own.

## The protocol
Each request is one line of words. You can send many without waiting, as long as you keep reading the replies. A reply that begins `OK n` is followed by n lines.

| Request | Reply | Each line after it |
|-|-|-|
| `SPAN trace id parent start end service operation` | `OK` | |
| `JOB trace id parent start end service operation` | `OK` | |
| `TREE trace` | `OK n status` | `depth id parent start end service operation`, or `0 id missing` for a parent that hasn't arrived |
| `PATH trace` | `OK n status total=T` | `start end length id service operation`, earliest first |
| `SHARES [options] [service operation]` | `OK n requests=R skipped=S total=T` | `percent time requests service operation`, largest first |
| `REQUESTS [options] [service operation]` | the same | `duration start trace service operation` of a root, slowest first |
| `BLAMED [options] service operation` | the same | `time duration start trace service operation`, most time first |

- `id` and `parent` are nonzero 64-bit numbers in hex. A root's parent is `-`.
- Times are whole microseconds, from 0 to 2^63 - 1.
- `trace` and `service` are words, and `operation` is the rest of the line. Each is up to 256 bytes of printable UTF-8.
- `status` is `complete` if every span descends from one root, `conflicting` if different spans share an id, and otherwise `partial`. Sending the same span again is harmless.

A refusal is `ERR` and a word. That's `line_too_long` for a line over 1,024 bytes, and src/refusal.stet explains the others. A line that isn't a command, even a blank one, gets `ERR unknown_command` and changes nothing. It closes the connection, unless an earlier line on that has had a reply that begins `OK`.

### Sending spans
**Replace the line breaks in a name** with spaces, as when it's SQL. Otherwise the name ends at the first one, and each line after it is read as a request.

**A span has surely arrived only once you've read its `OK`.** A sender that closes without reading its replies can lose spans, with no sign of it, as `cat spans > /dev/tcp/127.0.0.1/9411` does. One that sends a large file before it reads any will stall and be cut off. So read while you send:

    exec 3<>/dev/tcp/127.0.0.1/9411
    grep -a . spans >&3 &
    head -n "$(grep -ac . spans)" <&3 | sort | uniq -c
    exec 3>&-

`grep` leaves out empty lines, and ends the last one. That prints a count of each reply, as in `1000000 OK`, and none was lost if that's the number of spans.

### Reports
With the same options, `SHARES`, `REQUESTS` and `BLAMED` choose the same complete requests. R is their number, and T is the sum of their durations. For the first two, an operation narrows them to that root.

- In `SHARES`, a line's `requests` is how many paths the operation was on. After 1,000 operations, the rest are summed as `percent time others`.
- `BLAMED` lists the chosen requests, whatever their root, whose path has its operation. R counts only those, T is the operation's time on their paths, and a line's `time` is its time on that one.
- A tie between requests goes to the trace id that's first, byte for byte.
- S counts the traces that aren't complete, and that have no root or have one that passes `from`, `to`, `min`, `max` and any root that was named.

| Option | Meaning |
|-|-|
| `from=T`, `to=T` | The root started at or after `from`, and before `to`. |
| `min=T`, `max=T` | The root lasted at least `min`, and at most `max`. |
| `slowest=P` | Of the complete requests that pass the other options and any root, only the slowest P percent, rounded up. P is from 0.1 to 100, with one decimal at most. `BLAMED` looks for its operation after that. |
| `limit=N` | The most lines that `REQUESTS` or `BLAMED` lists, from 1 to 1,000, and 20 by default. It doesn't change R, S or T. |

The options are the leading words that contain `=`, in any order. One `--` may follow them or stand in their place, and a service that has `=` in its name, or is named `--`, needs it. They're checked before the rest of the line. `ERR bad_option` means that one is unknown, repeated, malformed or out of range, that `SHARES` was given a `limit`, or that `from` is after `to` or `min` is over `max`.

## How the path is found
The walk starts at the root's end. It passes over jobs as if they had never run. A span was waiting for the child that ended last, and before that for the last child to have ended by the time that one began. The time in between is its own. Each of those children is divided in the same way. A child is first trimmed to fit inside its parent, so one that starts at or after its parent's end is left out.

Services' clocks never quite agree, so the walk allows a slight overlap. When it steps back to the start of a call on the path, a sibling that began earlier and is still running counts as ending at that moment, if it runs on for at most 2,000 microseconds, and for at most a quarter of its length. Both are measured once it's trimmed to fit its parent. If it's chosen, it's cut at that moment, and its own children are trimmed to fit what's left. The later call keeps the overlap. A sibling that really ended then comes first, and otherwise the one that overran least. A greater overlap means that the two ran in parallel. No span's times are shifted, and `TREE` shows them as sent.

That rule is a guess. Greater skew still loses a call, and a parallel call that ends just after another begins can be blamed.

## Limits
The server keeps 1,000,000 spans (`--max-spans`) in 100,000 traces (`--max-traces`), as long as they fit in their share of its memory. Past that, it drops the traces that have gone longest without a new span. It also drops any trace that has over 10,000 spans, or wouldn't fit by itself. A trace is dropped whole, and its later spans and readers get `ERR dropped`.

The memory limit is `STET_MEMORY`, as in `STET_MEMORY=2G`, or else the container's or the machine's. Reading spans takes memory too, so they get 5 MB of 64 MB, 58 MB of 256 MB, and 288 MB of 1 GB. A span counts as 256 bytes plus its names, so with ordinary names the default limits need about 1.2 GB.

The server keeps less than that share for as long as a report, or a read of its largest trace, wouldn't otherwise fit. That can happen after a long run of ids, or of names that never repeat, whose lengths keep changing, since that leaves memory partly used. At worst, nearly every trace goes before the memory comes back. It can also happen near the limit on connections, as with very long ids, a different name for every span, or a very large trace on a small server. Asking for a report drops no trace.

It takes 343 connections at 16 MB, about 1,600 at 64 MB, 4,325 at 256 MB and 14,008 at 1 GB, counting senders and readers. One more gets `ERR busy` and is closed, so a reader that has to get in should stay connected. They're also limited to three quarters of `ulimit -n`, and one public address can have only three quarters of them.

## What's proved
**Keeping spans**
- Adding a span changes no kept trace, except that its own gains that span. Only a span that matches in every field, and in whether it's a job, is taken for a repeat. Making room, for a span or for a reader, removes whole traces or nothing.
- A span is refused if its trace is remembered as dropped. Otherwise, if it fits within every limit, including the 10,000 spans for one trace, the store accepts it and drops nothing.
- Reading a trace gives exactly the spans that are kept for it.

**Trees**
- The same spans, in any order and with any repeats, give an identical tree. It has a span for every id that was received, each under the parent that it names, and no span that wasn't received. A place is held for each parent that hasn't come.
- Of different spans with one id, the one that ends last is used, and NOTES.md says who wins a tie. It's a job exactly when that version was received as one.
- A tree is `conflicting` exactly when spans with one id differ in more than being a job. Otherwise it's `complete` exactly when it has one root and every span descends from it.

**Paths**
- A tree has a path exactly when it has one root. The pieces run from the root's start to its end with no gap or overlap, and add up to its duration.
- Each microsecond is blamed on the span that the walk above and the tie rules in NOTES.md name. src/blame.stet states those rules, apart from the code.
- A blamed span descends from the root, and is blamed only for time when it and all of its ancestors were running. Work that starts at or after its parent's end is never blamed, and nor is anything below it.
- A job that has a parent is never blamed, and nor is anything below it.
- The other spans get just the time on a path that they'd have had without that job. A job still counts in its trace's status, so a gap or a conflict in its part of the tree keeps the whole request out of the reports.
- A span is never blamed for the last microsecond of one of its calls, which are its children that aren't jobs.
- A piece of a span's own time never ends just before one of its calls does. A call that's still running then goes on for over 2,000 microseconds, or for over a third as long as it ran in that piece. This doesn't keep every slightly late call on the path: one can lose a tie to a short sibling that overran less, and most of its time then goes to the parent.

**Reports**
- The filters are `from`, `to`, `min`, `max` and any named root. A request is let through exactly when it's complete and its root passes them all. It's counted as skipped exactly when it isn't complete, and has either no root or one that passes.
- A report that finishes has checked every trace on its list that's still kept. It goes on with just those that were let through, each as it was when it was checked.
- Of the requests that were ranked, `slowest` takes its percentage, rounded up. None is left out for a faster one, or for an equally slow one with a later id.
- In `SHARES`, each piece of a counted request's path adds its time to its own span's operation, and the request counts once for each operation on its path. The operations' times add up to the counted requests' durations. The operations that are chosen for listing are the largest, in order.
- `REQUESTS` records each request with its root and its duration. `BLAMED` records one exactly when its operation is on the path, with the time that the request adds to that operation in `SHARES`. Their totals are the sums of those times.
- The requests that are chosen for listing are those with the most time, in order, and a tie goes to the first id.

**Connections**
- `TREE`, `PATH` and the reports read no trace until they have reserved memory. Earlier replies are sent before any wait for that memory, or for a report's turn.
- A read that can't get that memory fails because the server is full, and never with a refusal such as `unknown_trace`.

Building a tree, finding its status or its path, and adding it to `SHARES` never loop forever, even if spans form a cycle. Listing a cycle in `TREE` is only tested.

### Where the proofs stop
Each proof is about what one function does when it returns, so none rules out a panic, running out of memory or being slow. Apart from what's listed above, the code that joins those functions to each other and to a connection isn't proved. So only tests show that a tree is built from all of a trace's kept spans, that a report counts each trace just once, and that it ranks every request and then reads just the slowest.

These are only tested:
- **The whole server.** Generated spans go in through a simulated connection, and the tests check that order and repeats don't change the replies, that a `PATH` covers its root, and that the paths add up to `SHARES`. All three reports, with generated options, are compared with a slow model that works from the replies to `TREE` and `PATH`, so their agreement with each other is tested, and not proved. Other tests have senders and reports at work together, and change or drop a slow request between its ranking and its counting.
- **Limits.** The store's counts of spans and bytes, which traces are dropped, that their ids are remembered and for how long, and that a span is kept when others make room for it are compared with a slow model. The flags are tested through `main`, and the default limits on the built program.
- **Memory.** The sizes in src/memory.stet, and so the amounts that are reserved, are estimates. So it's only tested that a report always has room, and that asking for one drops nothing. The built program is tested full, after long runs of changing shapes, and beside stalled readers and as many idle connections as it takes, which small servers also get after such a run. That includes the `ERR busy` for a read that gives up waiting because its client has closed its sending side. The longest runs are in slow/, and are run by hand. If memory runs short anyway, a span is refused and a trace is dropped even below the limits, which is tested with a simulated shortage.
- **Requests and replies.** That's when a stray line closes a connection, that a web page can't send spans, parsing, including options and that `JOB` makes a job, the columns of each line, that a `TREE` lists every span and missing parent once, its order, depths and `~` marks, percentages, the `others` line, the order of equal shares, where one piece of a span's time ends and its next begins, and the timeouts.

The ranges of ids, times and names are checked at run time, as each line is read. That senders aren't held up by a report was measured by hand: with 100,000 traces, the longest wait was 35 ms. No test has a read wait the whole 30 seconds for memory.
