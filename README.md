# Trace Critical Path Finder

When a request crosses a dozen services, it's hard to tell where its time went. This server works that out. Each service sends it *spans* over TCP, which record one operation's start, end and parent. The spans of one request make up a *trace*, and they may arrive in any order. The server assembles them into a tree, and finds the request's *critical path*, which is the chain of operations that the caller was really waiting for. It also adds up each operation's share of those paths across many requests.

It keeps everything in memory, so a restart empties it. There's no sign-in, so anyone who can reach the port can send and read spans.

## Running it
Build the server and start it:

    stet build
    tmp/main --listen 127.0.0.1:9411

It keeps running until you press Ctrl-C. Leave it in that terminal, and run the examples below in another one, in order, using bash. If it logs that fewer connections fit than it asked for, that's harmless.

In the first example, a checkout loads a cart and a user in parallel, takes a payment, and mails a receipt in the background. Each `SPAN` line gives the trace, the span's id, its parent's id, its start and end in microseconds, its service and its operation.

    exec 3<>/dev/tcp/127.0.0.1/9411
    cat >&3 <<END
    SPAN t1 e d 95 400 mail send receipt
    SPAN t1 b a 0 40 cart load
    SPAN t1 c a 0 25 users load
    SPAN t1 a - 0 100 web POST /checkout
    SPAN t1 d a 40 90 pay charge
    PATH t1
    SHARES
    END
    head -n 13 <&3

After an `OK` for each span, that prints the path, and then each operation's share:

    OK 3 complete total=100
    0 40 40 b cart load
    40 90 50 d pay charge
    90 100 10 a web POST /checkout
    OK 3 requests=1 skipped=0 total=100
    50.0% 50 1 pay charge
    40.0% 40 1 cart load
    10.0% 10 1 web POST /checkout

The request waited for the cart from 0 to 40, and for the payment from 40 to 90. It never waited for the user or the receipt.

## From a slow tail to one request's path
Send three more requests, one of which is slow:

    cat >&3 <<END
    SPAN t2 1 - 1000 1500 web home
    SPAN t2 2 1 1000 1450 cart load
    SPAN t2 3 2 1020 1420 db lock
    SPAN t3 1 - 2000 2100 web home
    SPAN t4 1 - 3000 3300 api search
    END
    head -n 5 <&3

Ask what the slowest quarter waited for. With more requests, try `slowest=1`, and add `from=` to look only at those since a deploy.

    echo 'SHARES slowest=25' >&3; head -n 4 <&3

Most of the time went to a lock:

    OK 3 requests=1 skipped=0 total=500
    80.0% 400 1 db lock
    10.0% 50 1 cart load
    10.0% 50 1 web home

Keep the same options, and ask which of those requests waited for the lock. `REQUESTS slowest=25` would list them all.

    echo 'BLAMED slowest=25 db lock' >&3; head -n 2 <&3

Request t2 waited for it for 400 of its 500 microseconds:

    OK 1 requests=1 skipped=0 total=400
    400 500 1000 t2 web home

Now ask for that request's path:

    echo 'PATH t2' >&3; head -n 5 <&3

It shows when the wait came:

    OK 4 complete total=500
    1000 1020 20 2 cart load
    1020 1420 400 3 db lock
    1420 1450 30 2 cart load
    1450 1500 50 1 web home

## When to use JOB
Send a span by `JOB` if its parent starts it and never waits for it, such as an audit write or a cache fill. The times can't tell such work from a call that timed out, so as a `SPAN` it can take the time of the calls that were really waited for. Keep `SPAN` for anything that the parent did wait for, even if it gave up.

    cat >&3 <<END
    SPAN t5 1 - 0 100 web checkout
    JOB t5 2 1 5 500 audit write
    SPAN t5 3 1 10 90 db query
    PATH t5
    END
    head -n 7 <&3

Sent by `SPAN`, the audit write would have had 95 of the 100 microseconds, and the query none. As it is, the three `OK`s are followed by this path:

    OK 3 complete total=100
    0 10 10 1 web checkout
    10 90 80 3 db query
    90 100 10 1 web checkout

- A job isn't one of its parent's calls, even if it ends first. `PATH`, `SHARES` and `BLAMED` leave it out with everything below it, so its own calls can still come by `SPAN`.
- It's still in the tree, and counts in the status and toward the limits. `TREE` writes `~` after the id on its own line, as in `1 2~ 1 5 500 audit write`.
- If it has already come by `SPAN`, send it again by `JOB` with every field the same. That's no conflict, but it counts as two spans toward the limits, and can't be undone. If a field differs they conflict, and the version that's used is a job only if that version came by `JOB`.
- A root that's sent by `JOB` is still a request, with a path of its own.

## The protocol
Each command is one line of words. You can send many without waiting, as long as you keep reading the replies. A reply that begins `OK n` is followed by n lines.

| Command | Reply | Each line after it |
|-|-|-|
| `SPAN trace id parent start end service operation` | `OK` | |
| `JOB trace id parent start end service operation` | `OK` | |
| `TREE trace` | `OK n status` | `depth id parent start end service operation`, or `0 id missing` for a parent that hasn't arrived |
| `PATH trace` | `OK n status total=T` | `start end length id service operation`, earliest first |
| `SHARES [options] [service operation]` | `OK n requests=R skipped=S total=T` | `percent time requests service operation`, largest first |
| `REQUESTS [options] [service operation]` | the same | `duration start trace service operation` of a root, slowest first |
| `BLAMED [options] service operation` | the same | `time duration start trace service operation`, most time first |

- `id` and `parent` are nonzero 64-bit numbers in hex. A root's parent is `-`.
- Times are whole microseconds, from 0 to 2^63 - 1.
- `trace` and `service` are words, and `operation` is the rest of the line. Each is up to 256 bytes of printable UTF-8.
- `status` is `complete` if every span descends from one root, `conflicting` if different spans share an id, and otherwise `partial`. Sending the same span again is harmless. Of different spans with one id, the one that ends last is used.

### Refusals
A refusal is one line, with `ERR` and one of these words.

| Word | What it means |
|-|-|
| `unknown_command` | The line is blank, or doesn't begin with a command. This closes the connection, unless an earlier line on it has had a reply that begins `OK`. |
| `line_too_long` | The line has over 1,024 bytes. |
| `bad_arguments` | The line has too few words, or too many. |
| `bad_option` | A report's option is unknown, repeated, malformed or out of range. It's also the answer if `SHARES` is given a `limit`, `from` is after `to`, or `min` is over `max`. |
| `bad_name` | A trace's id, a service or an operation is too long, or isn't printable UTF-8. |
| `bad_id` | A span's id or its parent's isn't a nonzero 64-bit number in hex. |
| `bad_time` | A time isn't a whole number in range, or the span ends before it starts. |
| `unknown_trace` | No span of the trace has arrived, or it was dropped so long ago that its id is forgotten. |
| `dropped` | The trace was too large, or was dropped to make room. |
| `no_root` | The trace has no path, because its root hasn't arrived. |
| `many_roots` | The trace has no path, because more than one of its spans has no parent. |
| `busy` | The server is overloaded or stopping, so try again. It also closes a connection that it has no room for, or whose read couldn't get memory. |

### Sending spans
**Replace the line breaks in a name** with spaces, as when it's SQL. Otherwise the name ends at the first one, and each line after it is read as a command.

**A span has surely arrived only once you've read its `OK`.** A sender that closes without reading its replies can lose spans, with no sign of it, as `cat spans > /dev/tcp/127.0.0.1/9411` does. One that sends a large file before it reads any will stall and be cut off. So read while you send, as this does with a file of `SPAN` lines named spans:

    exec 3<>/dev/tcp/127.0.0.1/9411
    grep -a . spans >&3 &
    head -n "$(grep -ac . spans)" <&3 | sort | uniq -c
    exec 3>&-

`grep` leaves out empty lines, and ends the last one. That prints a count of each reply, as in `1000000 OK`, and none was lost if that's the number of spans.

### Reports
With the same options, `SHARES`, `REQUESTS` and `BLAMED` choose the same complete requests. R is their number, and T is the sum of their durations. For the first two, an operation narrows them to that root.

- In `SHARES`, a line's `requests` is how many paths the operation was on. After 1,000 operations, the rest are summed as `percent time others`.
- `BLAMED` lists the chosen requests, whatever their root, whose path has its operation. R counts only those, T is the operation's time on their paths, and a line's `time` is its time on that one.
- A tie between requests goes to the trace id that's first, byte for byte.
- S counts the traces that aren't complete, and that have no root or have one that passes `from`, `to`, `min`, `max` and any root that was named.

| Option | Meaning |
|-|-|
| `from=T`, `to=T` | The root started at or after `from`, and before `to`. |
| `min=T`, `max=T` | The root lasted at least `min`, and at most `max`. |
| `slowest=P` | Of the complete requests that pass the other options and any root, only the slowest P percent, rounded up. P is from 0.1 to 100, with one decimal at most. `BLAMED` looks for its operation after that. |
| `limit=N` | The most lines that `REQUESTS` or `BLAMED` lists, from 1 to 1,000, and 20 by default. It doesn't change R, S or T. |

The options are the leading words that contain `=`, in any order. One `--` may follow them or stand in their place, and a service that has `=` in its name, or is named `--`, needs it. They're checked before the rest of the line.

## How the path is found
The walk starts at the root's end. It passes over jobs as if they had never run. A span was waiting for the child that ended last, and before that for the last child to have ended by the time that one began. The time in between is its own. Each of those children is divided in the same way. A child is first trimmed to fit inside its parent, so a call that timed out is blamed up to its parent's end, and one that starts at or after that end is left out.

Services' clocks never quite agree, so the walk allows a slight overlap. When it steps back to the start of a call on the path, a sibling that began earlier and is still running counts as ending at that moment, if it runs on for at most 2,000 microseconds, and for at most a quarter of its length. Both are measured once it's trimmed to fit its parent. If it's chosen, it's cut at that moment, and its own children are trimmed to fit what's left. The later call keeps the overlap. A sibling that really ended then comes first, and otherwise the one that overran least. A greater overlap means that the two ran in parallel. No span's times are shifted, and `TREE` shows them as sent.

That rule is a guess. Greater skew still loses a call, and a parallel call that ends just after another begins can be blamed.

## Limits
The server keeps 1,000,000 spans (`--max-spans`) in 100,000 traces (`--max-traces`), as long as they fit in its memory budget for spans. Past that, it drops the traces that have gone longest without a new span. It also drops any trace that has over 10,000 spans, or wouldn't fit by itself. A trace is dropped whole, and its later spans and readers get `ERR dropped`.

The memory limit is `STET_MEMORY`, as in `STET_MEMORY=2G`, or else the container's or the machine's. Reading spans takes memory too, so their budget is 5 MB of 64 MB, 58 MB of 256 MB, and 288 MB of 1 GB. A span counts as 256 bytes plus its names, so with ordinary names the default limits need about 1.2 GB.

The server keeps less than that budget for as long as a report, or a read of its largest trace, wouldn't otherwise fit. That can happen after a long run of ids, or of names that never repeat, whose lengths keep changing, since that leaves memory partly used. At worst, nearly every trace goes before the memory comes back. It can also happen near the limit on connections, as with very long ids, a different name for every span, or a very large trace on a small server. The quietest traces go first here too, and asking for a report drops none.

It takes 343 connections at 16 MB, 1,638 at 64 MB, 4,325 at 256 MB and 14,008 at 1 GB, counting senders and readers. That limit is fixed when the server starts, and one more gets `ERR busy` and is closed. No connection is held back for readers, so a reader that has to get in should stay connected. Connections are also limited to three quarters of `ulimit -n`, and one public address can have only three quarters of them.

## What's proved
The server makes three main promises, and each is proved for any spans at all:
1. The pieces of a critical path add up to exactly the root span's duration, with no gap and no overlap.
2. Background work that starts at or after its parent's end is never blamed, and nor is anything below it.
3. The same spans give the same tree, in any order and with any repeats.

Those proofs, like the ones below, are each about what one function does when it returns. None rules out a crash, running out of memory or being slow. That a connection's lines reach those functions, and that their answers are written out correctly, is only tested.

These are proved too:
- **Keeping spans.** Adding a span changes no kept trace, except that its own gains that span, and reading a trace gives exactly its spans. Making room removes only whole traces. A span is refused if its trace is remembered as dropped. Otherwise, if it fits within every limit, the store accepts it and drops nothing.
- **Trees.** A tree has a span for every id that was received, under the parent that it names, and no other span. It holds a place for each missing parent. Its status, which version of a span is used, and whether that's a job follow the rules above and in NOTES.md.
- **Paths.** A tree has a path exactly when it has one root. Each microsecond is blamed on the span that the walk above and the tie rules in NOTES.md name. That span descends from the root, and it and all of its ancestors were running then. A span is never blamed for the last microsecond of one of its calls, which are its children that aren't jobs.
- **Slight overlaps.** If a call runs on past a piece of its parent's own time, it does so for over 2,000 microseconds, or for over a third as long as it ran in that piece. A slightly late call can still lose a tie to a short sibling, and most of its time then goes to the parent.
- **Jobs.** A job that has a parent is never blamed, and nor is anything below it. The other spans get just the time on a path that they'd have had without it.
- **Choosing requests.** A report that finishes has checked every trace on its list that's still kept, and goes on with just the complete ones that pass its filters. It counts the skipped ones as described above. Of the requests that were ranked, `slowest` takes its percentage, rounded up, and leaves none out for a faster one.
- **Adding up.** `SHARES` gives each piece's time to its own operation, and those times add up to the counted requests' durations. `REQUESTS` records each request's duration, and `BLAMED` records the time that it adds to the operation in `SHARES`. Each report chooses the largest for listing, in order.
- **Reading.** No trace is read until memory has been reserved, and earlier replies are sent before that wait, or the wait for a report's turn. A read that can't get the memory fails because the server is full, and never as an unknown trace.
- **Cycles.** Building a tree, finding its status or its path, and adding it to `SHARES` never loop forever, even if spans form a cycle.

## What's only tested
- **The whole server.** Generated spans go in through a simulated connection, and the replies are checked against each other and against a slow model of the reports. Other tests have senders and reports at work together. So only tests show that a tree is built from all of a trace's kept spans, that a report counts each trace just once and ranks every request, and that the three reports agree.
- **Limits.** The store is compared with a slow model for its counts, which traces it drops and which ids it remembers. The default limits, and the limit on connections, are tested on the built program.
- **Memory.** The sizes behind the budget are estimates, so it's only tested that a report always has room, and that asking for one drops nothing. The built program is tested when it's full, after long runs, and beside stalled readers and idle connections. No test has a read wait the whole 30 seconds for memory.
- **Commands and replies.** Tests cover parsing, the columns and order of a reply's lines, percentages, where one piece of a span's time ends and its next begins, and all that `TREE` lists, including cycles. They also cover the timeouts, when a stray line closes a connection, and that a web page can't send spans.

That a report doesn't hold up senders was measured by hand. With 100,000 traces, their longest wait was 35 ms.

To check all this, run `stet prove` and `stet test --scripts`. The scripts need a limit of 8,192 open files. The longest ones are in slow/, and each says how to run it by hand.
