# Reviews

## 2027-01-06, at 16a4cd9
No bug was found.

### What was tried, on the built program
- 31,000 replies to `TREE`, `PATH` and the three reports, against a separate model in Python. The spans were shuffled and repeated over four connections, with jobs, conflicts, cycles, missing parents, ties and the largest ids and times.
- The edges of names, numbers, options and lines, text that looks like HTTP or like an option, a line that's cut off, and a restart.
- 1,000,000 spans with the longest names, traces of 10,000 spans in five shapes, and full servers of 32 MB to 1 GB. The slowest report took 3 seconds.
- Four senders beside four reports, with as little as 16 MB. Every total added up, and no job was blamed.
- Up to 1,000 readers that never read their replies. No trace was lost, though a new sender waited up to 10 seconds and a report 16.

### For the owner to decide
Each follows README.md or NOTES.md, but could hurt a user. The worst is first.

1. **A slight overlap can still lose a long call, through a tie.** Send `SPAN h 1 - 0 1000000 web home`, `SPAN h 2 1 0 900002 db query`, `SPAN h 3 1 890000 900001 cache get` and `SPAN h 4 1 900000 1000000 pay charge`. The query ends after the cache call, and overlaps the payment by 2 microseconds. `PATH h` gives it nothing, and `web home` 890,000, since the cache call overran less. That's your tie rule, but rule 7 in NOTES.md makes no exception for it. Should the longer call win such a tie, or rule 7 name the exception?
2. **A sender that closes without reading its replies loses spans, with no sign.** In bash, `cat spans > /dev/tcp/127.0.0.1/9411` with 1,000 roots exited with 0, and `REQUESTS` then counted 345. README.md says to keep reading, but not what happens otherwise. Is a warning there enough?
3. **A job with no parent is blamed, or hides a request.** This is the open question in NOTES.md. `JOB b 1 - 0 9000 audit write` counts in `SHARES` as a request of 9,000. If `JOB a 2 - 5 500 audit write` joins a complete trace a, `PATH a` gives `ERR many_roots`, and the reports skip it. Should such a job be passed over?
4. **Work that nobody waited for can take a request out of the reports.** A job's call that comes before the job leaves the trace `partial`, and so skipped, until the job ends and is sent. A `JOB` whose end is 1 microsecond short of its `SPAN`'s gets `OK`, but the span is still blamed in `PATH`, and the trace is `conflicting` for good. An exact `JOB` for a span in a trace of 10,000 drops the trace. The ticket asks for all three.
5. **A trace with lost spans can read as `complete`, with their time on the parent.** That happened when a leaf was refused for a name of 257 bytes, and when a root came after its dropped trace's id had been forgotten (`--max-traces 1`, 16 MB, 2,000 traces later). You've accepted that a missing leaf can't be seen, and that ids are remembered by count.

## 2027-01-06, again, at 485f3c5
One bug was found. This review looked where the one above didn't, mostly at a server that has run for a long time.

### Bug: after a long run, every report gets `ERR busy`, even on an idle server
**Input.** Start the server with `STET_MEMORY=1G` and the default limits. Send what this Python prints on one connection, reading the replies, which are all `OK`. It's short requests whose names change length now and then, beside one long trace that keeps getting spans. Then close that connection, and ask `SHARES`.

    print("SPAN batch 1 - 0 1000000 batch run")
    for t in range(480_000):
        name = "x" * [250, 200, 150, 120, 100, 80][t // 80_000]
        print(f"SPAN {t} 1 - 0 100 web home")
        for i in range(2, 11): print(f"SPAN {t} {i:x} 1 {i} {i + 1} db {name}")
        if t % 50 == 0: print(f"SPAN batch {t + 2:x} 1 {t} {t + 1} db {name}")

**The right answer** begins `OK 8 requests=79165 skipped=0 total=8916400`. A fresh 1 GB server that's sent just the traces that were kept (`batch`, and 400836 onward) gives that in half a second. README.md and NOTES.md say that spans get only a share of the memory so that `SHARES` has room, and that a read waits for memory that other readers are holding. Here there's no other client.

**What the program did.** `SHARES` waited 30 seconds and got `ERR busy`, in both of two runs. So did `REQUESTS limit=1`, `BLAMED from=5 to=5 web home`, and `SHARES` again after 90 quiet seconds. `SPAN`, `TREE` and `PATH` still worked. The process held 506 MB, where the fresh one held 240 MB. A restart would lose every trace.

- It also happened at 256 MB, after as few as 500,000 spans, and at 512 MB. Shorter names do it too: at 1 GB, names of 20, 40, 60, 80 and then 100 bytes, for 100,000 requests each, beside ten long traces that got 1% of the spans.
- It didn't happen without a long trace, when the lengths were random throughout, or in the runs at 64 MB and 2 GB.

### What else was tried, on the built program
- 20 million spans through one server at 64 MB and one at 1.2 GB, in traces of 1 to 10,000 spans, and full servers in 28 more shapes. Memory stayed level, and every report was answered.
- Raised limits, with 12 million spans in 3 million traces. The totals were exact, and the slowest report took 14 seconds.
- A report on 90,000 traces beside senders at full speed, or readers that poll a large path, took 1.3 seconds at most. Beside 5,000 pipelined `PATH`s, a sender waited 17 ms at most.
- Lines around 1,024 bytes, with LF and CR LF, split at random and byte by byte, from clients that then close their sending side. A span hidden at the end of a long line, or behind a long HTTP URL, wasn't accepted.
- Ids and times that differ only in their high bits, 10,000 versions of one span, thousands of connections, and the ten-minute timeout on a real clock.

### For the owner to decide
1. **Thousands of idle senders can shut out the reports.** On a full 256 MB server, with 5,250 open connections that had each sent 500 spans and read the replies, `SHARES` waited 30 seconds and got `ERR busy`. It worked with 4,200, and again once they had closed. README.md says that the sizes are estimates, and gives no limit on connections. Should the server refuse a connection that leaves no room for a report?
2. **A line break in an operation loses the spans behind it.** Send `SPAN q 1 - 0 100 web home`, `SPAN q 2 1 0 10 db SELECT *`, ` FROM t` and `SPAN q 3 1 10 100 pay charge` together. The third line gets `ERR unknown_command` and closes the connection, as NOTES.md says. `PATH q` is then `complete`, with the payment's 90 on `web home`. Should README.md warn senders that use SQL as a name?
