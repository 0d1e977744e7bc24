# Reviews

## 2027-01-06, at 16a4cd9
No bug was found.

### What was tried, on the built program
- 31,000 replies to `TREE`, `PATH` and the three reports, against a separate model in Python. The spans were shuffled and repeated over four connections, with jobs, conflicts, cycles, missing parents, ties and the largest ids and times.
- The edges of names, numbers, options and lines, text that looks like HTTP or like an option, a line that's cut off, and a restart.
- 1,000,000 spans with the longest names, traces of 10,000 spans in five shapes, and full servers of 32 MB to 1 GB. The slowest report took 3 seconds.
- Four senders beside four reports, with as little as 16 MB. Every total added up, and no job was blamed.
- Up to 1,000 readers that never read their replies. No trace was lost, though a new sender waited up to 10 seconds and a report 16.

### For the owner to decide
Each follows README.md or NOTES.md, but could hurt a user. The worst is first.

1. **A slight overlap can still lose a long call, through a tie.** Send `SPAN h 1 - 0 1000000 web home`, `SPAN h 2 1 0 900002 db query`, `SPAN h 3 1 890000 900001 cache get` and `SPAN h 4 1 900000 1000000 pay charge`. The query ends after the cache call, and overlaps the payment by 2 microseconds. `PATH h` gives it nothing, and `web home` 890,000, since the cache call overran less. That's your tie rule, but rule 7 in NOTES.md makes no exception for it. Should the longer call win such a tie, or rule 7 name the exception?
2. **A sender that closes without reading its replies loses spans, with no sign.** In bash, `cat spans > /dev/tcp/127.0.0.1/9411` with 1,000 roots exited with 0, and `REQUESTS` then counted 345. README.md says to keep reading, but not what happens otherwise. Is a warning there enough?
3. **A job with no parent is blamed, or hides a request.** This is the open question in NOTES.md. `JOB b 1 - 0 9000 audit write` counts in `SHARES` as a request of 9,000. If `JOB a 2 - 5 500 audit write` joins a complete trace a, `PATH a` gives `ERR many_roots`, and the reports skip it. Should such a job be passed over?
4. **Work that nobody waited for can take a request out of the reports.** A job's call that comes before the job leaves the trace `partial`, and so skipped, until the job ends and is sent. A `JOB` whose end is 1 microsecond short of its `SPAN`'s gets `OK`, but the span is still blamed in `PATH`, and the trace is `conflicting` for good. An exact `JOB` for a span in a trace of 10,000 drops the trace. The ticket asks for all three.
5. **A trace with lost spans can read as `complete`, with their time on the parent.** That happened when a leaf was refused for a name of 257 bytes, and when a root came after its dropped trace's id had been forgotten (`--max-traces 1`, 16 MB, 2,000 traces later). You've accepted that a missing leaf can't be seen, and that ids are remembered by count.
