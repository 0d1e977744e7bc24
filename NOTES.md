# Notes

## Open questions
- **Was a parent waiting for a child that outlived it?** SPEC.md only lets off work that *starts* after its parent ends. A child that starts earlier and ends later may be a call that timed out, a skewed clock or a job that nobody awaited, and the spans don't say which. It's blamed up to its parent's end. So a job that's launched early and never awaited can take the blame from the calls beside it: under a root of 0-100, a job of 5-500 gets 95 and a query of 10-90 gets nothing. The alternative is never to blame such a child, which would hide calls that timed out.
- **Should clock skew be corrected?** Times are taken as sent. If a call seems to end after the next one on the path began, by however little, the two count as parallel, and the earlier one's time goes to the parent: of calls of 0-51 and 50-100, the first gets nothing. The alternative is to blame it until the second began.
- **When is a request finished?** Nothing marks its last span, so every answer is worked out from what has arrived. A missing parent shows, but a missing leaf can't, and its time goes to its parent until it comes.
- **How late can a span be?** Dropped ids are remembered by count, and not for a time. Once one is forgotten, its late root looks like a `complete` request that called nothing, and `SHARES` counts it. The alternative is to refuse spans past some age, which needs clocks that agree with the server's.
- **Is a report worth half of the room?** Spans get at most 30% of the memory, so that `SHARES` works even if every span has its own operation. The alternative is to keep about twice as many, and refuse a report that doesn't fit.
- **Are all clients trusted?** There are no quotas. One sender can push out everyone's traces, and one reader can fill the queue for reports, which run even if it has hung up.

## Rules that must always hold
1. The pieces of my request's critical path add up to exactly the root span's duration, with no gap and no overlap.
2. Background work that starts after its parent ends is never blamed, and nor is anything that it calls.
3. The order in which my spans arrive doesn't change the finished tree, and nor does sending one twice.
4. A span is blamed only for time when it was running, and never for time in which a call of its own finished.
5. A span that arrives before its parent is kept, and takes its place when the parent comes.
6. The operations' shares add up to the total time of the requests that were counted.

## Other rules
- Of different spans with one id, the one that ends last is used. A tie goes to the greater start, then parent, service and operation. Every version counts toward the limits.
- Of children that end together, one that really ended then is blamed before one that was trimmed (or else the one that overran least), then the longer once trimmed, then the higher id.
- A child that takes no time is never on a path, and a root that takes none has an empty path.
- A trace with several roots has no path. A partial one with one root has the path of the spans that descend from it.
- `TREE` lists the roots, then the missing parents, then any cycles. Siblings are in order of start, then id.
- Names and trace ids are compared byte for byte, but a run of whitespace in an operation is one space. Span ids are numbers, so `0A` is `a`.
- A filtered `SHARES` counts a trace with no root as skipped, since it may turn out to match.
- `SHARES` covers the traces that were there when it began, each as it is when the report reaches it, and leaves out any that were dropped meanwhile. Reports run one at a time, and one that waits 30 seconds for its turn gets `ERR busy`.
- Each percentage is rounded to a tenth, so they may not add up to 100. The times are exact, and equal ones are listed by service and then operation.
- The last 100,000 dropped ids are remembered, or about 100 for each MB of a memory limit under 1 GB. A span for a forgotten one starts a new trace.
- If memory runs short before any limit is reached, each new span gets `ERR busy` and pushes out one trace, and as few as a hundredth of the dropped ids are remembered. A repeat or a late span never pushes out anything.
- A repeat doesn't put off its trace's turn to be dropped.
- A connection whose first line looks like an HTTP request is closed with no reply, so that a web page can't send spans. That includes `SHARES web HTTP/2`, which works with an extra space.
- A line may end in CR LF. One that's cut off by the end of its connection is ignored.
- A connection that's silent for ten minutes is closed. So is one that sends a line that isn't a command, even a blank one, or that reads none of a blocked reply for 20 seconds.
- A read waits up to 30 seconds for memory that other readers are holding. Then it gets `ERR busy`, and its connection is closed. A client that has closed its sending side doesn't get to wait.
