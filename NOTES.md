# Notes

## Rules that must always hold
1. The pieces of my request's critical path add up to exactly the root span's duration, with no gap and no overlap.
2. Background work that starts after its parent ends is never blamed, and nor is anything that it calls.
3. The order in which my spans arrive doesn't change the finished tree, and nor does sending one twice. A span that comes before its parent is kept, and takes its place when the parent comes.
4. A job is never blamed for its parent's time, and nor is anything that it calls. My other calls get just the time that they'd have had if it had never run, so in the next two rules a job isn't a call.
5. A span is blamed only for time when it was running, and never for time in which a call of its own finished.
6. A call isn't lost from my path just because the next one overlaps it slightly: by at most 2,000 microseconds, and at most a quarter of its length once it's trimmed to fit its parent. The exception is a tie: even a long call can lose to a sibling that overran less, or that really ended then.
7. The operations' shares add up to exactly the chosen requests' total time.
8. No request is left out of my slowest ones for a faster one.
9. While nothing changes, the reports agree. With the same options, `SHARES`, `REQUESTS` and `BLAMED` choose the same requests, `BLAMED`'s count and total are that operation's in `SHARES`, and each time that it lists is what `PATH` gives that operation.
10. Even if traces change during a report, a request counts once at most, as it was at one moment when it was complete and passed the filters.
11. When no other reader is at work, I get my report once I'm connected, however long the server has run and however many senders sit idle. Asking for one drops no trace.
12. A read that can't get memory tells me `ERR busy`, and never that my trace is unknown.
13. Once my connection has had an `OK`, a bad line never costs me the spans behind it.
14. A web page can't send spans.

## Other rules
### Spans and trees
- Names and trace ids are compared byte for byte, but a run of whitespace in an operation is one space. Span ids are numbers, so `0A` is `a`.
- Of different spans with one id that end together, the one that's used has the greater start, then parent, service and operation. Every version counts toward the limits.
- A repeat doesn't put off its trace's turn to be dropped. A span that comes by both `SPAN` and `JOB` is a job in either order, and the second line isn't a repeat: it puts off that turn, and can take the trace over a limit.
- `TREE` lists the roots, then the missing parents, then any cycles. Siblings are in order of start, then id.

### Paths
- Answers come from what has arrived. A partial trace with one root has the path of the spans that descend from it. A missing leaf can't be seen, and its time goes to its parent until it comes.
- Of children that end together, one that really ended then is blamed before one that was trimmed (or else the one that overran least), then the longer once trimmed, then the higher id. A cut for a slight overlap counts as trimming, and a sibling that loses such a tie can still be cut at the winner's start, if that overlap is slight too.
- A child that takes no time is never on a path, and a root that takes none has an empty path.

### Reports
- `from` may equal `to`, which chooses nothing. An option's number may have leading zeros but no sign, and a point in `slowest` needs a digit on each side.
- For a trace with several roots to count as skipped, one and the same root has to pass every filter. Of conflicting spans, only the one that's used can be that root.
- Reports of all three kinds run one at a time. Each covers the traces that were there when it began, each as it is when the report reaches it, and leaves out any that were dropped meanwhile.
- With `slowest`, a report ranks the requests, and then reads the chosen ones again. One that's no longer complete by then is skipped, one that's gone or no longer passes the filters is left out, and no other takes its place.
- Each percentage is rounded to a tenth, so they may not add up to 100. The times are exact, and equal ones are listed by service and then operation.

### Memory
- Spans get at most 30% of the memory, so that `SHARES` has room even if every span has its own operation.
- While a report or a read of the largest trace wouldn't fit, the spans' budget falls by a tenth of its full size each second, and a report waits for that. It's back within about five seconds of there being room. So traces can be dropped for a few seconds after the last span or connection has come.
- The last 100,000 dropped ids are remembered, or about 100 for each MB of a memory limit under 1 GB. A span for a forgotten id starts a new trace, so a late root then counts as a `complete` request.
- If memory runs short before any limit is reached, each new span gets `ERR busy` and pushes out one trace, and as few as a hundredth of the dropped ids are remembered. A repeat or a late span never pushes out anything.
- A report waits up to 30 seconds for its turn, and any read waits up to 30 seconds for memory that other readers are holding. Then it gets `ERR busy`, and if it was waiting for memory its connection is closed. A client that has closed its sending side doesn't get to wait for memory.

### Connections
- Clients are trusted, and there are no quotas. One sender can push out everyone's traces or take every connection, even without speaking, and one reader can fill the queue for reports, which may run after it has left.
- A connection whose first line looks like an HTTP request is closed with no reply. That includes `SHARES web HTTP/2` and the same for the other reports, which work with an extra space or on a later line.
- A line may end in CR LF. One that's cut off by the end of its connection is ignored.
- A connection that's silent for ten minutes is closed. So is one that reads none of a blocked reply for 20 seconds.
