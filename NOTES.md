# Notes

## Open questions
- Should some connections be held back for readers? The server can't tell a reader from a sender until it speaks, so at the limit on connections a new reader gets `ERR busy` too. Rule 14 covers a reader that's connected.
- When a long run has wasted so much memory that a report wouldn't fit, should the long traces go first? They're what holds that memory, but for now the quietest go first, as they always do, so nearly every short trace can go before them.
- Should such a server refuse connections below its limit? For now the limit is fixed, so that 4,200 senders always fit at 256 MB, and it's traces that make way for them.

## Rules that must always hold
1. The pieces of my request's critical path add up to exactly the root span's duration, with no gap and no overlap, whatever order the spans came in.
2. Background work that starts after its parent ends is never blamed, and nor is anything that it calls.
3. The order in which my spans arrive doesn't change the finished tree, and nor does sending one twice.
4. A span is blamed only for time when it was running, and never for time in which a call of its own finished. Here and in rule 7, a job isn't one of its parent's calls.
5. A span that arrives before its parent is kept, and takes its place when the parent comes.
6. The operations' shares add up to exactly the chosen requests' total time.
7. A call isn't lost from my path just because the next one overlaps it slightly: by at most 2,000 microseconds, and at most a quarter of its length once it's trimmed to fit its parent. The exception is a tie: even a long call can lose to a sibling that overran less, or that really ended then.
8. A read that can't get memory tells me `ERR busy`, and never that my trace is unknown.
9. No request is left out of my slowest ones for a faster one, whatever order the spans came in.
10. While nothing changes, the reports agree. With the same options, `SHARES`, `REQUESTS` and `BLAMED` choose the same requests, `BLAMED`'s count and total are that operation's in `SHARES`, and each time that it lists is what `PATH` gives that operation.
11. Even if traces change during a report, a request counts once at most, as it was at one moment when it was complete and passed the filters.
12. A job is never blamed for its parent's time, and nor is anything that it calls.
13. My other calls get just the time that they'd have had if the job had never run.
14. When no other reader is at work, I get my report once I'm connected, however long the server has run and however many senders sit idle. Asking for one drops no trace.
15. Once my connection has had an `OK`, a bad line never costs me the spans behind it.
16. A web page can't send spans.

## Other rules
- Of different spans with one id, the one that ends last is used. A tie goes to the greater start, then parent, service and operation. Every version counts toward the limits.
- A version that came by both `SPAN` and `JOB`, in either order, is a job, so a later `SPAN` can't undo that. The second of the two lines is a new span and not a repeat: it puts off its trace's turn to be dropped, and can take the trace over a limit.
- Of children that end together, one that really ended then is blamed before one that was trimmed (or else the one that overran least), then the longer once trimmed, then the higher id. A cut for a slight overlap counts as trimming, and a sibling that loses such a tie can still be cut at the winner's start, if that overlap is slight too.
- A child that starts before its parent ends, and outlives it, can be blamed up to the parent's end, so that a call that timed out shows. So can work that nobody awaited, unless it's sent by `JOB`: under a root of 0-100, a `SPAN` of 5-500 gets 95 and a query of 10-90 gets nothing.
- Answers come from what has arrived. A missing parent shows, but a missing leaf can't, and its time goes to its parent until it comes.
- A child that takes no time is never on a path, and a root that takes none has an empty path.
- A trace with several roots has no path. A partial one with one root has the path of the spans that descend from it.
- `TREE` lists the roots, then the missing parents, then any cycles. Siblings are in order of start, then id.
- Names and trace ids are compared byte for byte, but a run of whitespace in an operation is one space. Span ids are numbers, so `0A` is `a`.
- For a trace with several roots to count as skipped, one and the same root has to pass every filter. Of conflicting spans, only the one that's used can be that root.
- `from` may equal `to`, which chooses nothing. An option's number may have leading zeros but no sign, and a point in `slowest` needs a digit on each side.
- A report covers the traces that were there when it began, each as it is when the report reaches it, and leaves out any that were dropped meanwhile. Reports of all three kinds run one at a time, and one that waits 30 seconds for its turn gets `ERR busy`.
- With `slowest`, a report ranks the requests, and then reads the chosen ones again. One that's no longer complete by then is skipped, one that's gone or no longer passes the filters is left out, and no other takes its place.
- Each percentage is rounded to a tenth, so they may not add up to 100. The times are exact, and equal ones are listed by service and then operation.
- The last 100,000 dropped ids are remembered, or about 100 for each MB of a memory limit under 1 GB. No span is refused for its age, so one for a forgotten id starts a new trace, and a late root then counts as a `complete` request.
- Spans get at most 30% of the memory, so that `SHARES` has room even if every span has its own operation.
- While a report or a read of the largest trace wouldn't fit, that share falls by a tenth of its full size each second, and a report waits for that. It's back within about five seconds of there being room. So traces can be dropped for a few seconds after the last span or connection has come.
- Clients are trusted, and there are no quotas. One sender can push out everyone's traces or take every connection, even without speaking, and one reader can fill the queue for reports, which may run after it has left.
- If memory runs short before any limit is reached, each new span gets `ERR busy` and pushes out one trace, and as few as a hundredth of the dropped ids are remembered. A repeat or a late span never pushes out anything.
- A repeat doesn't put off its trace's turn to be dropped.
- A connection whose first line looks like an HTTP request is closed with no reply, so that a web page can't send spans. That includes `SHARES web HTTP/2` and the same for the other reports, which work with an extra space.
- A line may end in CR LF. One that's cut off by the end of its connection is ignored.
- A connection that's silent for ten minutes is closed. So is one that reads none of a blocked reply for 20 seconds.
- A read waits up to 30 seconds for memory that other readers are holding. Then it gets `ERR busy`, and its connection is closed. A client that has closed its sending side doesn't get to wait.
