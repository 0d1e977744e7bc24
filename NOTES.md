# Notes

## Open questions
- **Was a parent waiting for a child that outlived it?** SPEC.md only lets off work that *starts* after its parent ends. A child that starts earlier and ends later may be a call that timed out, a skewed clock or a job that nobody awaited, and the spans don't say which. It's blamed up to its parent's end. So a job that's launched early and never awaited can take the blame from the calls beside it.
- **Should clock skew be corrected?** Times are taken as sent. If a call seems to end after the next one on the path began, by however little, the two count as parallel, and the earlier one's time goes to the parent.
- **When is a request finished?** Nothing marks its last span, so every answer is worked out from what has arrived. A missing parent shows, but a missing leaf can't, and its time goes to its parent until it comes.

## Rules that must always hold
1. The pieces of my request's critical path add up to exactly the root span's duration, with no gap and no overlap.
2. Background work that starts after its parent ends is never blamed, and nor is anything that it calls.
3. The order in which my spans arrive doesn't change the finished tree, and nor does sending one twice.
4. A span is blamed only for time when it was running, and never for time in which a call of its own finished.
5. A span that arrives before its parent is kept, and takes its place when the parent comes.
6. The operations' shares add up to the total time of the requests that were counted.
