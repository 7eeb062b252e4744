# Notes

## Open questions
None.

## Rules that must always hold
1. My run never starts later than I was promised, whatever anyone else asks for.
2. At no minute are more machines, general licenses or licenses of any one tool booked than the farm
   has, counting maintenance. No pool stands in for another.
3. Freed capacity, in every pool, goes first to the run that was accepted first, among those that
   can use it. No run is left waiting when there's room for it sooner. If the moves take several
   turns, nobody else gets any capacity until they're done.
4. An extension takes only capacity that nobody has booked, and moves nobody.
5. Once my run has started it isn't moved, and only I or an administrator can cut it short.
6. What the service has confirmed survives a crash.
7. A finish or a cancellation is never refused for how many runs it would move, or for how many
   reschedulings others have asked for.
8. My run loses minutes only if it says that it was finished or canceled. Then all its future ones
   are freed, and it stays ended.
9. My run never waits for a tool that it didn't ask for.
10. My run never starts before the `not_before` that was last accepted for it.
11. Rescheduling one run never delays another.
12. Once any reply has shown my run as `running`, it never waits again, and that minute is its own.
    Once it has been shown as ended, it stays ended.
13. I'm told `past_promise` only when my run really would start after its promise.
14. Only runs and maintenance that haven't ended fill the calendar's limits.

## Other rules
- Maintenance never takes promised capacity, and nor does a smaller supply. The request is refused.
- An administrator may cancel, finish, extend or reschedule any run. Canceling is the one way to
  lose a promise. It's never a side effect, and the run says who canceled it.
- An expired run gets no grace. It can't be extended, even on an idle farm, and stopping the job is
  up to the farm.
- Sign-up is open to anyone who can reach the service, and an administrator can't shut an account
  out. The quotas are the only limit on an engineer's share, so one may book the whole farm.
- A reshuffle keeps its order, however long it takes. Meanwhile a request that would take capacity
  can get 503, so a run that needs an extension in that time can expire.
- Nobody can set the calendar back, even after the machine's clock has been far ahead.
- Machines are all alike. A run or some maintenance holds all that it names, together, for its whole
  time.
- A tool with a count of 0 is treated as left out, so it's never unknown, and in a supply it's
  removed. It still counts toward the 32 names of that request, and its name has to be valid.
- A tool can be removed once nothing holds it in this minute or a later one. Runs that have ended
  still show it.
- `"tools": null` gets 400, like anything else that isn't an object of counts.
- The plan for an empty or malformed tool name gets 404 `unknown_tool`.
- A run that was pulled forward is pushed back only by rescheduling that run.
- A rescheduled run takes its first opening with all others where they are, and what it leaves is
  then offered to the waiting runs, itself included. It's the start that it has after those moves
  that has to be within its promise.
- Nobody may reschedule a run past its promise, not even an administrator. A rescheduling that takes
  too long to work out gets 503 `too_busy`, and changes nothing.
- A run that can't use freed capacity doesn't hold it: it goes on to the next run in order. What a
  run frees by moving is offered from the first run again.
- `not_before` is rounded up to a whole minute, and one in the past has no effect. Maintenance is
  rounded outward, and can't start before the next minute.
- A run or some maintenance needs at least one machine or one license, which may be a tool's.
- A run that finishes, or is canceled as it runs, holds its capacity to the end of that minute, and
  stays in the plan until then. One that's canceled before it starts has its `end` at its `start`.
- A new farm has a supply of zero. A change of supply applies at once, and has no end date.
- The calendar saves each minute as it begins, and never goes back past the last that it saved. If
  the machine's clock is set back, the calendar stands still until the clock catches up.
- No reply shows a minute, or is refused because of one, until that minute has been saved. So while
  nothing can be saved, the calendar is shown standing still, and no run starts or expires.
- Minutes that pass during an outage aren't made up.
- There's no route that deletes an account or changes a password.
