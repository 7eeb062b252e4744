# Notes

## Open questions
None.

## Rules that must always hold
1. My run never starts later than I was promised, whatever anyone else asks for, or before the
   `not_before` that was last accepted for it.
2. At no minute are more machines, general licenses or licenses of any one tool booked than the farm
   has, counting maintenance. No pool stands in for another, and my run never waits for a tool that
   it didn't ask for.
3. Freed capacity, in every pool, goes first to the run that was accepted first, among those that
   can use it. No run is left waiting when there's room for it sooner. However long a reshuffle
   takes, nobody else gets any capacity until it's done.
4. My run is pushed back only by rescheduling that run. A new run, an extension or maintenance takes
   only capacity that nobody has booked, and moves nobody.
5. Once my run has started, or any reply has shown it as `running`, it isn't moved, it never waits
   again, and that minute is its own. It loses minutes only if I or an administrator finish or
   cancel it, and then it says so and all its future ones are freed. Once it has ended, or has been
   shown as ended, it stays ended.
6. What the service has confirmed survives a crash.
7. A finish or a cancellation is never refused for how many runs it would move, or for how many
   reschedulings others have asked for.
8. I'm told `past_promise` only when my run really would start after its promise.
9. Only runs and maintenance that haven't ended fill the calendar's limits.

## Other rules
- Canceling is the one way to lose a promise. It's never a side effect, and the run says who
  canceled it.
- The quotas are the only limit on an engineer's share, so one may book the whole farm.
- Machines are all alike. A run or some maintenance holds all that it names, together, for its whole
  time, and needs at least one machine or one license, which may be a tool's.
- A tool with a count of 0 is never unknown, and in a supply it's removed. It still counts toward
  the 32 names of that request, and its name has to be valid.
- A tool can be removed once nothing holds it in this minute or a later one. Runs that have ended
  still show it.
- `"tools": null` gets 400, like anything else that isn't an object of counts.
- For a run or maintenance, `unknown_tool` is a 409 that names the first such tool in ASCII order.
  For the plan it's a 404, even if the name is empty or malformed.
- In a reshuffle, what a run frees by moving is offered from the first run again. The reshuffle goes
  on after a restart.
- A request that gives capacity back waits up to 5 s for its reshuffle before it replies. After
  that, a rescheduling shows the run as it is so far.
- A rescheduled run first takes its first opening with all others where they are. If that's past its
  promise, the reshuffle has 500 ms to bring it back. If it's still late and there are moves left,
  the request gets `too_busy`, and changes nothing.
- Reschedulings are made one at a time, with accounts taking turns, so a finish or a cancellation
  waits behind only one. One that has waited 20 s for the others gets `too_busy` too.
- `not_before` is rounded up to a whole minute, and one in the past has no effect. Maintenance is
  rounded outward, and can't start before the next minute.
- A run that finishes, or is canceled as it runs, holds its capacity to the end of that minute, and
  stays in the plan until then. One that's canceled before it starts has its `end` at its `start`.
- A new farm has a supply of zero. A change of supply applies at once, and has no end date.
- The calendar never goes back, even after the machine's clock has been far ahead. If the clock is
  set back, the calendar stands still until it catches up.
