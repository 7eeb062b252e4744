# Notes

## Open questions
- **Is there one pool of licenses, or one for each tool?** One pool. Machines are all alike too.
- **What if maintenance, or a smaller supply, needs capacity that's been promised?** An
  administrator is another user, so the promise wins and the request is refused.
- **May an administrator cancel someone's run?** Yes, or a broken machine could never be taken out
  of a full night. It's the one way to lose a promise. It's never a side effect, and the run says
  who canceled it.
- **What happens to a job that passes its end without an extension?** Its capacity may belong to
  someone else by then, so it has expired and can't be extended. Stopping it is up to the farm.
  That's so even on an idle farm, so a job has to ask before its end. The alternative is a few
  minutes' grace, in which it can be extended if nobody has booked that capacity.
- **May a request be turned away while freed capacity is still being offered?** Yes, with a 503, if
  it would take capacity. Serving it would jump the queue, and refusing the finish or cancellation
  would leave capacity held. It takes a contrived calendar, or hundreds of cancellations at once.
  Nothing limits how long the moves take: about 40 s for a calendar like test/burst.stet's, which
  three accounts can build. A run that needs an extension in that time expires. An administrator can
  cancel the runs meanwhile. The alternative is to offer capacity in one pass down the queue, which
  would sometimes leave an earlier run waiting for room that a later one gets.
- **Who is an engineer?** Anyone who can reach the service and signs up. So the quotas stop
  accidents, and not someone who makes several accounts. An administrator can't shut an account out.
  The alternative is that administrators add the accounts.
- **How much of the farm may one engineer book?** All of it, for 20 years: 250 runs of 30 days. Others
  are then promised starts after that, and maintenance is refused until an administrator cancels
  them. The alternative is a limit on how far ahead a run may end, or on one engineer's share.
- **What if the machine's clock is far ahead, and is then corrected?** The runs that it passed have
  expired, and the calendar stands still until that time really comes. Only restoring a backup undoes
  that. The alternative is a way for an administrator to set the calendar back.

## Rules that must always hold
1. My run never starts later than I was promised, whatever anyone else asks for.
2. At no minute are more machines or licenses booked than the farm has, counting maintenance.
3. Freed capacity goes first to the run that was accepted first, among those that can use it. No
   run is left waiting when there's room for it sooner. If the moves take several turns, nobody
   else gets any capacity until they're done.
4. An extension takes only capacity that nobody has booked, and moves nobody.
5. Once my run has started it isn't moved, and only I or an administrator can cut it short.
6. What the service has confirmed survives a crash.
7. A finish or a cancellation is never refused for how many runs it would move.
8. My run loses minutes only if it says that it was finished or canceled. Then all its future ones
   are freed, and it stays ended.

## Other rules
- A run that was pulled forward is never pushed back, not even within its promise.
- A run that can't use freed capacity doesn't hold it: it goes on to the next run in order. What a
  run frees by moving is offered from the first run again.
- `not_before` is rounded up to a whole minute, and one in the past has no effect. Maintenance is
  rounded outward, and can't start before the next minute.
- A run or some maintenance needs at least one machine or one license.
- A run that finishes, or is canceled as it runs, holds its capacity to the end of that minute, and
  stays in the plan until then. One that's canceled before it starts has its `end` at its `start`.
- An administrator may also finish or extend anyone's run.
- A new farm has a supply of zero. A change of supply applies at once, and has no end date.
- The calendar saves each minute as it begins, and never goes back past the last that it saved. If
  the machine's clock is set back, the calendar stands still until the clock catches up.
- There's no route that deletes an account or changes a password.
