# Notes

## Open questions
- **Is there one pool of licenses, or one for each tool?** One pool. Machines are all alike too.
- **What if maintenance, or a smaller supply, needs capacity that's been promised?** An
  administrator is another user, so the promise wins and the request is refused.
- **May an administrator cancel someone's run?** Yes, or a broken machine could never be taken out
  of a full night. It's the one way to lose a promise. It's never a side effect, and the run says
  who canceled it.
- **What happens to a job that passes its end without an extension?** Its capacity may belong to
  someone else by then, so it has expired and can't be extended. Stopping it is up to the farm.
- **Who is an engineer?** Anyone who can reach the service and signs up.

## Rules that must always hold
1. My run never starts later than I was promised, whatever anyone else asks for.
2. At no minute are more machines or licenses booked than the farm has, counting maintenance.
3. Freed capacity goes first to the run that was accepted first, among those that can use it. No
   run is left waiting when there's room for it sooner.
4. An extension takes only capacity that nobody has booked, and moves nobody.
5. Once my run has started it isn't moved, and only I or an administrator can cut it short.
6. What the service has confirmed survives a crash.
