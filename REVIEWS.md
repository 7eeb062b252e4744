# Reviews

## 2027-01-07, at 32246e4

### Bug: a run that was shown as `running` goes back to `waiting`, and another gets its machines

**Input.** Use the built server and the real clock, with 10 machines. M is the next whole minute.

1. Ann books B (10 machines, 30 minutes, `not_before` M+200), and reschedules it to M.
2. Bo books C (10 machines, 30 minutes, `not_before` M), which waits behind B.
3. 1 ms before M begins, Ann reschedules B to M+120.
4. Just as M begins, other connections that are already open send `GET /runs/B`, as a launcher does.

**Right answer.** Either the poll says `running` and Ann gets 409 `already_started`, or she gets 200
and no poll says `running`. README.md tells a launcher to start a run when it's `running`, and rule
5 says that a run that has started isn't moved.

**What it did.** The polls said `running`. Ann got 200, about 4 ms into M. B was then `waiting` for
M+120, and C was `running`. A launcher would have started both, which is 20 machines of 10 (rule 2),
and B two hours before its accepted `not_before` (rule 10). Nobody is warned.

It happened in 2 of 3 tries. With 990 other runs in the calendar, and step 3 sent 5 ms before M, it
happened in 3 of 3. The window is only milliseconds, but it's the moment when launchers poll.

Two other requests did the like, when sent 1.5 ms before M:

- Extending a run that ends at M. A poll said `expired`, the extension got 200, and the run was
  `running` again (2 of 2). NOTES.md says that an expired run can't be extended, and the farm may
  have stopped the job by then.
- Canceling B. A poll said `running`, and then B had its `end` at its `start` and C was `running` in
  M (1 of 2). NOTES.md says that a run that's canceled as it runs keeps the rest of that minute.

### For the owner to decide

README.md or NOTES.md names each of these, so they aren't counted as bugs. Each could hurt a user.

1. **Should a busy calendar get `past_promise` when the promise could be kept?** It doesn't take a
   long reshuffle. From T on, book A (50 minutes), B (30), C (15) and D (15), each with all 10
   machines. Cancel A, and reschedule B to T+34, which is 16 minutes inside its promise. That needs
   three moves, and normally gets 200 with B at T+34. But first book 990 runs from T that use no
   machines, each with 5 to 240 minutes and 1 to 8 licenses of 8 random tools (of 32 tools with 8
   each). Then it got 409 in 10 of 10 tries. With 750 such runs it did in 3 of 10, and with 500
   never. So the answer depends on other people's tools and on the machine's speed, and the
   refusal looks just like a real one.
2. **Should a late build be able to go past its promise?** A run that was never pulled forward or
   rescheduled can't be put back by even a minute. This is the first question in NOTES.md.
3. **Should anyone who can reach the service be able to take the whole farm?** One new account
   booked 250 runs of 30 days, and the next engineer's five-minute run was promised July 2047. With
   three more accounts, everyone got `calendar_full`, even the administrator. An administrator can
   only cancel the runs one at a time, and can't shut the accounts out.
4. **Should one cancellation be able to hold up everyone's extensions?** Ordinary accounts can build
   the calendar of test/burst.stet. Its reshuffle took 37 s, with a restart. Meanwhile a bystander's
   extension and new run both got 503, so a run in its last minute could have expired.
5. **Should there be a way back from a wrong clock?** In a scene, the clock was two days ahead for
   two minutes, and was then put right. That night's waiting run was `expired` for good. After a
   restart and two hours, the calendar still stood two days ahead, and a new run on the idle farm
   hadn't started.

### What else was tried, with no bug found

- A separate minute-by-minute model, against the built server: 9,600 random bookings,
  cancellations, reschedulings, maintenance requests and supplies, with tools and kills, and with
  `TURN_MS` at 0 and 250. Every start agreed, as did the outcome of about 3,600 reschedulings.
- Extending, finishing and rescheduling in a run's first and last minutes, in a scene.
- Odd times, names, counts and tool names. A `not_before` one nanosecond past a minute isn't rounded
  up, and `?tool=%ff` gets 400 as a bad URL, not 404. Neither seems to matter.
- A stranger, another engineer, repeats (20 at once, and across a kill), and 90 callers at once.
- A second server on the same data, and a journal cut in half. Both refuse to start.
- Full calendars. The slowest cancellation took 0.29 s on random nights, and 0.33 s on one that was
  built to make searching slow.
