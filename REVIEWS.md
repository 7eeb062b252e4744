# Reviews

## 2027-01-07, at 32246e4

### Bug: a run that was shown as `running` goes back to `waiting`, and another gets its machines

**Input.** Use the built server and the real clock, with 10 machines. M is the next whole minute.

1. Ann books B (10 machines, 30 minutes, `not_before` M+200), and reschedules it to M.
2. Bo books C (10 machines, 30 minutes, `not_before` M), which waits behind B.
3. 1 ms before M begins, Ann reschedules B to M+120.
4. Just as M begins, other connections that are already open send `GET /runs/B`, as a launcher does.

**Right answer.** Either the poll says `running` and Ann gets 409 `already_started`, or she gets 200
and no poll says `running`. README.md tells a launcher to start a run when it's `running`, and rule
5 says that a run that has started isn't moved.

**What it did.** The polls said `running`. Ann got 200, about 4 ms into M. B was then `waiting` for
M+120, and C was `running`. A launcher would have started both, which is 20 machines of 10 (rule 2),
and B two hours before its accepted `not_before` (rule 10). Nobody is warned.

It happened in 2 of 3 tries. With 990 other runs in the calendar, and step 3 sent 5 ms before M, it
happened in 3 of 3. The window is only milliseconds, but it's the moment when launchers poll.

Two other requests did the like, when sent 1.5 ms before M:

- Extending a run that ends at M. A poll said `expired`, the extension got 200, and the run was
  `running` again (2 of 2). NOTES.md says that an expired run can't be extended, and the farm may
  have stopped the job by then.
- Canceling B. A poll said `running`, and then B had its `end` at its `start` and C was `running` in
  M (1 of 2). NOTES.md says that a run that's canceled as it runs keeps the rest of that minute.

### For the owner to decide

README.md or NOTES.md names each of these, so they aren't counted as bugs. Each could hurt a user.

1. **Should a busy calendar get `past_promise` when the promise could be kept?** It doesn't take a
   long reshuffle. From T on, book A (50 minutes), B (30), C (15) and D (15), each with all 10
   machines. Cancel A, and reschedule B to T+34, which is 16 minutes inside its promise. That needs
   three moves, and normally gets 200 with B at T+34. But first book 990 runs from T that use no
   machines, each with 5 to 240 minutes and 1 to 8 licenses of 8 random tools (of 32 tools with 8
   each). Then it got 409 in 10 of 10 tries. With 750 such runs it did in 3 of 10, and with 500
   never. So the answer depends on other people's tools and on the machine's speed, and the
   refusal looks just like a real one.
2. **Should a late build be able to go past its promise?** A run that was never pulled forward or
   rescheduled can't be put back by even a minute. This is the first question in NOTES.md.
3. **Should anyone who can reach the service be able to take the whole farm?** One new account
   booked 250 runs of 30 days, and the next engineer's five-minute run was promised July 2047. With
   three more accounts, everyone got `calendar_full`, even the administrator. An administrator can
   only cancel the runs one at a time, and can't shut the accounts out.
4. **Should one cancellation be able to hold up everyone's extensions?** Ordinary accounts can build
   the calendar of test/burst.stet. Its reshuffle took 37 s, with a restart. Meanwhile a bystander's
   extension and new run both got 503, so a run in its last minute could have expired.
5. **Should there be a way back from a wrong clock?** In a scene, the clock was two days ahead for
   two minutes, and was then put right. That night's waiting run was `expired` for good. After a
   restart and two hours, the calendar still stood two days ahead, and a new run on the idle farm
   hadn't started.

### What else was tried, with no bug found

- A separate minute-by-minute model, against the built server: 9,600 random bookings,
  cancellations, reschedulings, maintenance requests and supplies, with tools and kills, and with
  `TURN_MS` at 0 and 250. Every start agreed, as did the outcome of about 3,600 reschedulings.
- Extending, finishing and rescheduling in a run's first and last minutes, in a scene.
- Odd times, names, counts and tool names. A `not_before` one nanosecond past a minute isn't rounded
  up, and `?tool=%ff` gets 400 as a bad URL, not 404. Neither seems to matter.
- A stranger, another engineer, repeats (20 at once, and across a kill), and 90 callers at once.
- A second server on the same data, and a journal cut in half. Both refuse to start.
- Full calendars. The slowest cancellation took 0.29 s on random nights, and 0.33 s on one that was
  built to make searching slow.

## 2027-01-07, a second look, at 573ff6b

The code hasn't changed since the review above, so its bug is still open. I saw it again with 900
runs that each name 32 tools, and step 3 sent 30 ms before M. This review found one more, a small
one.

### Bug: runs that have ended still count toward the limits, until the next minute

**Input.** Use the built server and the real clock, with 2,000 machines.

1. Ann books 250 runs (1 machine, 60 minutes), and waits until they're `running`.
2. Early in a minute, she finishes them all. Each reply says `finished`.
3. In that same minute, she books one more.
4. Still in that minute, three others book 250 runs each, and then Bo, who has none, books one.

**Right answer.** Both get 201. README.md says that the calendar holds "1,000 runs that haven't
ended, of which 250 may be one engineer's". Ann has none that hasn't ended, and the calendar has
750. The service agrees that hers have ended, since canceling one gets 409 `already_ended`. NOTES.md
says that a finished run keeps its capacity and its place in the plan for that minute, but not that
it counts toward a limit.

**What it did.** Ann got 409 `too_many_runs`, and Bo got 409 `calendar_full`. In the next minute
both got 201. So a pipeline at its limit that books a run as each one finishes is refused, with
nothing to say that a retry will work. Maintenance did the like: with 250 spells under way, one was
ended, and a new one got `calendar_full`.

### For the owner to decide

An owner could fairly want each of these, so they aren't counted as bugs. Each could hurt a user.

1. **Should a run that falls in an outage be made up?** In a scene, A (30 minutes) was promised
   10:00, B (60 minutes) 10:30, and a third run followed. The server was down from 09:00 to 11:20.
   A was then `expired`, though no launcher could have seen it `running`, and it looks just like a
   run that overran. B was `running` with 10 of its 60 minutes left, and could be neither extended
   nor rescheduled. A launcher that follows README.md would start B, 10 minutes before its machines
   go to the third run.
2. **Should one engineer's launchers sign each other out?** An engineer may have 250 runs, but only
   20 sessions. When 25 launchers each logged in as Ann and booked a run, the first five got 401 on
   their next poll. A token also stops working after 30 days, though a run may wait a year. These
   are the library's defaults, and neither README.md nor NOTES.md gives them.
3. **Should canceled runs be able to fill the memory?** With `STET_MEMORY=256M`, one account booked
   and canceled about 43,000 runs with long names and 32 tools, which is within its quota. From 45 s
   on its bookings got 507, and when it kept trying, so did another engineer's. Finishing, extending
   and canceling still worked, and a restart made room for a booking. No route removes such runs
   before their 30 days are up.
4. **Should `/healthz` fail when nothing can be saved?** When the data folder was removed or
   replaced under the server, writes got 503, while `/healthz` said `ok` and the plan was served.
   When the folder was swapped for a copy, three bookings first got 201, and the copy didn't have
   them.

### What else was tried, with no bug found

- A second model, on the real clock for seven minutes, so that runs started, were extended, finished
  and expired. It made about 24,000 requests, with kills and with `TURN_MS` at 0 and 250, and kept
  clear of each minute's edge. Every status, `waiting_for`, step of `booked`, `available_minutes`
  and `earliest_start` agreed. Only 28 finishes and 163 extensions were among those granted.
- Data from three earlier commits (5f15589, 802262a and 9b63c3c). Each opened with the same plan,
  kept its idempotency keys, and took tools and reschedulings. Going back, the two from before tools
  refuse to start and harm nothing, and the third shows the same plan.
- Three calendars that were built to make one cancellation search twice past every tool. The slowest
  took 0.8 s, or 1.5 s under 40 pollers, and none was refused, even with `TURN_MS=500`.
- 990 polls at once, 500 plans at once, and 400 cancellations among 540 polls. Every cancellation
  got 200. With 4 tools a run, one plan got 503. With 32, a quarter of the 990 polls did, and the
  cancellations took 18 s, during which a new run got `still_offering`.
- Forgetting, in a scene of 60 days with restarts and a clock that's set back. Each entry went after
  its 30 days, and a run that was still waiting stayed.
- A journal that can't grow and then can, which lost nothing, and a data folder that was moved
  behind a link while in use.
- Time zones, leap seconds, repeated and misspelled fields, tools named `null` or `007`, wrong
  methods, a `role` in a sign-up, and the README's first example. `Root` is refused as taken, though
  `root` with Cyrillic letters is accepted.
