# Test Farm Backfill Calendar

An HTTP service that promises starting times for large overnight test runs, and slips smaller runs
into the holes ahead of them.

An engineer asks for machines and licenses for a number of minutes, and is promised the first start
at which they're free. When capacity is given back, the waiting runs move up in the order that they
were accepted. Every change takes effect from the next whole minute.

Each tool's licenses are counted separately, in `tools`. `licenses` is a general pool of its own,
and not their total. No pool stands in for another.

The service only keeps the calendar. Whatever launches a run should poll it, start it when its
status is `running`, and report when it finishes. A `start` can move up to as soon as the next
minute, so poll several times a minute. Check a run's `end` before starting it. Minutes that pass
during an outage aren't made up, so it may have little of its time left, or none. An expired run gets
no grace. It can't be extended, even on an idle farm, and stopping the job is up to the launcher.

A minute is shown only once it has been saved, which is normally within milliseconds of its start. A
poll waits up to a second for that, and then shows the last minute that was saved. So a run that was
shown as `running` never waits again, and while nothing can be saved, no run starts or expires.

## Running it

    stet build
    ADMIN_NAME=root ADMIN_PASSWORD='a long password' tmp/main

That adds an administrator, listens on 127.0.0.1:8080 and keeps its data in data/. `HOST`, `PORT`
and `DATA` change those. In another shell:

    token() { curl -s 127.0.0.1:8080/$1 -d name=$2 -d 'password=a long password' | sed 's/.*"token":"\([^"]*\)".*/\1/'; }
    root="Authorization: Bearer $(token login root)"
    ann="Authorization: Bearer $(token join ann)"

    curl -X PUT 127.0.0.1:8080/supply -H "$root" --json '{"machines":100,"licenses":20,"tools":{"sim":24}}'
    curl 127.0.0.1:8080/runs -H "$ann" --json '{"name":"lint","machines":60,"licenses":5,"minutes":60}'
    curl 127.0.0.1:8080/runs -H "$ann" --json '{"name":"full chip","machines":100,"licenses":20,"minutes":480}'
    curl 127.0.0.1:8080/runs -H "$ann" --json '{"name":"smoke","machines":40,"licenses":0,"tools":{"sim":4},"minutes":30}'
    curl 127.0.0.1:8080/plan -H "$ann"

"full chip" waits an hour for "lint", and "smoke" slips in ahead of it.

## Routes

Bodies are JSON, times are RFC 3339, and `?` marks a field that can be left out. A write that
repeats an `idempotency-key` header is done only once.

| Route | Who | Body | What it does |
|-|-|-|-|
| `POST /join`, `POST /login` | anyone | `name`, `password` | Returns a bearer `token` |
| `POST /logout` | member | | Ends the session |
| `GET /plan` | member | | The runs and maintenance from now on, and how much is `booked` when |
| `GET /plan?tool=sim` | member | | The same, but lists only the runs and maintenance that hold that tool |
| `POST /runs` | member | `name`, `machines`, `licenses`, `tools`?, `minutes`, `not_before`? | Promises a start |
| `GET /runs/:id` | member | | One run |
| `POST /runs/:id/finish` | owner, admin | | Gives back the rest of a running run's time |
| `POST /runs/:id/extend` | owner, admin | `minutes` | Adds them all to a running run, or refuses with the `available_minutes` |
| `POST /runs/:id/reschedule` | owner, admin | `not_before` | Moves a waiting run to its first opening from then on, within its promise |
| `POST /runs/:id/cancel` | owner, admin | | Ends a waiting or running run |
| `POST /maintenance` | admin | `reason`, `machines`, `licenses`, `tools`?, `start`?, `end` | Blocks them out, or refuses with the `earliest_start` that would fit |
| `DELETE /maintenance/:id` | admin | | Calls it off, or ends it early |
| `GET /supply` | member | | The farm's size |
| `PUT /supply` | admin | `machines`, `licenses`, `tools`? | Sets it, unless more is booked. `tools` replaces the whole list, which is kept if it's left out |
| `GET /healthz` | anyone | | 200 if the service can save, and otherwise 503 |

`tools` is an object such as `{"sim":24,"formal":16}`, where a count of 0 is the same as leaving
that tool out. The supply, each run, each spell of maintenance, each step of `booked` and `short_by`
show it, with only the counts above zero and the names in ASCII order.

A run has its `promised_start`, which never changes, and its planned `start` and `end`. Its `status`
is `waiting`, `running`, `finished`, `canceled` or `expired`. While it waits, `waiting_for.reason`
is one of these:

- `machines`, `licenses` or `machines_and_licenses`. `short_by` is what it lacks in the minute
  before its start. `behind` lists the first five of the `behind_count` runs and maintenance that
  give some of that back as it starts. A shortage of a tool counts as one of licenses, and
  `short_by.tools` says which.
- `not_before`, when it's waiting for the time that it asked for.
- `next_minute`, when it's about to start.
- `moving_up`, when there's room for it sooner and it's about to be offered that (see Limits).

Rescheduling replaces a run's `not_before` with an earlier or a later one. The run keeps its id, its
place in the queue and its promise, and what it leaves is offered to the waiting runs, itself
included. The reply shows it after those moves. If it would then start after its `promised_start`,
the request gets 409 `past_promise` and nothing changes. To start later than that, cancel it and
book again. If that takes too long to work out, it gets 503 `too_busy` and nothing changes (see
Limits). A running run gets 409 `already_started`.

For `/healthz`, the service saves a small change as it starts, and every 15 s. The check fails once
none has been saved for 75 s, and passes again with the next one that is.

A refusal has an `error` code and a `message`. `capacity_promised` means that someone has booked
what was asked for, and `exceeds_supply` that the farm is too small for it. `unknown_tool` means
that the farm doesn't have a tool. For a run or maintenance it's a 409, whose `tool` is the first
such name in ASCII order, and for the plan it's a 404.

## Limits

The calendar holds 1,000 runs that haven't ended, of which 250 may be one engineer's, and 250 spells
of maintenance that haven't ended. A run lasts up to 30 days. `not_before` and maintenance may be up
to 366 days ahead. A name has up to 200 characters, and a quantity is at most a million. An entry is
forgotten 30 days after it ends, and an engineer may have 100,000 on record. A `tools` has at most
32 names, each of 1 to 40 characters from `a-z`, `0-9`, `-` and `_`.

An account keeps 300 sessions at once. Beyond that, a login ends the one that was used least
recently. A token lasts 30 days from its login.

With 1,000 runs that each name a few of 32 tools, a booking took about 10 ms, the plan 20 ms, and
the slowest ordinary finish or cancellation 0.13 s. If every run names all 32, those were 0.14 s,
0.09 s and 0.5 s.

With 1,000 runs and no tools, a booking took 2 ms, and the slowest ordinary reshuffle that was tried
took 0.25 s. A contrived one takes far longer, so a request spends at most 5 ms on pulling runs
forward. What was given back is saved at once, and the rest of the moves follow in turns of
`TURN_MS` (250, and at most 500), even after a restart. Meanwhile the plan's `is_offering` is true.
Finishing and canceling still work, and wait up to 5 s for the last turn before they reply. A new
run, an extension, a rescheduling, maintenance or a new supply waits up to 5 s too, and gets 503
`still_offering` if turns are left.

A rescheduling then waits up to 5 s for its own turns, and after that shows the run as it is so far.
Nothing is saved with a run past its promise. So if its first opening is past that, the request has
500 ms for moves, in place of 5. If the run is still late then and there are moves left, it gets 503
`too_busy`. Three moves among 990 other runs took 6 ms, and 900 moves with 32 tools each took 10 ms.
With 1,000 runs a whole rescheduling took under 0.1 s, and about 0.4 s if every run names all 32
tools.

Reschedulings are made one at a time, with accounts taking turns, so a finish or a cancellation
waits behind only one. A rescheduling that has waited 20 s for the others gets `too_busy` too.

## What's proved

An entry is a run or a spell of maintenance.

**Of the stored data,** for every route and job, including any that's added later (src/state.stet):

- Booked machines, general licenses and licenses of each tool never exceed the supply of them, in
  this minute or any later one.
- A promised start, a size or an owner never changes, and no start is later than its promise. A
  start gets later only when that run is rescheduled to a time after it.
- Only future minutes are rebooked, and an entry that holds part of the farm is never removed.
- From one saved minute to the next, a run that has started keeps its start and the minutes that it
  has had, and never waits again. One that has ended stays ended.
- Only a waiting run is rescheduled, and that delays no other run.
- Entries are numbered in the order that they were accepted, and no two share a `number`.
- Freed capacity is offered in that order. At each move, the first run that can start sooner goes to
  the first minute that it can. The only other move is a rescheduled run's, to its first opening
  from its new time on.
- No run could start sooner without moving another or starting before its `not_before`, unless
  `is_offering` is true. Until it's false, no entry is added, lengthened or rescheduled, and no
  pool's supply shrinks.
- A new entry or an extension moves nobody.
- An entry gets shorter only in the change that marks it finished or canceled, even for an
  administrator. It then holds no future minute, and its length and that mark never change again.
- Only a run's owner or an administrator ends it, reschedules it or changes its length, and only an
  administrator changes the supply or the maintenance.

The proofs assume that data from an earlier release keeps these rules. They take the library's word
for how rows are stored, and for who the caller is. A service that refused every request would meet
them all, so they say nothing of which requests are accepted.

**Of the functions that the routes call,** for every call that returns:

- Loading gives the calendar every entry that holds part of the farm, in order of acceptance. Adding
  and saving store what the calendar decided, and change no other entry. Ending an entry marks it,
  and ends or shortens no other (src/schedule.stet).
- The status in a run's reply or in the plan is as of the stored minute, and not the clock's
  (src/views.stet).
- A rescheduled run keeps its size and its minutes, and doesn't start before its new time. Its
  promise is checked on every call. It gets `past_promise` only if it would start after its promise
  once all the moves are made (src/schedule.stet).
- Of the entries that were loaded, just those that haven't ended count toward the 1,000 and the two
  limits of 250. A run is refused for a quota just when that's full (src/schedule.stet,
  src/runs.stet).
- A new run gets the first future minute, from its `not_before` on, at which it fits. The calendar
  refuses it only if it's larger than the farm, and refuses an extension just when someone has
  booked that capacity (src/calendar.stet). A route can refuse either one before that, as for a
  limit or a reshuffle.
- Whether there's room for a run depends only on the pools that it asked for, so it never waits for
  another tool (src/calendar.stet). Nor is it said to be short of one (src/waits.stet).
- A list of tools has just the counts that it was made from, without zeros and in ASCII order. The
  tool that's called unknown is the first of them that the farm has none of (src/tools.stet).
- A turn of a reshuffle goes on until no run can move or its time is up, and a request's turn is
  given at most 5 ms, or 500 ms inside the line of reschedulings. The clock is read only before each
  move after the first, so the search for a move can run well past that time (src/pull_forward.stet,
  src/schedule.stet, src/main.stet).
- What a waiting run is short of is what it lacks in the minute before its start. It's behind just
  the bookings that give some of that back as it starts, and there's at least one (src/waits.stet).

## What's checked at run time

Every change is also refused if it breaks one of the rules on stored data above, except that nothing
looks again at the order of the moves, at whether a run is left waiting, at whether a status goes
forward, at whether two runs are rescheduled in one change, or at whether a removed entry is live
(only at its age). Each load panics if two live entries have the same number, which also covers the
one thing that the prover doesn't know of the store: that an index gives a row once.

A route's change is put off until its minute has been saved (src/timekeeper.stet). The compiler
checks that no route calls `database.write` itself.

That a run starts between its `not_before` and its promise is a condition of the stored types, so
it's checked whenever a booking is made or changed.

## What's only tested

- That a route passes on what was asked for, rounds its times, applies the quotas and accepts a
  valid request, and what its reply says. A slow model, with an administrator and three engineers,
  is compared with every field of the plan and the runs, and with each refusal's status, most codes,
  `available_minutes` and `earliest_start`. It plays nights with and without tools.
- That a rescheduling which can keep its promise is accepted, and isn't `too_busy`. The model checks
  that on small calendars, and test/promise.stet on two full ones. test/burst.stet sends 700 at once
  that are each too slow, while a bystander books, reschedules and cancels.
- Which forms of `tools` are refused, where `booked` has its steps, what one tool's plan lists, and
  that a calendar saved before tools opens with the same plan.
- That the turns that are left are taken, and that a turn's time is well short of the second that a
  change may have. test/staircase.stet cancels a run in a calendar that needs a quarter of a million
  moves, which takes about a second in all. test/burst.stet cancels 200 runs at once during a far
  longer reshuffle. Nothing limits how many turns a calendar needs.
- That what was confirmed survives. The tests send requests at the same time, and crash the server
  or fail its disk as it writes.
- That each minute is saved and shown promptly, and that no reply, even a refusal, shows a start or
  an end that's then undone. The tests send requests as a minute begins, on a slow or failing disk,
  and then restart the server with its clock set back.
- That `/healthz` follows whether a booking can be saved, and the limits on sessions.
- Signing in, and that no engineer can use another's runs or an administrator's routes, both on an
  idle farm and where they wait for each other.

test/run.stet fills the built server to its limits on runs and maintenance. test/tools.stet does
that with 32 tools. It checks that a booking, the plan and a cancellation each take under a second
on an ordinary night, and that a cancellation isn't refused on one that's built to make searching
slow. Both reschedule runs in a full calendar.
