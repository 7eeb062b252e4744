# Test Farm Backfill Calendar

This is an HTTP service for engineers whose overnight test runs share a farm of machines and tool
licenses. An engineer asks for some of each for a number of minutes, and is promised the first start
at which they're free. That may be a hole ahead of a larger run. Administrators set the farm's size
and block out maintenance, and everyone can see the plan.

When capacity is given back, as when a run finishes early, the waiting runs move up in the order
that they were accepted. That is called a **reshuffle**. It can make a run start sooner than it was
promised, but never later. Bookings, moves and endings take effect from the next whole minute.

## Try it

Build the service and start it:

    stet build
    ADMIN_NAME=root ADMIN_PASSWORD='a long password' tmp/main

That adds an administrator, listens on 127.0.0.1:8080 and keeps its data in data/. `HOST`, `PORT`
and `DATA` change those. In another shell, log in as the administrator, sign up an engineer and give
the farm its size:

    api=http://127.0.0.1:8080
    field() { grep -o "\"$1\":\"[^\"]*" | head -n 1 | cut -d '"' -f 4; }
    token() { curl -s $api/$1 -d name=$2 -d 'password=a long password' | field token; }
    root="Authorization: Bearer $(token login root)"
    ann="Authorization: Bearer $(token join ann)"
    curl -s -X PUT $api/supply -H "$root" --json '{"machines":100,"licenses":20,"tools":{"sim":24}}'; echo

Book three runs. "full chip" has to wait an hour for "lint", and "smoke" slips in ahead of it.

    book() { curl -s $api/runs -H "$ann" --json "$1" | field id; }
    lint=$(book '{"name":"lint","machines":60,"licenses":5,"minutes":60}')
    chip=$(book '{"name":"full chip","machines":100,"licenses":20,"minutes":480}')
    smoke=$(book '{"name":"smoke","machines":40,"licenses":0,"tools":{"sim":4},"minutes":30}')
    curl -s $api/plan -H "$ann"; echo

Poll "lint" until it's running, which takes up to a minute, and then finish it early:

    show() { curl -s $api/runs/$1 -H "$ann" | field $2; }
    until [ "$(show $lint status)" = running ]; do sleep 5; done
    curl -s -X POST $api/runs/$lint/finish -H "$ann"; echo

"full chip" now waits only for "smoke", so it starts about half an hour before its promise:

    show $chip promised_start
    show $chip start

## What a launcher must do

The service only keeps the calendar. A launcher is your own program that starts and stops the jobs.

1. **Log in once, and reuse the token, or log out when you're done.** A token lasts 30 days. An
   account keeps 300 sessions. Beyond that, a login ends the least recently used of the 32 oldest,
   so a busy session can end while newer ones sit idle.
2. **Poll the run several times a minute,** since a reshuffle can move it up to the next minute.
3. **Start the job when the status is `running`,** and not by your own clock. A minute is shown only
   once it has been saved, so a run that was shown as `running` never waits again. While nothing can
   be saved, a poll takes a second and the calendar stands still, so no run starts or expires.
4. **Check the run's `end` before you start it.** Minutes that pass during an outage aren't made up,
   so it may have little of its time left, or none.
5. **Extend the run well before its `end` if it needs longer.** An extension gets only what nobody
   has booked, and can be refused during a long reshuffle. An expired run can't be extended, even on
   an idle farm.
6. **Finish the run when the job is done,** so that others can move up. If the run expires or is
   canceled first, stop the job yourself.
7. **Send an `idempotency-key` header with a write that you may retry.** It's then done only once.

## Routes

Bodies are JSON, times are RFC 3339, and `?` marks a field that can be left out. Anyone who can
reach the service may join. No route deletes an account, shuts one out or changes a password.

| Route | Who | Body | What it does |
|-|-|-|-|
| `POST /join`, `POST /login` | anyone | `name`, `password` | Returns a bearer `token` |
| `POST /logout` | member | | Ends the session |
| `GET /plan` | member | | Shows the runs and maintenance from now on, and how much is `booked` when |
| `GET /plan?tool=sim` | member | | Does the same, but lists only the runs and maintenance that hold that tool |
| `POST /runs` | member | `name`, `machines`, `licenses`, `tools`?, `minutes`, `not_before`? | Promises a start |
| `GET /runs/:id` | member | | Shows one run |
| `POST /runs/:id/finish` | owner, admin | | Gives back the rest of a running run's time |
| `POST /runs/:id/extend` | owner, admin | `minutes` | Adds them all to a running run, or refuses with the `available_minutes` |
| `POST /runs/:id/reschedule` | owner, admin | `not_before` | Moves a waiting run to its first opening from then on, within its promise. A running one gets 409 `already_started` |
| `POST /runs/:id/cancel` | owner, admin | | Ends a waiting or running run |
| `POST /maintenance` | admin | `reason`, `machines`, `licenses`, `tools`?, `start`?, `end` | Blocks them out, or refuses with the `earliest_start` that would fit |
| `DELETE /maintenance/:id` | admin | | Calls it off, or ends it early |
| `GET /supply` | member | | Shows the farm's size |
| `PUT /supply` | admin | `machines`, `licenses`, `tools`? | Sets it, unless more is booked. `tools` replaces the whole list, which is kept if it's left out |
| `GET /healthz` | anyone | | Gives 200, or 503 once the small save that it tries every 15 s hasn't worked for 75 s |

**Tools.** Each tool's licenses are counted separately, as in `{"sim":24,"formal":16}`.
`licenses` is a general pool of its own, and not their total. A count of 0 is the same as leaving
that tool out. Replies show only the counts above zero, with the names in ASCII order.

**Runs.** A run has a `promised_start`, which never changes, and a planned `start` and `end`. Its
`status` is `waiting`, `running`, `finished`, `canceled` or `expired`. While it waits,
`waiting_for.reason` says why:

- `machines`, `licenses` or `machines_and_licenses` means that it lacks the amount in `short_by` in
  the minute before its start. A tool counts as licenses here, and `short_by.tools` says which.
  `behind` lists the first five of the `behind_count` runs and maintenance that give some of that
  back as it starts.
- `not_before` means that it's waiting for the time that it asked for.
- `next_minute` means that it's about to start.
- `moving_up` means that there's room for it sooner, and a reshuffle is about to offer it that.

**Rescheduling.** The new `not_before` may be earlier or later. The run keeps its id, its place in
the queue and its promise. What it leaves sets off a reshuffle, and the reply shows the run after
that. If it would then start after its promise, the request gets 409 `past_promise` and nothing
changes, so cancel it and book again. If that takes too long to work out, it gets 503 `too_busy`.

**Refusals.** Each has an `error` code and a `message`. `capacity_promised` means that someone has
booked what was asked for, `exceeds_supply` that the farm is too small for it, and `unknown_tool`
that the farm doesn't have the `tool`.

**Long reshuffles.** One that takes over 5 ms goes on in the background, in turns of `TURN_MS`
milliseconds (250 by default, and at most 500), and the plan's `is_offering` is true. Finishing and
canceling still work. A new run, an extension, a rescheduling, new maintenance or a new supply waits
up to 5 s for it, and then gets 503 `still_offering`.

## Limits

- The calendar holds 1,000 runs that haven't ended, of which 250 may be one engineer's, and 250
  spells of maintenance that haven't ended.
- A run lasts up to 30 days. `not_before` and maintenance may be up to 366 days ahead.
- A run or some maintenance is forgotten 30 days after it ends. An engineer may have 100,000 runs on
  record.
- A name has up to 200 characters, and a quantity is at most a million.
- A `tools` has at most 32 names, each of 1 to 40 characters from `a-z`, `0-9`, `-` and `_`.

## Speed

With 1,000 runs that each name a few tools, a booking took about 10 ms, the plan 20 ms, and a
cancellation or a rescheduling up to about 0.15 s. When every run named all 32 tools, each took half
a second or less. A reshuffle that was built to need a quarter of a million moves took a second.

## What's proved

`stet prove` shows that no route or background job can break these rules, including one that's added
later (src/rules.stet):

- No more machines, general licenses or licenses of any tool are booked than the farm has, in this
  minute or any later one.
- A run's promise, size and owner never change, and it never starts later than its promise. Its
  start gets later only when that run is rescheduled to a time after it.
- A new run, new maintenance or an extension moves nobody. Only a waiting run is rescheduled, and
  that delays no other.
- In a reshuffle, each move takes the earliest accepted run that can start sooner to the first
  minute that it can. The only other move is a rescheduled run's, to its first opening.
- Outside a reshuffle, no run is left waiting when there's room for it sooner. During one, nothing
  is added, lengthened or rescheduled, and the supply doesn't shrink.
- Only future minutes are rebooked. A run that has started keeps its start and never waits again,
  and one that has ended stays ended. Nothing is forgotten while it holds part of the farm.
- A run loses minutes only when it's marked as finished or canceled, and then it gives back all of
  its future ones.
- Only a run's owner or an administrator ends, extends or reschedules it, and only an administrator
  changes the supply or the maintenance.

These are proved of the code that works out the answers:

- A new run gets the first future minute, from its `not_before` on, at which it fits. It never waits
  for a tool that it didn't ask for.
- The calendar finds a start for any run that isn't larger than the farm, and refuses an extension
  just when someone has booked that capacity.
- Ending a run shortens no other. A rescheduled run keeps its minutes, and gets `past_promise` only
  if it really would start after its promise.
- A request is refused for a quota just when that's full.
- A run's status is as of the last saved minute. What it's said to be short of, and whom it's
  behind, are as described above.
- A request makes no move after its first once its time for moves is up, though the search for one
  can run well past that time.

The proofs cover the calls that return. They assume that data from an earlier release keeps these
rules, and take the library's word for how data is stored and who the caller is. They don't show
that a route accepts a valid request.

That a run starts between its `not_before` and its promise, and that a change's minute has been
saved, are checked on every call. So is most of the first list.

## What's only tested

`stet test --scripts` tests the rest:

- Each route accepts a valid request, passes it on and words its reply correctly. A slow model plays
  whole nights against the server, and is compared with every field of the plan and the runs.
- What was confirmed survives a crash or a failing disk, and a retry isn't done twice. Data and
  idempotency keys that earlier releases saved still work.
- No reply shows a start or an end that's then undone, even if the clock is set back.
- A long reshuffle gets finished, and cancellations still work during it. Nothing limits how long
  one can be.
- A rescheduling that can keep its promise is accepted, on small calendars and on two full ones.
- Signing in, sessions, `/healthz` and the forgetting of old runs work as described.
- The built server works when it's filled to its limits.
