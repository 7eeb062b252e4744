// Compares the real server with a slow model, which is written from SPEC.md and README.md and calls
// none of the program's code. The model tries each thing, and keeps it if no minute is then
// overbooked. Replies are read strictly and compared whole, so a new field has to be modeled too.
import json { Json }
import random
import server/scenarios { Reply, TestClient, kill, move_clock, start }
import ./scenes {
  block, extend_by, is_refused, open_farm, set_supply, sign_up, submit, with_turns_of,
}

data Pair is Json { machines: Int, licenses: Int, tools: Map<Text, Int> = Map() }

// Times are in minutes from 09:00.
data Slot {
  need: Pair,
  not_before: Int,
  start: Int,
  length: Int,
  promised: Int = 0,
  is_maintenance: Bool = false,
  is_finished: Bool = false,
  canceled_by: Text? = none,
  owner: Text = "root",
  id: Text = "",
}

data Model {
  now: Int = 0,
  supply: Pair = Pair { machines: 4, licenses: 2 },
  slots: List<Slot> = [],
}

fn Slot.end(self) -> Int { @start + @length }

fn Slot.status(self, now: Int) -> Text {
  if @is_finished { return "finished" }
  if @canceled_by is not none { return "canceled" }
  if now < @start { "waiting" } else if now < @end() { "running" } else { "expired" }
}

fn Slot.is_open(self, now: Int) -> Bool { @status(now) is "waiting" | "running" }

fn Model.booked_at(self, minute: Int) -> Pair {
  var booked = Pair { machines: 0, licenses: 0 }
  for slot in @slots {
    if slot.start <= minute < slot.end() {
      booked.machines += slot.need.machines
      booked.licenses += slot.need.licenses
    }
  }

  booked
}

fn Model.last_end(self) -> Int { max(@now, @slots.map(slot => slot.end()).max() else 0) }

fn Model.can_supply(self, need: Pair) -> Bool {
  need.machines <= @supply.machines and need.licenses <= @supply.licenses
}

fn Model.allows(self, change: fn(edit Model)) -> Bool {
  var changed = copy self
  change(edit changed)
  for minute in @now..changed.last_end() {
    if not changed.can_supply(changed.booked_at(minute)) { return false }
  }

  true
}

// Moves the first run that can start sooner. Returns false if there's none.
fn Model.move_one(edit self) -> Bool {
  for i in 0..@slots.size {
    if @slots[i].is_maintenance or not @slots[i].is_open(@now) { continue }
    for sooner in max(@now + 1, @slots[i].not_before)..@slots[i].start {
      if @allows(model => model.slots[i].start = sooner) {
        @slots[i].start = sooner
        return true
      }
    }
  }

  false
}

fn Model.first_fit(self, slot: Slot) -> Int {
  var start = max(slot.start, @now + 1)
  while not @allows(model => model.slots.push(Slot { ..slot, start })) { start += 1 }
  start
}

fn Model.cut_short(edit self, i: Int) {
  @slots[i].length = max(0, @now + 1 - @slots[i].start)
  while @move_one() {}
}

// What the replies should say.

data RunSeen is Json {
  id: Text,
  number: Int,
  name: Text,
  owner: Text,
  machines: Int,
  licenses: Int,
  status: Text,
  promised_start: Text,
  start: Text,
  end: Text,
  waiting_for: WaitSeen?,
  canceled_by: Text?,
}

data WaitSeen {
  reason: Text,
  short_by: Pair? = none,
  behind: List<HolderSeen>? = none,
  behind_count: Int? = none,
}

data HolderSeen { kind: Text, id: Text, name: Text, owner: Text }
data BookedSeen { from: Text, machines: Int, licenses: Int }

data WorkSeen is Json {
  id: Text,
  reason: Text,
  owner: Text,
  machines: Int,
  licenses: Int,
  start: Text,
  end: Text,
}

data PlanSeen is Json {
  now: Text,
  supply: Pair,
  is_offering: Bool,
  runs: List<RunSeen>,
  maintenance: List<WorkSeen>,
  booked: List<BookedSeen>,
}

fn time_of(minute: Int) -> Text {
  scenes.at("{(9 + minute / 60).zero_pad(2)}:{(minute % 60).zero_pad(2)}")
}

fn Slot.as_holder(self) -> HolderSeen {
  if @is_maintenance {
    HolderSeen { kind: "maintenance", id: @id, name: "repairs", owner: @owner }
  } else {
    HolderSeen { kind: "run", id: @id, name: "tests", owner: @owner }
  }
}

fn Model.wait_seen(self, run: Slot) -> WaitSeen? {
  if run.status(@now) != "waiting" { return none }
  if run.start == @now + 1 { return WaitSeen { reason: "next_minute" } }
  if run.start == run.not_before { return WaitSeen { reason: "not_before" } }
  booked = @booked_at(run.start - 1)
  machines = max(0, booked.machines + run.need.machines - @supply.machines)
  licenses = max(0, booked.licenses + run.need.licenses - @supply.licenses)
  behind = @slots.filter(other => {
    other.start < other.end()
      and other.end() == run.start
      and machines * other.need.machines + licenses * other.need.licenses > 0
  })

  expect not behind.is_empty()
  WaitSeen {
    reason: match (machines, licenses) {
      (_, 0) => "machines"
      (0, _) => "licenses"
      else => "machines_and_licenses"
    },
    short_by: Pair { machines, licenses },
    behind: behind.first_items(5).map(other => other.as_holder()),
    behind_count: behind.size,
  }
}

fn Model.run_seen(self, i: Int) -> RunSeen {
  run = @slots[i]
  RunSeen {
    id: run.id,
    number: i + 1,
    name: "tests",
    owner: run.owner,
    machines: run.need.machines,
    licenses: run.need.licenses,
    status: run.status(@now),
    promised_start: time_of(run.promised),
    start: time_of(run.start),
    end: time_of(run.end()),
    waiting_for: @wait_seen(run),
    canceled_by: run.canceled_by,
  }
}

fn Slot.work_seen(self) -> WorkSeen {
  WorkSeen {
    id: @id,
    reason: "repairs",
    owner: @owner,
    machines: @need.machines,
    licenses: @need.licenses,
    start: time_of(@start),
    end: time_of(@end()),
  }
}

fn Model.indexes(self) -> List<Int> { List.filled_by(@slots.size, i => i) }

fn Model.plan_seen(self) -> PlanSeen {
  live = @indexes()
    .filter(i => @slots[i].length > 0 and @now < @slots[i].end())
    .sorted_by(i => @slots[i].start)
  var booked = List<BookedSeen>()
  for minute in @now..=@last_end() {
    Pair { machines, licenses, .. } = @booked_at(minute)
    if minute == @now or @booked_at(minute) != @booked_at(minute - 1) {
      booked.push(BookedSeen { from: time_of(minute), machines, licenses })
    }
  }

  PlanSeen {
    now: time_of(@now),
    supply: @supply,
    is_offering: false,
    runs: live.filter(i => not @slots[i].is_maintenance).map(i => @run_seen(i)),
    maintenance: live.filter(i => @slots[i].is_maintenance).map(i => @slots[i].work_seen()),
    booked,
  }
}

fn Model.expect_run(self, reply: Reply, status: Int, i: Int) {
  expect reply.status() == status and json.decode_strict<RunSeen>(reply.body) == @run_seen(i)
}

// The requests, each of which is made of both the server and the model.

data User { name: Text, client: TestClient }

fn any_slot(edit rng: random.Rng, now: Int) -> Slot {
  first = now + 1 + if rng.below(4) == 0 { rng.below(12) } else { 0 }
  machines = rng.below(5)
  licenses = if machines == 0 { 1 + rng.below(2) } else { rng.below(3) }
  need = Pair { machines, licenses }
  Slot { need, not_before: first, start: first, length: 1 + rng.below(8) }
}

fn Model.submit(edit self, user: User, slot: Slot) {
  Pair { machines, licenses, .. } = slot.need
  reply = submit(user.client, machines, slot.length, licenses, time_of(slot.not_before))
  if not @can_supply(slot.need) {
    expect is_refused(reply, 409, "exceeds_supply")
    return
  }

  start = @first_fit(slot)
  @slots.push(Slot { ..slot, start, promised: start, owner: user.name, id: reply.text_at("id") })
  @expect_run(reply, 201, @slots.size - 1)
}

fn Model.block(edit self, admin: TestClient, slot: Slot) {
  Pair { machines, licenses, .. } = slot.need
  reply = block(admin, machines, time_of(slot.start), time_of(slot.end()), licenses)
  if not @can_supply(slot.need) {
    expect is_refused(reply, 409, "exceeds_supply")
  } else if @first_fit(slot) > slot.start {
    expect is_refused(reply, 409, "capacity_promised")
    expect reply.text_at("earliest_start") == time_of(@first_fit(slot))
  } else {
    work = Slot { ..slot, is_maintenance: true, id: reply.text_at("id") }
    expect reply.status() == 201 and json.decode_strict<WorkSeen>(reply.body) == work.work_seen()
    @slots.push(work)
  }
}

fn Model.set_supply(edit self, admin: TestClient, supply: Pair) {
  reply = set_supply(admin, supply.machines, supply.licenses)
  if @allows(model => model.supply = supply) {
    expect reply.status() == 200 and json.decode_strict<Pair>(reply.body) == supply
    @supply = supply
    while @move_one() {}
  } else {
    expect is_refused(reply, 409, "capacity_promised")
  }
}

fn Model.call_off(edit self, user: User, i: Int) {
  reply = user.client.delete("/maintenance/{@slots[i].id}")
  if user.name != "root" {
    expect reply.status() == 403
  } else if not @slots[i].is_open(@now) {
    expect is_refused(reply, 409, "already_ended")
  } else {
    expect reply.status() == 204
    @slots[i].canceled_by = "root"
    @cut_short(i)
  }
}

type Change = cancel | finish | extend(Int)

fn Model.refusal(self, user: User, run: Slot, change: Change) -> (Int, Text)? {
  if user.name != run.owner and user.name != "root" { return (403, "not_yours") }
  if not run.is_open(@now) { return (409, "already_ended") }
  if change is not :cancel and @now < run.start { return (409, "not_started") }
  none
}

fn Model.change_run(edit self, user: User, i: Int, change: Change) {
  path = "/runs/{@slots[i].id}"
  reply = match change {
    :cancel => user.client.post("{path}/cancel", "")
    :finish => user.client.post("{path}/finish", "")
    :extend(extra) => extend_by(user.client, path, extra)
  }

  if @refusal(user, @slots[i], change) is some((status, code)) {
    expect is_refused(reply, status, code)
    return
  }

  if change is :extend(extra) {
    var available = extra
    while not @allows(model => model.slots[i].length += available) { available -= 1 }
    if available < extra {
      expect is_refused(reply, 409, "capacity_promised")
      expect reply.int_at("available_minutes") == available
      return
    }

    @slots[i].length += extra
  } else {
    if change is :cancel { @slots[i].canceled_by = user.name } else { @slots[i].is_finished = true }
    @cut_short(i)
  }

  @expect_run(reply, 200, i)
}

// It's usually an entry that's under way, and usually its owner who asks.
fn Model.change_one(edit self, users: [User], edit rng: random.Rng) {
  open = @indexes().filter(i => @slots[i].is_open(@now))
  running = open.filter(i => @slots[i].start <= @now)
  i = rng.choice([@indexes(), open, open, running, running, running][rng.below(6)]) else return
  anyone = users[rng.below(users.size)]
  owner = users.first_where(user => user.name == @slots[i].owner) else panic("an owner is a user")
  user = if rng.below(4) == 0 { anyone } else { owner }
  if @slots[i].is_maintenance { return @call_off(user, i) }
  if @now < @slots[i].start and rng.below(4) > 0 { return @change_run(user, i, :cancel) }
  changes: List<Change> = [:cancel, :finish, :finish, :extend(1), :extend(2), :extend(6)]
  @change_run(user, i, changes[rng.below(changes.size)])
}

fn play_night(seed: u32) {
  var rng = random.new(seed), model = Model {}
  admin = open_farm(model.supply.machines, model.supply.licenses)
  users = [
    User { name: "root", client: admin },
    User { name: "ann", client: sign_up("ann") },
    User { name: "bo", client: sign_up("bo") },
    User { name: "cy", client: sign_up("cy") },
  ]

  for _ in 0..60 {
    user = users[rng.below(users.size)]
    match rng.below(22) {
      0..=6 => model.submit(user, any_slot(edit rng, max(0, model.now - rng.below(3))))
      7..=14 => model.change_one(users, edit rng)
      15 | 16 => model.block(admin, any_slot(edit rng, model.now + rng.below(30)))
      17 => model.set_supply(admin, Pair { machines: 3 + rng.below(4), licenses: 1 + rng.below(4) })
      18 => {
        kill()
        start([])
      }
      else => {
        passed = 1 + rng.below(2)
        move_clock(1m * passed)
        model.now += passed
      }
    }

    // Only freeing capacity moved runs above, so this says that nothing else leaves room for one.
    expect not model.move_one()
    expect json.decode_strict<PlanSeen>(user.client.get("/plan").body) == model.plan_seen()
  }

  // This includes the runs that have left the plan.
  for i, slot in model.slots {
    if not slot.is_maintenance { model.expect_run(admin.get("/runs/{slot.id}"), 200, i) }
  }
}

// With turns of 0 ms, each move is a change of its own.
test "the server agrees with a slow model through a busy night" (seed: u32) with scenarios {
  set_time_limit(120s)
  with_turns_of(if seed % 2 == 0 { 250 } else { 0 }, () => play_night(seed))
}
