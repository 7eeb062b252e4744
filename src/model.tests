// Compares the real server with a slow model, which is written from SPEC.md and README.md and calls
// none of the program's code. The model tries each thing, and keeps it if no minute is then
// overbooked. Replies are read strictly and compared whole, so a new field has to be modeled too.
import json { Json }
import random
import server/scenarios { Reply, TestClient, kill, move_clock, start }
import ./scenes {
  block, extend_by, is_refused, open_farm, reschedule, set_supply, sign_up, submit, with_turns_of,
}

// A tool that's left out has 0.
type ByTool = Map<Text, Int>

data Counts is Json { machines: Int, licenses: Int, tools: ByTool }

const tool_names: List<Text> = ["formal", "lint", "sim"]

fn by_tool(count: fn(Str) -> Int) -> ByTool {
  Map.of(tool_names, tool => (tool, count(tool))).filter((_, each) => each > 0)
}

fn Counts.of_tool(self, tool: Str) -> Int { @tools.get(tool) else 0 }

// Times are in minutes from 09:00.
data Slot {
  need: Counts,
  not_before: Int,
  start: Int,
  length: Int,
  promised: Int = 0,
  is_maintenance: Bool = false,
  is_finished: Bool = false,
  canceled_by: Text? = none,
  owner: Text = "root",
  id: Text = "",
}

data Model {
  has_tools: Bool,  // Whether anyone names a tool on this night.
  now: Int = 0,
  supply: Counts = Counts { machines: 4, licenses: 2, tools: Map() },
  slots: List<Slot> = [],
}

fn Slot.end(self) -> Int { @start + @length }

fn Slot.status(self, now: Int) -> Text {
  if @is_finished { return "finished" }
  if @canceled_by is not none { return "canceled" }
  if now < @start { "waiting" } else if now < @end() { "running" } else { "expired" }
}

fn Slot.is_open(self, now: Int) -> Bool { @status(now) is "waiting" | "running" }

fn Model.booked_at(self, minute: Int) -> Counts {
  var booked = Counts { machines: 0, licenses: 0, tools: Map() }
  for slot in @slots {
    if slot.start <= minute < slot.end() {
      booked.machines += slot.need.machines
      booked.licenses += slot.need.licenses
      for tool, count in slot.need.tools { booked.tools.get_or_insert(tool, 0) += count }
    }
  }

  booked
}

fn Model.last_end(self) -> Int { max(@now, @slots.map(slot => slot.end()).max() else 0) }

fn Model.can_supply(self, need: Counts) -> Bool {
  need.machines <= @supply.machines
    and need.licenses <= @supply.licenses
    and need.tools.all((tool, count) => count <= @supply.of_tool(tool))
}

fn Model.unknown_tool(self, need: Counts) -> Text? {
  tool_names.first_where(tool => need.tools.has(tool) and not @supply.tools.has(tool))
}

fn Model.allows(self, change: fn(edit Model)) -> Bool {
  var changed = copy self
  change(edit changed)
  for minute in @now..changed.last_end() {
    if not changed.can_supply(changed.booked_at(minute)) { return false }
  }

  true
}

// Moves the first run that can start sooner. Returns false if there's none.
fn Model.move_one(edit self) -> Bool {
  for i in 0..@slots.size {
    if @slots[i].is_maintenance or not @slots[i].is_open(@now) { continue }
    for sooner in max(@now + 1, @slots[i].not_before)..@slots[i].start {
      if @allows(model => model.slots[i].start = sooner) {
        @slots[i].start = sooner
        return true
      }
    }
  }

  false
}

fn Model.first_fit(self, slot: Slot) -> Int {
  var start = max(slot.start, @now + 1)
  while not @allows(model => model.slots.push(Slot { ..slot, start })) { start += 1 }
  start
}

fn Model.cut_short(edit self, i: Int) {
  @slots[i].length = max(0, @now + 1 - @slots[i].start)
  while @move_one() {}
}

// What the replies should say.

data RunSeen is Json {
  id: Text,
  number: Int,
  name: Text,
  owner: Text,
  machines: Int,
  licenses: Int,
  tools: ByTool,
  status: Text,
  promised_start: Text,
  start: Text,
  end: Text,
  waiting_for: WaitSeen?,
  canceled_by: Text?,
}

data WaitSeen {
  reason: Text,
  short_by: Counts? = none,
  behind: List<HolderSeen>? = none,
  behind_count: Int? = none,
}

data HolderSeen { kind: Text, id: Text, name: Text, owner: Text }
data BookedSeen { from: Text, machines: Int, licenses: Int, tools: ByTool }

data WorkSeen is Json {
  id: Text,
  reason: Text,
  owner: Text,
  machines: Int,
  licenses: Int,
  tools: ByTool,
  start: Text,
  end: Text,
}

data PlanSeen is Json {
  now: Text,
  supply: Counts,
  is_offering: Bool,
  runs: List<RunSeen>,
  maintenance: List<WorkSeen>,
  booked: List<BookedSeen>,
}

fn time_of(minute: Int) -> Text {
  scenes.at("{(9 + minute / 60).zero_pad(2)}:{(minute % 60).zero_pad(2)}")
}

fn Slot.as_holder(self) -> HolderSeen {
  if @is_maintenance {
    HolderSeen { kind: "maintenance", id: @id, name: "repairs", owner: @owner }
  } else {
    HolderSeen { kind: "run", id: @id, name: "tests", owner: @owner }
  }
}

fn Model.wait_seen(self, run: Slot) -> WaitSeen? {
  if run.status(@now) != "waiting" { return none }
  if run.start == @now + 1 { return WaitSeen { reason: "next_minute" } }
  if run.start == run.not_before { return WaitSeen { reason: "not_before" } }
  booked = @booked_at(run.start - 1)
  machines = max(0, booked.machines + run.need.machines - @supply.machines)
  licenses = max(0, booked.licenses + run.need.licenses - @supply.licenses)
  tools = by_tool(tool => booked.of_tool(tool) + run.need.of_tool(tool) - @supply.of_tool(tool))
  behind = @slots.filter(other => {
    holds_a_tool = tools.any((tool, _) => other.need.tools.has(tool))
    other.start < other.end()
      and other.end() == run.start
      and (holds_a_tool or machines * other.need.machines + licenses * other.need.licenses > 0)
  })

  expect not behind.is_empty()
  WaitSeen {
    reason: match (machines, licenses + tools.size) {
      (_, 0) => "machines"
      (0, _) => "licenses"
      else => "machines_and_licenses"
    },
    short_by: Counts { machines, licenses, tools },
    behind: behind.first_items(5).map(other => other.as_holder()),
    behind_count: behind.size,
  }
}

fn Model.run_seen(self, i: Int) -> RunSeen {
  run = @slots[i]
  RunSeen {
    id: run.id,
    number: i + 1,
    name: "tests",
    owner: run.owner,
    machines: run.need.machines,
    licenses: run.need.licenses,
    tools: run.need.tools,
    status: run.status(@now),
    promised_start: time_of(run.promised),
    start: time_of(run.start),
    end: time_of(run.end()),
    waiting_for: @wait_seen(run),
    canceled_by: run.canceled_by,
  }
}

fn Slot.work_seen(self) -> WorkSeen {
  WorkSeen {
    id: @id,
    reason: "repairs",
    owner: @owner,
    machines: @need.machines,
    licenses: @need.licenses,
    tools: @need.tools,
    start: time_of(@start),
    end: time_of(@end()),
  }
}

fn Model.indexes(self) -> List<Int> { List.filled_by(@slots.size, i => i) }

fn Model.plan_seen(self) -> PlanSeen {
  live = @indexes()
    .filter(i => @slots[i].length > 0 and @now < @slots[i].end())
    .sorted_by(i => @slots[i].start)
  var booked = List<BookedSeen>()
  for minute in @now..=@last_end() {
    Counts { machines, licenses, tools } = @booked_at(minute)
    if minute == @now or @booked_at(minute) != @booked_at(minute - 1) {
      booked.push(BookedSeen { from: time_of(minute), machines, licenses, tools })
    }
  }

  PlanSeen {
    now: time_of(@now),
    supply: @supply,
    is_offering: false,
    runs: live.filter(i => not @slots[i].is_maintenance).map(i => @run_seen(i)),
    maintenance: live.filter(i => @slots[i].is_maintenance).map(i => @slots[i].work_seen()),
    booked,
  }
}

fn Model.expect_run(self, reply: Reply, status: Int, i: Int) {
  expect reply.status() == status and json.decode_strict<RunSeen>(reply.body) == @run_seen(i)
}

fn Model.expect_plan_for(self, tool: Str, client: TestClient) {
  reply = client.get("/plan?tool={tool}")
  if not @supply.tools.has(tool) {
    expect is_refused(reply, 404, "unknown_tool")
    return
  }

  var plan = @plan_seen()
  plan.runs.retain(run => run.tools.has(tool))
  plan.maintenance.retain(work => work.tools.has(tool))
  expect json.decode_strict<PlanSeen>(reply.body) == plan
}

// The requests, each of which is made of both the server and the model.

data User { name: Text, client: TestClient }

// The farm seldom has lint, so that's usually refused.
fn any_tools(edit rng: random.Rng) -> ByTool {
  by_tool(tool => if rng.below(if tool == "lint" { 12 } else { 2 }) == 0 {
    1 + rng.below(3)
  } else {
    0
  })
}

fn Model.any_slot(self, edit rng: random.Rng, now: Int) -> Slot {
  first = now + 1 + if rng.below(4) == 0 { rng.below(12) } else { 0 }
  tools = if @has_tools { any_tools(edit rng) } else { Map() }
  need = if not tools.is_empty() and rng.below(3) > 0 {
    Counts { machines: rng.below(2), licenses: 0, tools }
  } else {
    machines = rng.below(5)
    licenses = if machines == 0 { 1 + rng.below(2) } else { rng.below(3) }
    Counts { machines, licenses, tools }
  }

  Slot { need, not_before: first, start: first, length: 1 + rng.below(8) }
}

// Zeros and the order of the names shouldn't matter, so this has both wrong.
fn with_zeros(tools: ByTool) -> Text {
  json.encode(Map.of(tool_names.reversed(), tool => (tool, tools.get(tool) else 0)))
}

fn as_sent(tools: ByTool) -> Text {
  if tools.is_empty() { "" } else { with_zeros(tools) }
}

fn Model.submit(edit self, user: User, slot: Slot) {
  Counts { machines, licenses, tools } = slot.need
  reply =
    submit(user.client, machines, slot.length, licenses, time_of(slot.not_before), as_sent(tools))
  if @unknown_tool(slot.need) is some(tool) {
    expect is_refused(reply, 409, "unknown_tool") and reply.text_at("tool") == tool
    return
  }

  if not @can_supply(slot.need) {
    expect is_refused(reply, 409, "exceeds_supply")
    return
  }

  start = @first_fit(slot)
  @slots.push(Slot { ..slot, start, promised: start, owner: user.name, id: reply.text_at("id") })
  @expect_run(reply, 201, @slots.size - 1)
}

fn Model.block(edit self, admin: TestClient, slot: Slot) {
  Counts { machines, licenses, tools } = slot.need
  reply = block(admin, machines, time_of(slot.start), time_of(slot.end()), licenses, as_sent(tools))
  if @unknown_tool(slot.need) is some(tool) {
    expect is_refused(reply, 409, "unknown_tool") and reply.text_at("tool") == tool
  } else if not @can_supply(slot.need) {
    expect is_refused(reply, 409, "exceeds_supply")
  } else if @first_fit(slot) > slot.start {
    expect is_refused(reply, 409, "capacity_promised")
    expect reply.text_at("earliest_start") == time_of(@first_fit(slot))
  } else {
    work = Slot { ..slot, is_maintenance: true, id: reply.text_at("id") }
    expect reply.status() == 201 and json.decode_strict<WorkSeen>(reply.body) == work.work_seen()
    @slots.push(work)
  }
}

fn Model.set_supply(edit self, admin: TestClient, machines: Int, licenses: Int, tools: ByTool?) {
  reply = set_supply(admin, machines, licenses, tools.map(each => with_zeros(each)) else "")
  supply = Counts { machines, licenses, tools: tools else @supply.tools }
  if @allows(model => model.supply = supply) {
    expect reply.status() == 200 and json.decode_strict<Counts>(reply.body) == supply
    @supply = supply
    while @move_one() {}
  } else {
    expect is_refused(reply, 409, "capacity_promised")
  }
}

fn Model.call_off(edit self, user: User, i: Int) {
  reply = user.client.delete("/maintenance/{@slots[i].id}")
  if user.name != "root" {
    expect reply.status() == 403
  } else if not @slots[i].is_open(@now) {
    expect is_refused(reply, 409, "already_ended")
  } else {
    expect reply.status() == 204
    @slots[i].canceled_by = "root"
    @cut_short(i)
  }
}

type Change = cancel | finish | extend(Int) | reschedule(Int)

fn Model.refusal(self, user: User, run: Slot, change: Change) -> (Int, Text)? {
  if user.name != run.owner and user.name != "root" { return (403, "not_yours") }
  if not run.is_open(@now) { return (409, "already_ended") }
  if change is :finish | :extend(_) and @now < run.start { return (409, "not_started") }
  if change is :reschedule(_) and @now >= run.start { return (409, "already_started") }
  none
}

fn Model.rescheduled(self, i: Int, not_before: Int) -> Model {
  var changed = copy self, start = max(not_before, @now + 1)
  while not @allows(model => model.slots[i].start = start) { start += 1 }
  changed.slots[i] = Slot { ..@slots[i], not_before, start }
  while changed.move_one() {}
  changed
}

fn Model.change_run(edit self, user: User, i: Int, change: Change) {
  path = "/runs/{@slots[i].id}"
  reply = match change {
    :cancel => user.client.post("{path}/cancel", "")
    :finish => user.client.post("{path}/finish", "")
    :extend(extra) => extend_by(user.client, path, extra)
    :reschedule(not_before) => reschedule(user.client, path, time_of(not_before))
  }

  if @refusal(user, @slots[i], change) is some((status, code)) {
    expect is_refused(reply, status, code)
    return
  }

  if change is :extend(extra) {
    var available = extra
    while not @allows(model => model.slots[i].length += available) { available -= 1 }
    if available < extra {
      expect is_refused(reply, 409, "capacity_promised")
      expect reply.int_at("available_minutes") == available
      return
    }

    @slots[i].length += extra
  } else if change is :reschedule(not_before) {
    changed = @rescheduled(i, not_before)
    if changed.slots[i].start > @slots[i].promised {
      expect is_refused(reply, 409, "past_promise")
      return
    }

    @slots = changed.slots
  } else {
    if change is :cancel { @slots[i].canceled_by = user.name } else { @slots[i].is_finished = true }
    @cut_short(i)
  }

  @expect_run(reply, 200, i)
}

// It's usually the owner who asks.
fn any_asker(users: [User], slot: Slot, edit rng: random.Rng) -> User {
  anyone = users[rng.below(users.size)]
  owner = users.first_where(user => user.name == slot.owner) else panic("an owner is a user")
  if rng.below(4) == 0 { anyone } else { owner }
}

// It's usually an entry that's under way.
fn Model.change_one(edit self, users: [User], edit rng: random.Rng) {
  open = @indexes().filter(i => @slots[i].is_open(@now))
  running = open.filter(i => @slots[i].start <= @now)
  i = rng.choice([@indexes(), open, open, running, running, running][rng.below(6)]) else return
  user = any_asker(users, @slots[i], edit rng)
  if @slots[i].is_maintenance { return @call_off(user, i) }
  if @now < @slots[i].start and rng.below(4) > 0 { return @change_run(user, i, :cancel) }
  changes: List<Change> = [:cancel, :finish, :finish, :extend(1), :extend(2), :extend(6)]
  @change_run(user, i, changes[rng.below(changes.size)])
}

// It's usually a run that was pulled forward, since only those have room to go back.
fn Model.reschedule_one(edit self, users: [User], edit rng: random.Rng) {
  runs = @indexes().filter(i => not @slots[i].is_maintenance)
  waiting = runs.filter(i => @slots[i].status(@now) == "waiting")
  pulled = waiting.filter(i => @slots[i].start < @slots[i].promised)
  i = rng.choice([runs, waiting, pulled, pulled][rng.below(4)]) else rng.choice(waiting) else return
  run = @slots[i]
  not_before = if rng.below(2) == 0 {
    run.start + rng.below(run.promised - run.start + 2)
  } else {
    max(0, @now - 2) + rng.below(8)
  }

  @change_run(any_asker(users, run, edit rng), i, :reschedule(not_before))
}

fn Model.change_supply(edit self, admin: TestClient, edit rng: random.Rng) {
  names_tools = @has_tools and rng.below(4) > 0
  tools = by_tool(_ => if rng.below(4) == 0 { 0 } else { 2 + rng.below(4) })
  @set_supply(admin, 3 + rng.below(4), 1 + rng.below(4), if names_tools { tools } else { none })
}

fn play_night(seed: u32, has_tools: Bool) {
  var rng = random.new(seed), model = Model { has_tools }
  admin = open_farm(model.supply.machines, model.supply.licenses)
  if has_tools {
    model.set_supply(admin, 4, 2, Map.of_pairs([("sim", 4), ("formal", 3)]))
  }

  users = [
    User { name: "root", client: admin },
    User { name: "ann", client: sign_up("ann") },
    User { name: "bo", client: sign_up("bo") },
    User { name: "cy", client: sign_up("cy") },
  ]

  for _ in 0..74 {
    user = users[rng.below(users.size)]
    match rng.below(27) {
      0..=6 => model.submit(user, model.any_slot(edit rng, max(0, model.now - rng.below(3))))
      7..=14 => model.change_one(users, edit rng)
      15 | 16 => model.block(admin, model.any_slot(edit rng, model.now + rng.below(30)))
      17 => model.change_supply(admin, edit rng)
      18 => {
        kill()
        start([])
      }
      19..=23 => model.reschedule_one(users, edit rng)
      else => {
        passed = 1 + rng.below(2)
        move_clock(1m * passed)
        model.now += passed
      }
    }

    // Only freeing capacity moved runs above, so this says that nothing else leaves room for one.
    expect not model.move_one()
    expect json.decode_strict<PlanSeen>(user.client.get("/plan").body) == model.plan_seen()
    if has_tools {
      model.expect_plan_for(tool_names[rng.below(tool_names.size)], user.client)
    }
  }

  // This includes the runs that have left the plan.
  for i, slot in model.slots {
    if not slot.is_maintenance { model.expect_run(admin.get("/runs/{slot.id}"), 200, i) }
  }
}

// With turns of 0 ms, each move is a change of its own.
test "the server agrees with a slow model through a busy night" (seed: u32) with scenarios {
  set_time_limit(120s)
  with_turns_of(if seed % 2 == 0 { 250 } else { 0 }, () => play_night(seed, has_tools: false))
}

test "the server agrees with a slow model through a night with tools" (seed: u32) with scenarios {
  set_time_limit(120s)
  with_turns_of(if seed % 2 == 0 { 250 } else { 0 }, () => play_night(seed, has_tools: true))
}
