// Compares the real server with a slow model, which is written from SPEC.md and calls none of the
// program's code. The model tries each thing, and keeps it if no minute is then overbooked.
import random
import server/scenarios { Reply, TestClient, kill, move_clock, start }
import ./scenes { block, extend_by, open_farm, path_of, set_supply, sign_up, submit, with_server }

// Times are in minutes from 09:00.
data Slot {
  machines: Int,
  licenses: Int,
  not_before: Int,
  start: Int,
  length: Int,
  promised: Int = 0,
  is_maintenance: Bool = false,
  has_ended: Bool = false,
  path: Text = "",
}

data Model { now: Int = 0, machines: Int = 4, licenses: Int = 2, slots: List<Slot> = [] }

fn Slot.end(self) -> Int { @start + @length }

fn Model.is_overbooked(self) -> Bool {
  for minute in @now..(@slots.map(slot => slot.end()).max() else 0) {
    held = @slots.filter(slot => slot.start <= minute < slot.end())
    if held.sum(slot => slot.machines) > @machines { return true }
    if held.sum(slot => slot.licenses) > @licenses { return true }
  }

  false
}

// Makes this edit, unless it would overbook the farm.
fn Model.attempt(edit self, change: fn(edit Model)) -> Bool {
  var changed = copy self
  change(edit changed)
  if changed.is_overbooked() { return false }
  self = changed
  true
}

// Moves the first run that can start sooner. Returns false if there's none.
fn Model.move_one(edit self) -> Bool {
  for i in 0..@slots.size {
    if @slots[i].is_maintenance or @slots[i].has_ended { continue }
    for sooner in max(@now + 1, @slots[i].not_before)..@slots[i].start {
      if @attempt(model => model.slots[i].start = sooner) { return true }
    }
  }

  false
}

fn Model.end_early(edit self, i: Int) {
  @slots[i].length = max(0, @now + 1 - @slots[i].start)
  @slots[i].has_ended = true
}

fn time_of(minute: Int) -> Text {
  scenes.at("{(9 + minute / 60).zero_pad(2)}:{(minute % 60).zero_pad(2)}")
}

fn any_slot(edit rng: random.Rng, now: Int) -> Slot {
  first = now + 1 + if rng.below(4) == 0 { rng.below(12) } else { 0 }
  (machines, licenses) = (1 + rng.below(4), rng.below(3))
  Slot { machines, licenses, not_before: first, start: first, length: 1 + rng.below(8) }
}

fn Model.submit(edit self, ann: TestClient, take slot: Slot) {
  reply = submit(ann, slot.machines, slot.length, slot.licenses, time_of(slot.not_before))
  is_possible = slot.machines <= @machines and slot.licenses <= @licenses
  expect reply.status() == if is_possible { 201 } else { 409 }
  if not is_possible { return }
  var placed = Slot { ..slot, promised: slot.start, path: path_of(reply) }
  while not @attempt(model => model.slots.push(placed)) {
    placed.start += 1
    placed.promised += 1
  }
}

fn Model.block(edit self, admin: TestClient, slot: Slot) {
  reply = block(admin, slot.machines, time_of(slot.start), time_of(slot.end()), slot.licenses)
  fits = @attempt(model => model.slots.push(Slot { ..slot, is_maintenance: true }))
  expect reply.status() == if fits { 201 } else { 409 }
  if fits {
    @slots[@slots.size - 1].path = "/maintenance/{reply.text_at("id")}"
  }
}

fn Model.set_supply(edit self, admin: TestClient, machines: Int, licenses: Int) {
  fits = @attempt(model => model = Model { ..model, machines, licenses })
  expect set_supply(admin, machines, licenses).status() == if fits { 200 } else { 409 }
}

// Calls off maintenance, cancels a run that's waiting, and extends or finishes one that's running.
fn Model.change_one(edit self, admin: TestClient, ann: TestClient, edit rng: random.Rng) {
  open = List
    .filled_by(@slots.size, i => i)
    .filter(i => not @slots[i].has_ended and @now < @slots[i].end())
  running = open.filter(i => @slots[i].start <= @now)
  i = rng.choice(if rng.below(3) > 0 { running } else { open }) else return
  slot = copy @slots[i]
  if slot.is_maintenance {
    expect admin.delete(slot.path).status() == 204
  } else if slot.start > @now {
    expect ann.post("{slot.path}/cancel", "").status() == 200
  } else if rng.below(3) > 0 {
    expect ann.post("{slot.path}/finish", "").status() == 200
  } else {
    extra = 1 + rng.below(3)
    fits = @attempt(model => model.slots[i].length += extra)
    expect extend_by(ann, slot.path, extra).status() == if fits { 200 } else { 409 }
    return
  }

  @end_early(i)
}

fn Model.expect_same_plan(self, plan: Reply) {
  live = @slots.filter(slot => slot.length > 0 and @now < slot.end()).sorted_by(slot => slot.start)
  runs = live.filter(slot => not slot.is_maintenance)
  expect plan.int_at("runs.size") == runs.size
  for i, run in runs {
    expect "/runs/{plan.text_at("runs.{i}.id")}" == run.path
    expect plan.text_at("runs.{i}.start") == time_of(run.start)
    expect plan.text_at("runs.{i}.end") == time_of(run.end())
    expect plan.text_at("runs.{i}.promised_start") == time_of(run.promised)
  }

  work = live.filter(slot => slot.is_maintenance)
  expect plan.int_at("maintenance.size") == work.size
  for i, slot in work {
    expect plan.text_at("maintenance.{i}.start") == time_of(slot.start)
  }
}

test "the server agrees with a slow model through a busy night" (seed: u32) with scenarios {
  set_time_limit(120s)
  with_server(() => {
    var rng = random.new(seed), model = Model {}
    (admin, ann) = (open_farm(model.machines, model.licenses), sign_up("ann"))
    for _ in 0..60 {
      match rng.below(20) {
        0..=7 => model.submit(ann, any_slot(edit rng, model.now))
        8..=12 => model.change_one(admin, ann, edit rng)
        13 | 14 => model.block(admin, any_slot(edit rng, model.now + rng.below(30)))
        15 => model.set_supply(admin, 3 + rng.below(4), 1 + rng.below(4))
        16 => {
          kill()
          start([])
        }
        else => {
          passed = 1 + rng.below(2)
          move_clock(1m * passed)
          model.now += passed
        }
      }

      while model.move_one() {}
      model.expect_same_plan(ann.get("/plan"))
    }
  })
}
