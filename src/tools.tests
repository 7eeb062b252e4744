import json
import tasks
import server/scenarios { Reply, TestClient, kill, move_clock, start }
import ./scenes {
  Farm, at, block, book, extend_by, is_refused, on_farm, path_of, set_supply, submit,
}

fn read(text: Str) -> Tools? { json.try_decode<Tools>(text) }

fn naming(count: Int, each_count: Int) -> Text {
  json.encode(Map.of_pairs(List.filled_by(count, i => ("tool-{i}", each_count))))
}

test "tools are written in ASCII order, without their zeros" {
  expect json.encode(try read(`{"sim":1000000,"lint":0,"a_":1,"a0":2,"a-":3,"a":4,"aa":5}`))
    == `{"a":4,"a-":3,"a0":2,"a_":1,"aa":5,"sim":1000000}`
  expect read(`{"sim":0}`) == no_tools and json.encode(no_tools) == `{}`
}

test "a list of tools has at most 32 names, zeros included" {
  count = each(0, 1)
  expect read(naming(32, count)) is not none and read(naming(33, count)) is none
}

test "a tool's name has 1 to 40 characters, from a-z, 0-9, - and _" {
  for name in ["a", "az-09_", "a".repeat(40)] { expect read("\{\"{name}\":1}") is not none }
  for name in ["", "Sim", "a b", "a.b", "é", "a".repeat(41)] {
    expect read("\{\"{name}\":{each(0, 1)}}") is none
  }
}

test "a tool's count is a whole number from 0 to a million" {
  expect read("\{\"sim\":{each("-1", "1.5", "1000001", "null", `"1"`)}}") is none
}

const farm = Farm { machines: 10, licenses: 2, tools: `{"sim":4,"formal":2}` }

fn is_behind_only(waiting: Reply, holder: Str) -> Bool {
  waiting.int_at("waiting_for.behind_count") == 1
    and waiting.int_at("waiting_for.behind.size") == 1
    and holder.ends_with("/{waiting.text_at("waiting_for.behind.0.id")}")
}

test "each tool is a pool of its own" with scenarios {
  on_farm(farm, (_, ann) => {
    a = book(ann, 1, 60, promised: "09:01", tools: `{"sim":4}`)
    _ = book(ann, 1, 60, promised: "09:01", tools: `{"formal":2}`)
    c = book(ann, 1, 30, promised: "10:01", tools: `{"sim":1}`)
    waiting = ann.get(c)
    expect waiting.text_at("waiting_for.reason") == "licenses" and is_behind_only(waiting, a)
    expect waiting.json_at("waiting_for.short_by")
      == `{"machines":0,"licenses":0,"tools":{"sim":1}}`
    d = submit(ann, 1, minutes: 10, licenses: 2)
    expect d.text_at("promised_start") == at("09:01") and d.json_at("tools") == `{}`

    for_sim = ann.get("/plan?tool=sim")
    expect List.filled_by(
      for_sim.int_at("runs.size"),
      i => "/runs/{for_sim.text_at("runs.{i}.id")}",
    ) == [a, c]
    expect for_sim.json_at("booked") == ann.get("/plan").json_at("booked")
    expect is_refused(ann.get("/plan?tool=lint"), 404, "unknown_tool")
  })
}

test "a tool's freed licenses are offered in order of acceptance" with scenarios {
  on_farm(farm, (_, ann) => {
    a = book(ann, 1, 60, promised: "09:01", tools: `{"sim":4}`)
    b = book(ann, 1, 30, promised: "09:01", tools: `{"formal":2}`)
    c = book(ann, 1, 20, promised: "10:01", tools: `{"sim":3,"formal":1}`)
    d = book(ann, 1, 15, promised: "10:21", tools: `{"sim":2}`)
    e = book(ann, 1, 30, promised: "10:36", tools: `{"sim":3}`)
    move_clock(10m)
    expect ann.post("{a}/finish", "").status() == 200
    for (run, start, promised) in [
      (c, "09:31", "10:01"),
      (d, "09:11", "10:21"),
      (e, "09:51", "10:36"),
    ] {
      expect ann.get(run).text_at("start") == at(start)
      expect ann.get(run).text_at("promised_start") == at(promised)
    }

    expect ann.get(c).json_at("waiting_for.short_by")
      == `{"machines":0,"licenses":0,"tools":{"formal":1}}`
    expect is_behind_only(ann.get(c), b)
  })
}

test "an extension stops where one of its own tools is booked" with scenarios {
  on_farm(farm, (_, ann) => {
    a = book(ann, 1, 30, promised: "09:01", tools: `{"sim":4}`)
    b = book(ann, 1, 10, promised: "09:41", not_before: "09:41", tools: `{"sim":1}`)
    c = book(ann, 1, 30, promised: "09:31", not_before: "09:31", tools: `{"formal":2}`)
    move_clock(5m)
    refused = extend_by(ann, a, 15)
    expect is_refused(refused, 409, "capacity_promised")
      and refused.int_at("available_minutes") == 10
    expect extend_by(ann, a, 10).text_at("end") == at("09:41")
    expect [b, c].map(run => ann.get(run).text_at("start")) == [at("09:41"), at("09:31")]
  })
}

test "one tool can be blocked out while other work goes on" with scenarios {
  on_farm(farm, (admin, ann) => {
    accepted = block(admin, 0, at("09:30"), at("10:00"), tools: `{"sim":4}`)
    expect accepted.status() == 201 and accepted.json_at("tools") == `{"sim":4}`
    work = "/maintenance/{accepted.text_at("id")}"
    a = book(ann, 1, 45, promised: "10:00", tools: `{"sim":1}`)
    expect is_behind_only(ann.get(a), work)
    _ = book(ann, 1, 45, promised: "09:01", tools: `{"formal":1}`)
    refused = block(admin, 0, at("09:30"), at("10:00"), tools: `{"formal":2}`)
    expect is_refused(refused, 409, "capacity_promised")
    expect refused.text_at("earliest_start") == at("09:46")
    expect admin.delete(work).status() == 204 and ann.get(a).text_at("start") == at("09:01")
  })
}

test "a supply's tools replace the farm's, unless more are booked" with scenarios {
  on_farm(farm, (admin, ann) => {
    a = book(ann, 1, 60, promised: "09:01", tools: `{"sim":4}`)
    b = book(ann, 1, 30, promised: "10:01", tools: `{"sim":2}`)
    for tools in [`{"sim":3,"formal":9}`, `{"formal":2}`] {
      expect is_refused(set_supply(admin, 12, 2, tools), 409, "capacity_promised")
      expect ann.get("/supply").body == `{"machines":10,"licenses":2,"tools":{"formal":2,"sim":4}}`
    }

    expect set_supply(admin, 12, 2).body
      == `{"machines":12,"licenses":2,"tools":{"formal":2,"sim":4}}`
    expect set_supply(admin, 12, 2, `{"sim":6,"formal":0}`).json_at("tools") == `{"sim":6}`
    expect ann.get(b).text_at("start") == at("09:01")
    move_clock(1h)
    expect is_refused(set_supply(admin, 12, 2, `{}`), 409, "capacity_promised")
    move_clock(1m)
    expect set_supply(admin, 12, 2, `{}`).json_at("tools") == `{}`
    expect ann.get(a).json_at("tools") == `{"sim":4}`
  })
}

test "a removed tool doesn't count toward the 32" with scenarios {
  on_farm(farm, (admin, ann) => {
    run = book(ann, 1, 60, promised: "09:01", tools: `{"sim":4}`)
    _ = ann.post("{run}/cancel", "")
    expect set_supply(admin, 10, 2, naming(32, 1)).status() == 200
    _ = book(ann, 1, 60, promised: "09:01", tools: naming(32, 1))
    expect ann.get(run).json_at("tools") == `{"sim":4}`
  })
}

test "a run that asks for what the farm doesn't have is refused" with scenarios {
  on_farm(farm, (_, ann) => {
    expect is_refused(submit(ann, 1, 10, tools: `{"sim":5}`), 409, "exceeds_supply")
    unknown = submit(ann, 1, 10, tools: `{"sim":5,"synth":1,"lint":1}`)
    expect is_refused(unknown, 409, "unknown_tool") and unknown.text_at("tool") == "lint"
    expect is_refused(submit(ann, 0, 10, tools: `{"sim":0}`), 400, "needs_nothing")
    run = submit(ann, 0, 10, tools: `{"sim":1,"lint":0}`)
    expect run.text_at("promised_start") == at("09:01") and run.json_at("tools") == `{"sim":1}`
  })
}

test "a refusal for an unknown tool doesn't use up an idempotency key" with scenarios {
  on_farm(farm, (admin, ann) => {
    asker = ann.with_header("idempotency-key", "once")
    expect is_refused(submit(asker, 1, 10, tools: `{"lint":1}`), 409, "unknown_tool")
    _ = set_supply(admin, 10, 2, `{"lint":1}`)
    expect submit(asker, 1, 10, tools: `{"lint":1}`).status() == 201
  })
}

test "every route refuses tools of the wrong form" with scenarios {
  on_farm(farm, (admin, _) => {
    wrong: List<Text> = [
      `{"Sim":1}`,
      `{"":1}`,
      `{"sim":-1}`,
      `{"sim":1.5}`,
      `{"sim":1000001}`,
      `{"sim":null}`,
      `{"sim":1,"sim":2}`,
      naming(33, 0),
      naming(33, 1),
      "null",
      "[]",
      `[["sim",1]]`,
      `"sim"`,
    ]

    for tools in wrong {
      expect submit(admin, 1, 10, tools: tools).status() == 400
      expect block(admin, 1, at("10:00"), at("11:00"), tools: tools).status() == 400
      expect set_supply(admin, 10, 2, tools).status() == 400
    }
  })
}

test "what's booked has a step when only the tool changes, and survives a crash" with scenarios {
  on_farm(farm, (_, ann) => {
    _ = book(ann, 1, 10, promised: "09:01", tools: `{"sim":2}`)
    _ = book(ann, 1, 10, promised: "09:11", not_before: "09:11", tools: `{"formal":2}`)
    plan = ann.get("/plan")
    steps = List.filled_by(plan.int_at("booked.size"), i => plan.json_at("booked.{i}"))
    expect steps == [
      `{"from":"2027-03-01T09:00:00Z","machines":0,"licenses":0,"tools":{}}`,
      `{"from":"2027-03-01T09:01:00Z","machines":1,"licenses":0,"tools":{"sim":2}}`,
      `{"from":"2027-03-01T09:11:00Z","machines":1,"licenses":0,"tools":{"formal":2}}`,
      `{"from":"2027-03-01T09:21:00Z","machines":0,"licenses":0,"tools":{}}`,
    ]

    kill()
    start([])
    expect ann.get("/plan").body == plan.body
  })
}

test "when a tool is removed as a run asks for it, only one of them succeeds" with scenarios {
  on_farm(farm, (admin, ann) => {
    (run, removal) = simulate(
      only: [],
      () => tasks.all(
        () => submit(ann, 1, 10, tools: `{"sim":1}`),
        () => set_supply(admin, 10, 2, `{}`),
      ),
    )

    expect (run.status() == 201 and is_refused(removal, 409, "capacity_promised"))
      or (removal.status() == 200 and is_refused(run, 409, "unknown_tool"))
  })
}

// The release before tools saved these files in a scene, and gave this plan at 09:05. It has a
// running run, a waiting run and maintenance. The zeros at the end of state.1 are left off.
const old_files: [(Str, [u8])] = embed "before_tools/data/"
const old_plan: Str = embed "before_tools/plan.json"

test "a calendar that was saved before tools opens with the same plan, and can be given some"
    with scenarios {
  scenes.with_saved_data(old_files, () => {
    (admin, ann) = (scenes.log_in("root"), scenes.log_in("ann"))
    move_clock(5m)
    plan = ann.get("/plan").body
    expect plan.replace(`,"tools":{}`, "") == old_plan.trim()
    expect plan.count(`"tools":{}`) == old_plan.count(`"licenses":`)

    expect set_supply(admin, 10, 2, `{"sim":4}`).status() == 200
    run = book(ann, 1, 60, promised: "09:06", tools: `{"sim":4}`)
    kill()
    start([])
    expect ann.get(run).json_at("tools") == `{"sim":4}`
  })
}
