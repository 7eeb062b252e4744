import server/scenarios { anonymous, move_clock }
import ./scenes { at, block, is_refused, open_farm, path_of, sign_up, submit, with_server }

with scenarios

test "the plan has everyone's runs in order of start, the maintenance, and what's booked when" {
  with_server(() => {
    (admin, ann, bo) = (open_farm(10, 4), sign_up("ann"), sign_up("bo"))
    _ = block(admin, machines: 10, start: at("12:00"), end: at("13:00"))
    _ = submit(ann, machines: 6, minutes: 59, licenses: 1)
    _ = submit(ann, machines: 10, minutes: 120)
    _ = submit(bo, machines: 2, minutes: 9)
    _ = bo.post("{path_of(submit(bo, machines: 1, minutes: 9))}/cancel", "")
    plan = bo.get("/plan")
    expect plan.text_at("now") == at("09:00") and plan.int_at("supply.machines") == 10
    expect List.filled_by(plan.int_at("runs.size"), i => plan.int_at("runs.{i}.number"))
      == [2, 4, 3]
    expect plan.int_at("maintenance.size") == 1
      and plan.text_at("maintenance.0.reason") == "repairs"

    booked = List.filled_by(plan.int_at("booked.size"), i => {
      (plan.text_at("booked.{i}.from"), plan.int_at("booked.{i}.machines"))
    })

    expect booked
      == [(at("09:00"), 0), (at("09:01"), 8), (at("09:10"), 6), (at("10:00"), 10), (at("13:00"), 0)]
    expect anonymous().get("/plan").status() == 401

    move_clock(90m)
    later = ann.get("/plan")
    expect later.int_at("runs.size") == 1 and later.text_at("runs.0.status") == "running"
    expect later.text_at("booked.0.from") == at("10:30") and later.int_at("booked.0.machines") == 10
  })
}

test "a waiting run says what it's short of, and who has that" {
  with_server(() => {
    (admin, ann, bo) = (open_farm(10, 4), sign_up("ann"), sign_up("bo"))
    _ = block(admin, machines: 5, start: at("09:01"), end: at("10:00"))
    first = submit(ann, machines: 0, minutes: 59, licenses: 3)
    expect first.text_at("waiting_for.reason") == "next_minute"

    for_licenses = submit(bo, machines: 1, minutes: 10, licenses: 2)
    expect for_licenses.text_at("waiting_for.reason") == "licenses"
    expect for_licenses.json_at("waiting_for.short_by") == `{"machines":0,"licenses":1,"tools":{}}`
    expect for_licenses.int_at("waiting_for.behind.size") == 1
    expect for_licenses.text_at("waiting_for.behind.0.id") == first.text_at("id")

    for_machines = submit(bo, machines: 7, minutes: 10)
    expect for_machines.text_at("waiting_for.reason") == "machines"
    expect for_machines.text_at("waiting_for.behind.0.kind") == "maintenance"
    expect submit(bo, 10, 10, licenses: 4).text_at("waiting_for.reason") == "machines_and_licenses"
    expect submit(bo, 1, 10, not_before: at("22:00")).text_at("waiting_for.reason") == "not_before"

    move_clock(1m)
    expect not ann.get(path_of(first)).contains("waiting_for")
  })
}

test "a run that's behind many others names the first five" {
  with_server(() => {
    _ = open_farm(7, 0)
    ann = sign_up("ann")
    for _ in 0..7 { _ = submit(ann, machines: 1, minutes: 10) }
    large = submit(ann, machines: 7, minutes: 10)
    expect large.int_at("waiting_for.behind.size") == 5
      and large.int_at("waiting_for.behind_count") == 7
  })
}

test "the plan for a tool that the farm doesn't have isn't found, whatever its name" {
  with_server(() => {
    admin = open_farm(10, 4, `{"sim":1,"formal":0}`)
    expect admin.get("/plan?tool=sim").status() == 200
    for tool in ["formal", "Sim", "", "sim%20", "machines", "licenses"] {
      expect is_refused(admin.get("/plan?tool={tool}"), 404, "unknown_tool")
    }
  })
}
