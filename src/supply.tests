import server/scenarios { anonymous, kill, start }
import ./scenes { at, is_refused, open_farm, path_of, set_supply, sign_up, submit, with_server }

with scenarios

test "an administrator sets the supply, and every member sees it, even after a crash" {
  with_server(() => {
    ann = sign_up("ann")
    expect ann.get("/supply").body == `{"machines":0,"licenses":0,"tools":{}}`
    _ = open_farm(10, 4)
    kill()
    start([])
    expect ann.get("/supply").body == `{"machines":10,"licenses":4,"tools":{}}`
    expect anonymous().get("/supply").status() == 401
  })
}

test "an engineer can't set the supply, and nobody can set one out of range" {
  with_server(() => {
    admin = open_farm(10, 4)
    expect set_supply(sign_up("ann"), 20, 4).status() == 403
    expect set_supply(admin, -1, 4).status() == 400
    expect set_supply(admin, 10, 1_000_001).status() == 400
  })
}

test "the supply can shrink to what's booked, and no further" {
  with_server(() => {
    admin = open_farm(10, 4)
    _ = submit(sign_up("ann"), machines: 6, minutes: 30, licenses: 2, not_before: at("22:00"))
    expect is_refused(set_supply(admin, 5, 4), 409, "capacity_promised")
    expect is_refused(set_supply(admin, 10, 1), 409, "capacity_promised")
    expect set_supply(admin, 6, 2).status() == 200
  })
}

test "a larger supply pulls the waiting runs forward" {
  with_server(() => {
    (admin, ann) = (open_farm(10, 1), sign_up("ann"))
    _ = submit(ann, machines: 1, minutes: 30, licenses: 1)
    waiting = path_of(submit(ann, machines: 1, minutes: 30, licenses: 1))
    _ = set_supply(admin, 10, 2)
    expect ann.get(waiting).text_at("start") == at("09:01")
  })
}
