import server/scenarios { anonymous, consistently, move_clock, set_disk_fault, wait }
import ./scenes { Disk, open_farm, path_of, set_disk, sign_up, submit, with_server }

with scenarios

fn health() -> Int { anonymous().get("/healthz").status() }

test "an idle farm is healthy just while its disk takes writes" {
  with_server(() => {
    expect health() == 200
    wait(10m)
    expect health() == 200
    set_disk_fault(each(:full, :error))
    wait(2m)
    expect health() == 503
    set_disk_fault(:ok)
    wait(2m)
    expect health() == 200
  })
}

type Event = nothing | clock_back | clock_ahead | refusal | booking

data Spell { disk: Disk, event: Event }

test "whatever else happens, two minutes on /healthz says whether a booking can be saved" (
  spells: [Spell; 3],
) {
  set_time_limit(120s)
  with_server(() => {
    (_, ann) = (open_farm(10, 0), sign_up("ann"))
    var has_worked = true
    for Spell { disk, event } in spells {
      set_disk(disk)
      match event {
        :nothing => {}
        :clock_back => move_clock(-2h)
        :clock_ahead => move_clock(2h)
        :refusal => { _ = submit(ann, machines: 11, minutes: 5) }
        :booking => { _ = submit(ann, machines: 1, minutes: 5) }
      }

      for _ in 0..4 {
        if has_worked and disk.takes_writes() { expect health() == 200 }
        wait(30s)
      }

      has_worked = disk.takes_writes()
      expect health() == if has_worked { 200 } else { 503 }
      expect (submit(ann, machines: 1, minutes: 5).status() == 201) == has_worked
    }
  })
}

test "a long reshuffle doesn't make /healthz fail" {
  scenes.with_turns_of(0, () => {
    (_, ann) = (open_farm(10, 0), sign_up("ann"))
    row = List.filled_by(200, _ => path_of(submit(ann, 10, minutes: 5)))
    set_disk_fault(:slow(800ms))  // So the turns take minutes.
    expect ann.post("{row[0]}/cancel", "").status() == 200
    expect consistently(2m, () => health() == 200)
    expect ann.get("/plan").json_at("is_offering") == "true"
  })
}
