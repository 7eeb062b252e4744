import server/scenarios { anonymous, set_disk_fault, wait }
import ./scenes { with_server }

with scenarios

fn health() -> Int { anonymous().get("/healthz").status() }

test "an idle farm is healthy just while its disk takes writes" {
  with_server(() => {
    expect health() == 200
    wait(10m)
    expect health() == 200
    set_disk_fault(each(:full, :error))
    wait(2m)
    expect health() == 503
    set_disk_fault(:ok)
    wait(2m)
    expect health() == 200
  })
}
