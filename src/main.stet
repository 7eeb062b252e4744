// A calendar that promises starting times to test runs, and backfills the holes between them.
// NOTES.md lists what must always hold, and README.md says what makes sure of it.
import cores
import settings
import system
import server/auth
import server/config
import server/http
import server/members
import server/saved_state
import ./access
import ./accounts
import ./calendar { Calendar }
import ./health { Health, LastProbe }
import ./limits
import ./maintenance
import ./plan
import ./reshuffle
import ./retention
import ./runs
import ./state { database }
import ./supply
import ./timekeeper
import ./writes

// Nothing gets around the limits on a request's turn.
claim never uses Calendar.pull_forward except [reshuffle.take_turn, reshuffle.take_long_turn]
claim before reshuffle.take_long_turn(_) inside writes.one_at_a_time { true }

// No route is judged in a minute that hasn't been saved.
claim never uses saved_state.Database.write except [timekeeper.write]

fn add_routes(edit router: http.Router<Text>) {
  accounts.add_routes(edit router)
  maintenance.add_routes(edit router)
  plan.add_routes(edit router)
  runs.add_routes(edit router)
  supply.add_routes(edit router)
  router.background(() => timekeeper.keep_time())
  router.background(() => retention.forget_old_entries())
  router.background(() => reshuffle.finish_in_background())
  router.background(() => health.keep_probing())
  router.health("/healthz", () => health.can_save())
}

fn sign_in(request: http.SignInRequest) -> auth.SignIn<Text> {
  members.identify_caller(request, database.members())
}

const store_options = saved_state.Options {
  members: members.Options { max_sessions_per_member: limits.max_sessions_per_account },
}

fn main() {
  system.private_file_modes()  // so that this machine's other users can't read what it saves
  host = settings.host("HOST") else "127.0.0.1"
  port = settings.port("PORT") else 8080
  turn = reshuffle.turn_from_settings()
  http_config = http.Config {
    max_body: 65_536,
    logged_params: ["id"],
    staff_role: access.admin_role,
  }

  // Check the settings first, since opening the data may upgrade it, and that can't be undone.
  http_config.validate(host)
  with saved_state.Store = database.open(store_options),
      settings.Given = settings.give(turn),
      Health = LastProbe() {
    members.add_admin_from_env("ADMIN_NAME", "ADMIN_PASSWORD", database, role: access.admin_role)
    health.probe()
    cores.each(config.core_count(port), _ => {
      http.serve(
        host,
        port,
        http_config,
        sign_in,
        http.coded_errors,
        add_routes,
        store: database.upkeep(),
      )
    })
  }
}
