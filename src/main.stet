// Remote service windows: lets a machine builder's technicians into a customer's machine.
// NOTES.md lists the rules that must always hold.

import cores
import settings
import system
import server/auth
import server/config
import server/http
import server/jobs
import server/members
import server/saved_state
import ./accounts
import ./changes
import ./clock
import ./commands
import ./control
import ./device
import ./machines
import ./owners
import ./privacy
import ./state { admin_role, database }
import ./technicians
import ./windows

fn add_routes(edit router: http.Router<Text>) {
  accounts.add_routes(edit router)
  technicians.add_routes(edit router)
  owners.add_routes(edit router)
  machines.add_routes(edit router)
  windows.add_routes(edit router)
  commands.add_routes(edit router)
  changes.add_routes(edit router)
  device.add_routes(edit router)
  router.health("/healthz", () => true)
  add_timers(edit router)
}

// Every decision checks the time itself. These save a lapse even if no request comes.
fn add_timers(edit router: http.Router<Text>) {
  router.background(() => {
    jobs.when_due(
      database,
      s => s.machines.times(it => it.goes_stale),
      (state, tx, id) => { control.catch_up(edit state, id, tx.now) },
    )
  })

  router.background(() => {
    jobs.when_due(
      database,
      s => s.windows.times(it => it.ends),
      (state, tx, id) => {
        tx.allow_when_full()
        control.close_window(edit state, id, :expired, tx.now)
      },
    )
  })

  router.background(clock.watch)
}

fn sign_in(request: http.SignInRequest) -> auth.SignIn<Text> {
  members.identify_caller(request, database.members())
}

// HOSTS lists the names that the server answers to, and DATA is the folder for its data.
fn main() {
  system.private_file_modes()  // so that this machine's other users can't read what it saves
  host = settings.host("HOST") else "127.0.0.1"
  port = settings.port("PORT") else 8080

  http_config = http.Config {
    max_body: 65_536,
    staff_role: admin_role,
    logged_params: ["id"],  // The log shows each write's :id, so it mustn't be a secret.
  }

  // Check the settings first, since opening the data may upgrade it, and that can't be undone.
  http_config.validate(host)
  with saved_state.Store = database.open() {
    members.add_admin_from_env("ADMIN_NAME", "ADMIN_PASSWORD", database, admin_role)
    cores.each(config.core_count(port), _ => {
      http.serve(
        host,
        port,
        http_config,
        sign_in,
        http.coded_errors,
        add_routes,
        store: database.upkeep(),
      )
    })
  }
}
