// Turns a bank's private fault timelines into public notices and availability figures. The routes
// are in api/, and the stored data is in state.stet. NOTES.md has the rules that must always hold.

import cores
import settings
import system
import server/auth
import server/config
import server/http
import server/members
import server/saved_state
import ./access { Role }
import ./api/accounts
import ./api/payment_types
import ./api/refusals
import ./api/systems
import ./api/maps
import ./api/faults
import ./api/maintenance
import ./api/releases
import ./api/notices
import ./api/availability
import ./privacy
import ./state { database }

fn add_routes(edit router: http.Router<Text>) {
  // A new public route has to be added to the proof in privacy.stet.
  claim before http.Router.adds(_, route, _) {
    route.entry is :credential | :staff or privacy.is_public(route.text)
  }

  accounts.add_routes(edit router)
  payment_types.add_routes(edit router)
  systems.add_routes(edit router)
  maps.add_routes(edit router)
  faults.add_routes(edit router)
  maintenance.add_routes(edit router)
  releases.add_routes(edit router)
  notices.add_routes(edit router)
  availability.add_routes(edit router)
  router.health("/healthz", () => true)
}

fn sign_in(request: http.SignInRequest) -> auth.SignIn<Text> {
  members.identify_caller(request, database.members())
}

fn main() {
  system.private_file_modes()  // so that this machine's other users can't read what it saves
  host = settings.host("HOST") else "127.0.0.1"
  port = settings.port("PORT") else 8080
  http_config = http.Config {
    max_body: 65_536,
    staff_role: Role.admin.number,
    logged_params: ["id"],  // The log shows each write's :id, so it mustn't be a secret.
  }

  // Check the settings first, since opening the data may upgrade it, and that can't be undone.
  http_config.validate(host)
  with saved_state.Store = database.open() {
    role = access.next_admin_number(database.members().list().items)
    members.add_admin_from_env("ADMIN_NAME", "ADMIN_PASSWORD", database, role)
    cores.each(config.core_count(port), _ => {
      http.serve(
        host,
        port,
        http_config,
        sign_in,
        refusals.respond,
        add_routes,
        store: database.upkeep(),
      )
    })
  }
}
