// A service that imports contact spreadsheets, and can withdraw any one import later.
import cores
import semaphore
import settings
import system
import server/auth
import server/config
import server/http
import server/members
import server/saved_state
import ./access { Role }
import ./accounts
import ./contact_routes
import ./import_routes
import ./room
import ./row_routes
import ./state { database }
import ./undo_routes

// Whichever route disables an account, it has just asked access.stet about that account.
claim before members.disable(_, id, _, _) inside saved_state.Database.write {
  access.permit_disabling(_, id) returned _
}

fn add_routes(edit router: http.Router<Text>) {
  accounts.add_routes(edit router)
  contact_routes.add_routes(edit router)
  import_routes.add_routes(edit router)
  row_routes.add_routes(edit router)
  undo_routes.add_routes(edit router)
  router.health("/healthz", () => true)
}

fn sign_in(request: http.SignInRequest) -> auth.SignIn<Text> {
  members.identify_caller(request, database.members())
}

pub fn main() {
  system.private_file_modes()  // so that this machine's other users can't read what it saves
  host = settings.host("HOST") else "127.0.0.1"
  port = settings.port("PORT") else 8080
  http_config = http.Config {
    max_body: 65_536,
    staff_role: Role.administrator.rank,
    logged_params: ["id"],
  }

  // Check the settings first, since opening the data may upgrade it, and that can't be undone.
  http_config.validate(host)
  with saved_state.Store = database.open(), room.Turns = semaphore.Semaphore.new(1) {
    members.add_admin_from_env("OWNER_NAME", "OWNER_PASSWORD", database, Role.owner.rank)
    cores.each(config.core_count(port), _ => {
      http.serve(
        host,
        port,
        http_config,
        sign_in,
        http.coded_errors,
        add_routes,
        store: database.upkeep(),
      )
    })
  }
}
