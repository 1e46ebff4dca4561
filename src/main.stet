// A help center's search, where changes are rehearsed before they're released. NOTES.md lists the
// rules that must always hold.
import cores
import settings
import system
import server/auth
import server/config
import server/http
import server/members
import server/saved_state
import ./accounts
import ./drafts
import ./previews
import ./public
import ./records
import ./releases
import ./searches
import ./state { admin_role, database }
import ./takedowns
import ./tuning

fn add_routes(edit router: http.Router<Text>) {
  public.add_routes(edit router)
  accounts.add_routes(edit router)
  drafts.add_routes(edit router)
  tuning.add_routes(edit router)
  searches.add_routes(edit router)
  previews.add_routes(edit router)
  releases.add_routes(edit router)
  takedowns.add_routes(edit router)
  records.add_routes(edit router)
  router.health("/healthz", () => true)
}

fn sign_in(request: http.SignInRequest) -> auth.SignIn<Text> {
  members.identify_caller(request, database.members())
}

pub fn main() {
  system.private_file_modes()  // so that this machine's other users can't read the drafts
  host = settings.host("HOST") else "127.0.0.1"
  port = settings.port("PORT") else 8080
  http_config = http.Config { max_body: 65_536, staff_role: admin_role, logged_params: ["id"] }

  // Check the settings first, since opening the data may upgrade it, and that can't be undone.
  http_config.validate(host)

  // A takedown rewrites any number of pins in one change. Every other write has limits of its own.
  options = saved_state.Options { max_change_bytes: system.no_limit }
  with saved_state.Store = database.open(options) {
    members.add_admin_from_env("ADMIN_NAME", "ADMIN_PASSWORD", database, admin_role)
    cores.each(config.core_count(port), _ => {
      http.serve(
        host,
        port,
        http_config,
        sign_in,
        http.coded_errors,
        add_routes,
        store: database.upkeep(),
      )
    })
  }
}
