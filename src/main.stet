// A service that combines delegations' edits to a fisheries measure into one bracketed text.
//
// NOTES.md lists the rules that must always hold. A version is cut into words (words.stet) and
// compared with the draft (compare.stet, agreed_text.stet), and everyone's edits are combined
// (pooling.stet, insertions.stet, brackets.stet, continuity.stet). opening.stet and spacing.stet
// see to the spaces at the start. paragraph.stet has the rules for support and closing, and
// packages.stet has those for agreeing several brackets together. access.stet says who may do what,
// and state.stet checks every change before it's saved, with conduct.stet, package_conduct.stet,
// joining.stet and roll.stet.

import cores
import settings
import system
import server/auth
import server/config
import server/http
import server/members
import server/private_rows
import server/saved_state
import ./access
import ./accounts
import ./measure_routes
import ./package_routes
import ./paragraph_routes
import ./privacy
import ./state { database }

// A stored row can be read only for someone who has a seat at its measure, or by the store's rules.
claim never uses private_rows.read_as except [access.viewer_for, state.State.rules]

fn add_routes(edit router: http.Router<Text>) {
  accounts.add_routes(edit router)
  measure_routes.add_routes(edit router)
  paragraph_routes.add_routes(edit router)
  package_routes.add_routes(edit router)
  router.health("/healthz", () => true)
}

fn sign_in(request: http.SignInRequest) -> auth.SignIn<Text> {
  members.identify_caller(request, database.members())
}

fn main() {
  system.private_file_modes()  // so that this machine's other users can't read what it saves
  host = settings.host("HOST") else "127.0.0.1"
  port = settings.port("PORT") else 8080
  http_config = http.Config { max_body: 65_536, logged_params: ["id", "number"] }

  // Check the settings first, since opening the data may upgrade it, and that can't be undone.
  http_config.validate(host)

  // Closing a package saves up to 50 paragraphs, and each can take several megabytes.
  with saved_state.Store = database.open(saved_state.Options { max_change_bytes: 512 << 20 }) {
    cores.each(config.core_count(port), _ => {
      http.serve(
        host,
        port,
        http_config,
        sign_in,
        http.coded_errors,
        add_routes,
        store: database.upkeep(),
      )
    })
  }
}
