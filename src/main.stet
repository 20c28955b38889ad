// A service that combines delegations' edits to a fisheries measure into one bracketed text.
//
// NOTES.md lists the rules that must always hold. The files, from the requests inwards:
//
// Requests
// - accounts, measure_routes, paragraph_routes and package_routes have the routes.
// - access says who may see and do what, and paging how a long list is sent.
//
// What's stored
// - state has the tables, whose rows are in measure, paragraph, packages and roll.
// - support and closing are the parts of paragraph that say who accepts what, and what closes.
//
// From a delegation's text to brackets
// - submission has the steps that turn a text into edits, which edits defines.
// - words cuts a text into words, and compare and anchors find how two wordings differ.
// - agreed_text and revision compare a version with the text as agreed so far.
// - rejected_words refuses what was struck out or turned down.
// - pooling and insertions give the same proposal the same shape, whoever makes it.
// - brackets combines everyone's edits, and continuity carries ids and endorsements over.
// - up_to_date brings a version up to date with what has been agreed.
// - opening sees to the spaces at a paragraph's start.
//
// From brackets to a reply
// - printing writes the text for people. layout and spacing give the parts for programs.
// - views puts them in a reply, and privacy proves that an observer's doesn't depend on names.
//
// What checks each change before it's saved
// - rules has a function for each of the store's rules. They ask conduct, package_conduct, joining
//   and roll, which mustn't share the logic of the code that they check.
//
// x.tests has the tests of x.stet. What they share is in paragraph_helpers and server_helpers.

import cores
import settings
import system
import server/auth
import server/config
import server/http
import server/members
import server/private_rows
import server/saved_state
import ./access
import ./accounts
import ./measure_routes
import ./package_routes
import ./paragraph_routes
import ./privacy
import ./state { database }

// A stored row can be read only for someone who has a seat at its measure, or by the store's rules.
claim never uses private_rows.read_as except [access.viewer_for, state.State.rules]

fn add_routes(edit router: http.Router<Text>) {
  accounts.add_routes(edit router)
  measure_routes.add_routes(edit router)
  paragraph_routes.add_routes(edit router)
  package_routes.add_routes(edit router)
  router.health("/healthz", () => true)
}

fn sign_in(request: http.SignInRequest) -> auth.SignIn<Text> {
  members.identify_caller(request, database.members())
}

fn main() {
  system.private_file_modes()  // so that this machine's other users can't read what it saves
  host = settings.host("HOST") else "127.0.0.1"
  port = settings.port("PORT") else 8080
  http_config = http.Config { max_body: 65_536, logged_params: ["id", "number"] }

  // Check the settings first, since opening the data may upgrade it, and that can't be undone.
  http_config.validate(host)

  // Closing a package saves up to 50 paragraphs, and each can take several megabytes.
  with saved_state.Store = database.open(saved_state.Options { max_change_bytes: 512 << 20 }) {
    cores.each(config.core_count(port), _ => {
      http.serve(
        host,
        port,
        http_config,
        sign_in,
        http.coded_errors,
        add_routes,
        store: database.upkeep(),
      )
    })
  }
}
