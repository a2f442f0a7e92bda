// Starts the server, which embeds the built page. Its settings are HOST, PORT, HOSTS, DATA,
// STET_BEHIND_PROXY, ADMIN_EMAIL, ADMIN_PASSWORD and those in mail_settings.stet.

import cores
import settings
import system
import server/backend
import server/built_page
import server/compression
import server/config
import server/earlier_pages
import server/http
import server/private_rows
import server/saved_state
import ./access
import ./attempts
import ./authoring
import ./coursework
import ./examples
import ./gradebook
import ./people
import ./practice
import ./results
import ./routes
import ./state { database }
import ./tutor/generator
import ./tutor/habit
import ./tutor/version_search

// No other code can look inside a saved answer or a round of practice. The rules only do so to
// check a change, and send nothing.
claim never uses private_rows.read_as except [access.picks, access.own_round, state.State.rules]

// Every solution starts from habit.of_policy, so a route can't send one until it's listed here.
claim never uses habit.of_policy except [
  // Each of these claims that it only judges picks that the student has saved.
  attempts.mine, attempts.answer, coursework.mine, practice.current, practice.answer,

  // Each of these claims that it only solves anything for an instructor.
  authoring.preview, gradebook.of_class, results.of_exercise, results.of_student,

  // These solve a fixed example, or keep the solution to themselves.
  examples.list, generator.revealing_problem, version_search.draw, state.State.rules,
]

fn main() {
  system.private_file_modes()  // so that this machine's other users can't read what it saves
  host = settings.host("HOST") else "127.0.0.1"
  port = settings.port("PORT") else 8080
  routes.config().validate(host)  // so that a bad setting stops it before it upgrades the data
  var page = built_page.load()
  with saved_state.Store = database.open(state.store_options) {
    // After a deploy, a returning visitor then downloads only what has changed in the scripts.
    earlier_pages.remember(edit page, database.upload_folder().path)
    people.add_first_admin()

    // Up to four cores serve requests, and share the store.
    cores.each(config.core_count(port), _ => {
      http.serve(
        host,
        port,
        routes.config(),
        routes.identify,
        backend.error_response,
        store: database.upkeep(),
        router => {
          routes.add(edit router)

          router.public_page("GET /*", page)
          router.health("/healthz", () => true)
        },
        order: compression.Gzipped(),
      )
    })
  }
}
