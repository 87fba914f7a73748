// A dig's finds register, on Postgres. Any number of copies can share the database.
//
// NOTES.md's rules that must always hold, by their numbers there, and what keeps each. A name with
// no file beside it is one of the database's rules, which DATABASE.md explains.
// 1. Only a confirmation or a check changes a written label: find_starts_as_written and
//    relabeling_is_confirmed_or_seen. The register then says just that: confirmed_label_is_written
//    and register_says_what_was_seen. A check's answer stands: box_check_is_final and
//    sighting_is_final.
// 2. No new label duplicates another: the claims in planning.stet, new_label_is_on_no_find,
//    issued_once, issued_label_is_kept_or_next, duplicate_is_relabeled and
//    shared_stray_is_relabeled.
// 3. No find is guessed into a layer, or placed by an unused number: the claims in sorting.stet,
//    find_is_where_it_belongs and placed_held_or_struck_out. The numbers that finds are sorted by
//    are kept: layers_number_is_on_record, numbering_is_only_marked, recorded_number_was_used and
//    numbering_is_never_forgotten.
// 4. A placed find whose label won't do is listed or missing, and no other is listed: the claims in
//    planning.stet, has_its_layers_number and new_label_is_correct. Nobody is sent to look for one
//    that's struck out: struck_out_is_not_missing.
// 5. Every old label leads to its find: written_label_is_kept, first_label_is_final,
//    label_is_only_confirmed_or_seen and label_is_never_forgotten.
// 6. Only a registrar changes a layer or places a find: those writes take a Registrar
//    (access.stet), and the claims on add_routes cover every route. Neither a check nor a new label
//    moves a find to another layer: find_is_where_it_belongs.
// 7. Only an account's latest token works: it has one token_hash, and admin_has_no_stored_token.
// 8. Nobody is told to overwrite a label in doubt without a fresh decision: the claims in
//    sorting.stet, find_is_where_it_belongs and new_label_is_correct.
// 9. Separating a layer straight after its merge restores the groups: this is only tested, in
//    merges.tests.

import cores
import keys
import settings
import system
import server/config
import server/db { Db, Tx }
import server/http
import ./access { Role }
import ./accounts
import ./checks
import ./corrections
import ./database
import ./finds
import ./layers
import ./relabeling
import ./review
import ./unused

// What an assistant may change.
spec fn is_assistants_work(route: Str) -> Bool {
  route == "POST /finds"
    or route == "PUT /finds/:id/box"
    or route == "POST /finds/:id/confirm"
    or route == "POST /box-checks"
}

fn add_routes(edit router: http.Router<Text>) {
  // Every other route that changes anything is for registrars.
  claim before http.Router.adds(_, route, _) {
    if route.writes { (route.entry is :staff) != is_assistants_work(route.text) }
  }

  // A stranger can only ask whether the server is up.
  claim before http.Router.adds(_, route, _) {
    route.entry is :staff | :credential or route.text == "GET /healthz"
  }

  accounts.add_routes(edit router)
  layers.add_routes(edit router)
  finds.add_routes(edit router)
  corrections.add_routes(edit router)
  unused.add_routes(edit router)
  relabeling.add_routes(edit router)
  checks.add_routes(edit router)
  review.add_routes(edit router)
  router.health("/healthz", () => true)
}

// HOSTS lists the names that the server answers to, and DATABASE_URL names the database.
fn main() {
  system.private_file_modes()  // so that this machine's other users can't read what it saves
  host = settings.host("HOST") else "127.0.0.1"
  port = settings.port("PORT") else 8080
  admin_token = Keys.get("ADMIN_TOKEN") else fail config.invalid("ADMIN_TOKEN", "it isn't set")
  if not keys.has_min_size(admin_token, 16) {
    fail config.invalid("ADMIN_TOKEN", "it's under 16 bytes, so it could be guessed")
  }

  http_config = http.Config { max_body: 65_536, staff_role: Int(Role.registrar) }

  // Check the settings first, since a migration can't be undone.
  http_config.validate(host)

  // Transactions behave as if they ran one at a time, across all copies of the server. So what a
  // handler has checked is still true when it commits.
  var opened = db.open_from_settings(db.all_serializable())

  // A correction conflicts with every find that's registered while it runs, so a large one can only
  // finish if other writes wait for it. They wait for up to half of a request's 30 seconds.
  opened.max_write_pause = 15s
  opened.migrate<database.Migrations>()

  // Up to four cores serve requests. They share what's created above, and the database's
  // connections. Each has its own copy of anything that's created inside this call.
  cores.each(config.core_count(port), _ => {
    with Db = opened {
      http.serve(
        host,
        port,
        http_config,
        request => access.sign_in(request, admin_token),
        http.json_errors,
        add_routes,
      )
    }
  })
}
