// A committee's agendas, on Postgres. Any number of copies can share the database. NOTES.md lists
// the rules that must always hold.

import cores
import keys
import settings
import system
import server/config
import server/db { Db }
import server/http
import ./absences
import ./access
import ./actions
import ./agendas
import ./database
import ./history
import ./items
import ./meetings
import ./members
import ./minutes
import ./papers
import ./plan_store
import ./make_room_route
import ./topics

// Only these handlers write to the tables that the plan is loaded from. Before you add one, have it
// claim `plan_store.ends_by_refiling`, as they do.
claim never uses access.Officer.meetings except [
  meetings.add_meeting,
  meetings.change_length,
  meetings.cancel,
  meetings.combine,
  minutes.write_minutes,
]

claim never uses access.Officer.items except [
  items.add_item,
  items.edit_item,
  items.withdraw,
  topics.merge,
  minutes.write_minutes,
]

claim never uses access.Officer.prerequisites except [items.add_item, items.edit_item]

claim never uses access.Contributor.absences_of except [
  absences.add_absence,
  absences.remove_absence,
]

// Only these save a plan, and each claims that it started from the one that it loaded.
claim never uses plan_store.save_refiled except [
  plan_store.move_and_refile,
  make_room_route.make_room,
]

fn add_routes(edit router: http.Router<Text>) {
  members.add_routes(edit router)
  meetings.add_routes(edit router)
  topics.add_routes(edit router)
  items.add_routes(edit router)
  agendas.add_routes(edit router)
  make_room_route.add_routes(edit router)
  absences.add_routes(edit router)
  papers.add_routes(edit router)
  actions.add_routes(edit router)
  minutes.add_routes(edit router)
  history.add_routes(edit router)
  router.health("/healthz", () => true)
}

// HOSTS lists the names that the server answers to, and DATABASE_URL names the database.
fn main() {
  system.private_file_modes()  // so that this machine's other users can't read what it saves
  host = settings.host("HOST") else "127.0.0.1"
  port = settings.port("PORT") else 8080
  admin_token = Keys.get("ADMIN_TOKEN") else fail config.invalid("ADMIN_TOKEN", "it isn't set")
  if not keys.has_min_size(admin_token, 16) {
    fail config.invalid("ADMIN_TOKEN", "it's under 16 bytes, so it could be guessed")
  }

  // With every quota full, refiling can compute for longer than the usual limit allows.
  http_config = http.Config { max_body: 65_536, cpu: 3s, staff_role: access.admin_rank }

  // Check the settings first, since a migration can't be undone.
  http_config.validate(host)

  // What a handler has checked is still true when it commits, because of the lock that admits its
  // caller (`lock_committee` in access.stet).
  var opened = db.open_from_settings(db.all_read_committed())
  opened.migrate<database.Migrations>()

  // Up to four cores serve requests. They share what's created above, and the database's
  // connections. Each has its own copy of anything that's created inside this call.
  cores.each(config.core_count(port), _ => {
    with Db = opened {
      http.serve(
        host,
        port,
        http_config,
        request => access.sign_in(request, admin_token),
        http.json_errors,
        add_routes,
      )
    }
  })
}
