// What the Player Knows: a service that finds the lines of a branching story that mention a fact
// which the player may not have learned. NOTES.md lists the rules that must always hold.

import cores
import keys
import settings
import system
import server/config
import server/db { Db, Tx }
import server/http
import server/owned
import ./access { Role }
import ./accounts
import ./choices
import ./database
import ./facts
import ./members
import ./reports
import ./scenes
import ./stories
import ./turns

// No route writes until the caller has passed as a writer or an owner in the same transaction,
// unless they're creating a story, leaving one, or are staff at work on accounts.
claim before Db.write() inside db.change {
  access.Member.as_writer returned _
    or access.Member.as_owner returned _
    or access.new_story returned _
    or access.Member.leave returned _
    or access.accounts_for_staff returned _
}

// Nor does one write until the caller's token has been checked again in that transaction.
claim before Db.write() inside db.change { access.check_token returned _ }

// These reach rows without a membership, so they're only for accounts.
claim never uses owned.Whole.for_staff except [access.accounts_for_staff]
claim never uses owned.Whole.any_owner_read except [access.has_account]
claim never uses http.owner_for except [access.Staff.lock_account]

// Work that can take seconds has to wait its account's turn.
claim never uses http.Request.compute except [turns.report]

fn add_routes(edit router: http.Router<access.Bearer>) {
  accounts.add_routes(edit router)
  stories.add_routes(edit router)
  members.add_routes(edit router)
  scenes.add_routes(edit router)
  choices.add_routes(edit router)
  facts.add_routes(edit router)
  reports.add_routes(edit router)
  router.health("/healthz", () => true)
}

// HOSTS lists the names that the server answers to, and DATABASE_URL names the database.
fn main() {
  system.private_file_modes()  // so that this machine's other users can't read what it saves
  host = settings.host("HOST") else "127.0.0.1"
  port = settings.port("PORT") else 8080
  admin_token = Keys.get("ADMIN_TOKEN") else fail config.invalid("ADMIN_TOKEN", "it isn't set")
  if not keys.has_min_size(admin_token, 16) {
    fail config.invalid("ADMIN_TOKEN", "it's under 16 bytes, so it could be guessed")
  }

  http_config = http.Config { max_body: 131_072, staff_role: Int(Role.staff) }

  // Check the settings first, since a migration can't be undone.
  http_config.validate(host)

  // A change to a story locks it first (see access.stet), so its writers take turns.
  var opened = db.open_from_settings(db.all_read_committed())
  opened.migrate<database.Migrations>()

  cores.each(config.core_count(port), _ => {
    with Db = opened {
      http.serve(
        host,
        port,
        http_config,
        request => access.sign_in(request, admin_token),
        http.json_errors,
        add_routes,
      )
    }
  })
}
