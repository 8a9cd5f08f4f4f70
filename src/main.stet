// An HTTP service that routes returned goods to where they recover the most money. Any number of
// copies can share the database. database.stet has the tables, and access.stet says who may do
// what. NOTES.md lists what must never happen, and README.md says what stops each of those things.

import cores
import keys
import settings
import system
import server/config
import server/db { Db, Tx }
import server/http
import ./access { Role }
import ./accounts
import ./allowances
import ./bench
import ./borrowings
import ./database
import ./history
import ./ledger
import ./planner
import ./plans
import ./products
import ./replans
import ./reports
import ./requests
import ./unit
import ./units
import ./vendors

// Only a ledger routes a unit or moves an accessory, and only `planner.follow` makes a ledger.
claim never uses unit.Unit.route except [ledger.Ledger.route]
claim never uses unit.Unit.lend except [ledger.Ledger.lend]
claim never uses ledger.Ledger.new except [planner.follow]

fn add_routes(edit router: http.Router<Text>) {
  accounts.add_routes(edit router)
  vendors.add_routes(edit router)
  products.add_routes(edit router)
  units.add_routes(edit router)
  history.add_routes(edit router)
  allowances.add_routes(edit router)
  bench.add_routes(edit router)
  plans.add_routes(edit router)
  replans.add_routes(edit router)
  borrowings.add_routes(edit router)
  reports.add_routes(edit router)
  router.health("/healthz", () => true)
}

const inputs = accounts.inputs
  + vendors.inputs
  + products.inputs
  + units.inputs
  + history.inputs
  + allowances.inputs
  + bench.inputs
  + replans.inputs
  + borrowings.inputs
  + reports.inputs

// HOSTS lists the names that the server answers to, and DATABASE_URL names the database.
fn main() {
  system.private_file_modes()  // so that this machine's other users can't read what it saves
  host = settings.host("HOST") else "127.0.0.1"
  port = settings.port("PORT") else 8080
  admin_token = Keys.get("ADMIN_TOKEN") else fail config.invalid("ADMIN_TOKEN", "it isn't set")
  if not keys.has_min_size(admin_token, 16) {
    fail config.invalid("ADMIN_TOKEN", "it's under 16 bytes, so it could be guessed")
  }

  http_config = http.Config { max_body: requests.max_body, staff_role: Int(Role.manager) }

  // Check the settings first, since a migration can't be undone.
  http_config.validate(host)

  // Writes take turns by a lock (`access.Turn`), and each has to see what was saved while it
  // waited.
  var opened = db.open_from_settings(db.all_read_committed())

  // A plan is worked out inside its transaction, which can take a few seconds. But a connection
  // that goes silent keeps the lock for this long, so it has to be well under a waiting request's
  // 30 s.
  opened.idle_transaction_timeout = 15s
  opened.migrate<database.Migrations>()

  // Up to four cores serve requests. They share what's created above, and the database's
  // connections. Each has its own copy of anything that's created inside this call
  // (`stet doc SERVICE.cores`).
  cores.each(config.core_count(port), _ => {
    with Db = opened {
      http.serve(
        host,
        port,
        http_config,
        request => access.sign_in(request, admin_token),
        http.json_errors,
        add_routes,
        order: requests.KnownNamesOnly { routes: inputs },
      )
    }
  })
}
