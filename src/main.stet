// A service that tracks support tickets against contracted response times. Any number of copies can
// share the database. NOTES.md lists the rules that must always hold.

import cores
import keys
import settings
import system
import server/config
import server/db { Db }
import server/http
import ./access { Credential }
import ./accounts
import ./actions
import ./agents
import ./calendars
import ./contracts
import ./customers
import ./database
import ./events
import ./holidays
import ./queue
import ./readings
import ./replies
import ./report
import ./server_time
import ./tickets

// ## Rules for every route, including any that's added later

// Only these functions write to the database.
claim never uses Db.write except [
  accounts.add_account,
  accounts.set_token,
  agents.save_away,
  agents.set_max_open,
  calendars.add_calendar,
  contracts.add_contract,
  customers.add_customer,
  events.add,
  holidays.delete,
  holidays.insert,
  replies.add,
  tickets.insert,
  tickets.save,
]

// Whatever affects a clock is saved from a function whose claims say what it saves.
claim never uses events.add except [tickets.open_ticket, actions.perform]
claim never uses tickets.insert except [tickets.open_ticket]
claim never uses tickets.save except [actions.perform, holidays.move_deadlines]
claim never uses agents.save_away except [agents.set_away]
claim never uses queue.try_to_take except [queue.take_next]
claim never uses holidays.insert except [holidays.add_holiday]
claim never uses holidays.delete except [holidays.remove_holiday]
claim never uses replies.add except [tickets.open_ticket, replies.reply_to_ticket]

claim never uses actions.perform except [
  actions.add_routes,
  agents.unassign_open_tickets,
  queue.try_to_take,
  replies.reply_to_ticket,
]

// A route that only reads has to take the time before any of its rows. Each of these claims that.
claim never uses server_time.before_reading except [
  queue.list_queue,
  readings.show_clock,
  report.missed_deadlines,
  tickets.list_tickets,
  tickets.show_ticket,
]

// Only a change may take it later.
claim never uses server_time.now except [
  actions.add_routes,
  actions.perform,
  holidays.add_holiday,
  holidays.remove_holiday,
  queue.take_next,
  server_time.before_reading,
  tickets.open_ticket,
]

// ## The server

fn add_routes(edit router: http.Router<Credential>) {
  accounts.add_routes(edit router)
  agents.add_routes(edit router)
  customers.add_routes(edit router)
  calendars.add_routes(edit router)
  contracts.add_routes(edit router)
  tickets.add_routes(edit router)
  replies.add_routes(edit router)
  readings.add_routes(edit router)
  events.add_routes(edit router)
  actions.add_routes(edit router)
  queue.add_routes(edit router)
  holidays.add_routes(edit router)
  report.add_routes(edit router)
  router.health("/healthz", () => true)
}

// HOSTS lists the names that the server answers to, and DATABASE_URL names the database.
fn main() {
  system.private_file_modes()  // so that this machine's other users can't read what it saves
  host = settings.host("HOST") else "127.0.0.1"
  port = settings.port("PORT") else 8080
  admin_token = Keys.get("ADMIN_TOKEN") else fail config.invalid("ADMIN_TOKEN", "it isn't set")
  if not keys.has_min_size(admin_token, 16) {
    fail config.invalid("ADMIN_TOKEN", "it's under 16 bytes, so it could be guessed")
  }

  // The longest message fits, even with every character escaped.
  http_config = http.Config { max_body: 256 * 1024 }

  // Check the settings first, since a migration can't be undone.
  http_config.validate(host)

  // At this level, a handler has to lock a row before it acts on what it has read there.
  var opened = db.open_from_settings(db.all_read_committed())
  opened.migrate<database.Migrations>()

  // Up to four cores serve requests. They share what's created above, and the database's
  // connections. Each has its own copy of anything that's created inside this call.
  cores.each(config.core_count(port), _ => {
    with Db = opened {
      http.serve(
        host,
        port,
        http_config,
        request => access.sign_in(request, admin_token),
        http.json_errors,
        add_routes,
      )
    }
  })
}
