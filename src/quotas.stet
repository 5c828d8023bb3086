// Limits on how much a customer can store. Staff have none, so they can always answer.
import error
import server/db { Tx }
import server/row
import ./access { User }

const tickets_per_day = 1000
const entries_per_ticket = 1000

// This takes no lock, so requests that arrive together may go a few over.
pub fn check_new_ticket(edit tx: Tx, customer: User) {
  opened = row.required(
    tx.one<Int>("select count(*) from {access.tickets(customer)} where opened_at > now() - {24h}")
  )
  if opened >= tickets_per_day {
    fail error.new(
      429,
      "You can open at most {tickets_per_day} tickets in 24 hours.",
      code: "quota",
    )
  }
}

// A ticket's entries are its replies and its events.
pub fn check_new_entry(edit tx: Tx, customer: User, ticket_id: Int) {
  entries = row.required(tx.one<Int>("""
    select (select count(*) from {access.replies(customer)} where reply.ticket_id = {ticket_id})
      + (select count(*) from {access.clock_events(customer)} where clock_event.ticket_id = {ticket_id})
    """))
  if entries >= entries_per_ticket {
    fail error.conflict("This ticket is full. Please open another.", code: "quota")
  }
}
