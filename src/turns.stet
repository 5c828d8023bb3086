// Locks that are granted in the order that they're asked for, and held until the transaction ends.
// A row's lock isn't: while it's shared, Postgres lets newcomers share it ahead of a waiting
// writer, who may then never get it.
import sql
import server/db { Tx }

// A request takes these in this order, and then its tickets' rows. There's one queue, whose id
// is 0.
pub type Subject = account | agent | queue | calendar

// Waits for whoever has asked to be alone with it.
pub fn share(edit tx: Tx, subject: Subject, id: Int) {
  _ = tx.one<Int>("select 1 from pg_advisory_xact_lock_shared({key(subject, id)})")
}

// Waits for all who have asked for it, and keeps out those who ask later.
pub fn wait_until_alone(edit tx: Tx, subject: Subject, id: Int) {
  _ = tx.one<Int>("select 1 from pg_advisory_xact_lock({key(subject, id)})")
}

type Key {}

// These locks belong to the whole database, which may have other installations in it.
fn key(subject: Subject, id: Int) -> sql.Fragment<Key> {
  "hashtextextended(current_schema() || ' ' || {subject.name}, {id})"
}
