// Who is calling, and which rows they may reach. The tables' lines are private to this module, so
// every statement has to take its rows from one of these functions.

import error
import json { Json }
import keys
import sql { Row }
import server/auth
import server/db { Tx }
import server/http { SignedIn }
import server/row
import server/row_ids
import server/tables
import server/verbs
import ./turns
import ./workflow { Side }

// ## Callers

// In order of rank, since the library knows a role by its number.
pub type Role = customer | agent | manager
pub Role is Json
pub Role is Row

// The first migration adds this account, which is a manager's.
const admin_id = 1

// What a request signed in with. The admin's token is a setting. Every other is stored, as its
// hash.
pub type Credential { account_id: Int, token_hash: [u8; 32]? }

fn Credential.account_name(self) -> Text { "{@account_id}" }

data TokenOwner is Row { id: Int, role: Role }

pub fn sign_in(request: http.SignInRequest, admin_token: keys.Key) -> auth.SignIn<Credential> {
  proof = auth.verify_key("ADMIN_TOKEN", request.bearer(), admin_token) catch e {
    return auth.key_unavailable(e)
  }

  if proof is not none {
    return auth.by_proof_lookup_with_id(
      proof,
      _ => :found(Credential { account_id: admin_id, token_hash: none }, Int(Role.manager)),
      credential => credential.account_name(),
    )
  }

  auth.by_hash_with_id(request.bearer(), look_up_token, credential => credential.account_name())
}

fn look_up_token(take hash: [u8; 32]) -> auth.LookupResult<Credential> {
  owner = Accounts.whole().find_by_token<TokenOwner>("token_hash", hash) else return :unknown
  :found(Credential { account_id: owner.id, token_hash: hash }, Int(owner.role))
}

// Anyone who has signed in. Staff, who are agents and managers, have no `customer_id`.
pub check User { pub id: Int, pub role: Role, pub customer_id: Int? }

pub fn User.side(self) -> Side {
  if @customer_id is none { :staff } else { :customer }
}

// An agent or a manager.
pub check Staff { pub user: User }

// An agent, and not a manager.
pub check Agent { pub user: User }

pub check Manager { pub user: User }

pub fn Manager.as_staff(self) -> Staff { Staff { user: @user } }

data Employer is Row { id: Int, role: Role, customer_id: Int? }

// The token may have been revoked since `sign_in` saw it. If it hasn't, a revocation now waits
// until this transaction has ended.
fn find_user(edit tx: Tx, caller: SignedIn<Credential>) -> User {
  id = caller.id.account_id
  hash = caller.id.token_hash else return User { id, role: :manager, customer_id: none }

  turns.share(edit tx, :account, id)
  account = tx.find<Employer>(Accounts.rows().where("token_hash = {hash}"), id)
    else fail error.new(401, "That token has been revoked.", code: "token_revoked")
  User { id, role: account.role, customer_id: account.customer_id }
}

pub User is verbs.Caller<Credential> {
  checks = []
  fn admit(take by: SignedIn<Credential>, _given: (), edit tx: Tx) -> User {
    find_user(edit tx, by)
  }
}

pub Staff is verbs.Caller<Credential> {
  checks = ["staff"]
  role = Int(Role.agent)

  fn admit(take by: SignedIn<Credential>, _given: (), edit tx: Tx) -> Staff {
    Staff { user: find_user(edit tx, by) }
  }
}

pub Agent is verbs.Caller<Credential> {
  checks = ["staff", "agent"]
  role = Int(Role.agent)

  fn admit(take by: SignedIn<Credential>, _given: (), edit tx: Tx) -> Agent {
    user = find_user(edit tx, by)
    if user.role != :agent { fail error.forbidden("Only an agent can do that.") }
    Agent { user }
  }
}

pub Manager is verbs.Caller<Credential> {
  checks = ["staff", "manager"]
  role = Int(Role.manager)

  fn admit(take by: SignedIn<Credential>, _given: (), edit tx: Tx) -> Manager {
    Manager { user: find_user(edit tx, by) }
  }
}

// ## Accounts

pub type Accounts {}

Accounts is tables.Shared {
  name = "account"
  fixed = ["role", "customer_id"]
}

pub Accounts is row_ids.Table {
  Key = Int
  fn column() -> row_ids.Column { Accounts.whole().ids_in("id") }
}

pub fn accounts(user: User) -> sql.Rows<Accounts> {
  if user.customer_id is none { return Accounts.rows().read_only() }
  Accounts.rows().where("id = {user.id}").read_only()
}

pub fn accounts_to_manage(_: Manager) -> sql.Writable<Accounts, sql.Everyone> { Accounts.rows() }

// A manager says whether anyone is away, and an agent whether they are.
pub fn accounts_to_mark_away(staff: Staff) -> sql.Writable<Accounts, sql.Everyone> {
  if staff.user.role == :manager { return Accounts.rows() }
  Accounts.rows().where("id = {staff.user.id}")
}

// The answer holds until the transaction ends. It's here since a customer's reply depends on it,
// and a customer can't read an agent's account.
pub fn is_away(edit tx: Tx, agent_id: Int) -> Bool {
  turns.share(edit tx, :agent, agent_id)
  row.required(tx.one<Bool>("select away from {Accounts.rows()} where id = {agent_id}"))
}

// ## Customers

pub type Customers {}
Customers is tables.Shared { name = "customer" }

pub Customers is row_ids.Table {
  Key = Int
  fn column() -> row_ids.Column { Customers.whole().ids_in("id") }
}

pub fn customers(user: User) -> sql.Rows<Customers> {
  own = user.customer_id else return Customers.rows().read_only()
  Customers.rows().where("id = {own}").read_only()
}

pub fn customers_to_manage(_: Manager) -> sql.Writable<Customers, sql.Everyone> { Customers.rows() }

// ## Contracts

pub type Contracts {}
Contracts is tables.Shared { name = "contract" }

pub fn contracts(user: User) -> sql.Rows<Contracts> {
  own = user.customer_id else return Contracts.rows().read_only()
  Contracts.rows().where("customer_id = {own}").read_only()
}

pub fn contracts_to_manage(_: Manager) -> sql.Writable<Contracts, sql.Everyone> { Contracts.rows() }

// ## Calendars

// A calendar's zone and weekly hours never change, or time that's been used would change with them.
pub type Calendars {}

Calendars is tables.Shared {
  name = "calendar"
  fixed = ["time_zone"]
}

pub Calendars is row_ids.Table {
  Key = Int
  fn column() -> row_ids.Column { Calendars.whole().ids_in("id") }
}

pub type BusinessHours {}

BusinessHours is tables.OfParent {
  Parent = Calendars
  name = "business_hours"
  parent_column = "calendar_id"
  fixed = ["calendar_id", "day", "opens", "closes"]
}

pub type Holidays {}

Holidays is tables.OfParent {
  Parent = Calendars
  name = "holiday"
  parent_column = "calendar_id"
}

fn visible_calendars(user: User) -> sql.Writable<Calendars, sql.Everyone> {
  if user.customer_id is none { return Calendars.rows() }
  Calendars.rows().where("id in (select contract.calendar_id from {contracts(user)})")
}

pub fn calendars(user: User) -> sql.Rows<Calendars> { visible_calendars(user).read_only() }

// Takes a shared lock. It's here so that no other module gets rows that a customer could write.
pub fn share_calendar(edit tx: Tx, user: User, id: Int) {
  turns.share(edit tx, :calendar, id)
  _ = row.required(
    tx.one<Int>("select id from {visible_calendars(user)} where id = {id} for share")
  )
}

pub fn business_hours(user: User) -> sql.Rows<BusinessHours> {
  BusinessHours.under(visible_calendars(user).as_parents()).readable()
}

pub fn holidays(user: User) -> sql.Rows<Holidays> {
  Holidays.under(visible_calendars(user).as_parents()).readable()
}

pub fn calendars_to_manage(_: Manager) -> sql.Writable<Calendars, sql.Everyone> { Calendars.rows() }

pub fn business_hours_to_manage(_: Manager, calendar_id: Int) -> sql.Writable<BusinessHours> {
  BusinessHours.under(Calendars.rows().as_parents()).writable().under_parent(calendar_id)
}

pub fn holidays_to_manage(_: Manager, calendar_id: Int) -> sql.Writable<Holidays> {
  Holidays.under(Calendars.rows().as_parents()).writable().under_parent(calendar_id)
}

// ## Tickets

pub type Tickets {}

Tickets is tables.Shared {
  name = "ticket"
  fixed = ["customer_id", "contract_id", "opened_at"]
}

pub Tickets is row_ids.Table {
  Key = Int
  fn column() -> row_ids.Column { Tickets.whole().ids_in("id") }
}

// Staff reach every ticket, and a customer only their own. All that's under a ticket goes with it.
pub fn tickets(user: User) -> sql.Writable<Tickets, sql.Everyone> {
  own = user.customer_id else return Tickets.rows()
  Tickets.rows().restrict_to("customer_id = {own}")
}

pub type ClockEvents {}

ClockEvents is tables.OfParent {
  Parent = Tickets
  name = "clock_event"
  parent_column = "ticket_id"
}

pub fn clock_events(user: User) -> sql.Writable<ClockEvents, sql.Children> {
  ClockEvents.under(tickets(user).as_parents()).writable()
}

// It's here since a customer's reopening depends on it, and they can't read the actor's account.
pub fn is_last_event_by_staff(edit tx: Tx, user: User, ticket_id: Int) -> Bool {
  row.required(tx.one<Bool>("""
    select customer_id is null from {Accounts.rows()}
    where id = (select clock_event.actor_id from {clock_events(user)}
      where clock_event.ticket_id = {ticket_id} order by clock_event.id desc limit 1)
    """))
}

pub type Replies {}

Replies is tables.OfParent {
  Parent = Tickets
  name = "reply"
  parent_column = "ticket_id"
}

pub Replies is row_ids.Table {
  Key = Int
  fn column() -> row_ids.Column { Replies.whole(Tickets.whole()).ids_in("id") }
}

pub fn replies(user: User) -> sql.Writable<Replies, sql.Children> {
  Replies.under(tickets(user).as_parents()).writable()
}
