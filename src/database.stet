// The tables, and the order of all the migrations. The tests check every statement in the program
// against them. database_rules.stet has the rules that the database checks today.
import server/db
import server/db_rules
import server/idempotency_sql
import ./database_rules as rules
import ./dropped_rules as dropped

pub type Migrations {}

// At startup the server runs any of these that it hasn't run before. To change a table, add a step
// at the end, and never edit one that has run.
pub Migrations is db.Schema {
  steps = [
    db.app_id("40e6c88f98d872b8"),
    idempotency_sql.create_table,
    db.step(
      "create_account",
      """
        create table account (
          id bigserial primary key,
          name text not null,
          role text not null check (role in ('customer', 'agent', 'manager')),
          token_hash bytea unique);
        insert into account (name, role) values ('admin', 'manager')
        """,
    ),
    db.step(
      "create_customer",
      """
        create table customer (id bigserial primary key, name text not null);
        alter table account
          add customer_id bigint references customer,
          add constraint only_staff_have_no_customer
            check ((role = 'customer') = (customer_id is not null))
        """,
    ),
    db.step(
      "create_calendar",
      """
        create table calendar (id bigserial primary key, name text not null, time_zone text not null);
        create table business_hours (
          calendar_id bigint not null references calendar,
          day text not null,
          opens text not null,
          closes text not null check (opens < closes),
          primary key (calendar_id, day, opens));
        create table holiday (
          calendar_id bigint not null references calendar,
          day date not null,
          primary key (calendar_id, day))
        """,
    ),
    db.step(
      "create_contract",
      """
        create table contract (
          id bigserial primary key,
          customer_id bigint not null references customer,
          calendar_id bigint not null references calendar,
          low_minutes bigint not null check (low_minutes > 0),
          normal_minutes bigint not null check (normal_minutes > 0),
          high_minutes bigint not null check (high_minutes > 0),
          urgent_minutes bigint not null check (urgent_minutes > 0),
          created_at timestamptz not null default now(),
          unique (customer_id, id))
        """,
    ),
    rules.contract_is_final,
    db.step(
      "create_ticket",
      """
        create table ticket (
          id bigserial primary key,
          customer_id bigint not null,
          contract_id bigint not null,
          subject text not null,
          opened_at timestamptz not null,
          status text not null check (status in ('open', 'waiting', 'closed')),
          priority text not null check (priority in ('low', 'normal', 'high', 'urgent')),
          agent_id bigint references account,
          deadline timestamptz check (deadline is not null or status <> 'open'),
          deadline_day date check ((deadline_day is null) = (deadline is null)),
          foreign key (customer_id, contract_id) references contract (customer_id, id));
        create index ticket_by_customer on ticket (customer_id, id);
        create table clock_event (
          id bigserial primary key,
          ticket_id bigint not null references ticket,
          at timestamptz not null,
          kind text not null,
          actor_id bigint not null references account,
          status text not null,
          priority text not null,
          agent_id bigint references account);
        create index clock_event_by_ticket on clock_event (ticket_id, id)
        """,
    ),
    rules.clock_event_is_final,
    rules.clock_event_is_kept,
    db.step(
      "create_reply",
      """
        create table reply (
          id bigserial primary key,
          ticket_id bigint not null references ticket,
          author_id bigint not null references account,
          kind text not null check (kind in ('comment', 'question', 'answer')),
          body text not null,
          created_at timestamptz not null);
        create index reply_by_ticket on reply (ticket_id, id)
        """,
    ),
    dropped.ticket_follows_its_events,
    db.step(
      "index_running_tickets",
      """
        create index running_ticket_by_contract on ticket (contract_id, id) where status = 'open';
        create index contract_by_calendar on contract (calendar_id)
        """,
    ),
    db.step(
      "index_deadlines",
      """
        create index ticket_by_deadline_day on ticket (deadline_day) where deadline_day is not null;
        create index ticket_by_agent on ticket (agent_id, id)
        """,
    ),
    db.step(
      "index_ticket_openings",
      """
        create index ticket_by_opening on ticket (customer_id, opened_at)
        """,
    ),
    db.step(
      "index_event_times",
      "create index concurrently if not exists clock_event_by_time on clock_event (at)",
    ),
    rules.calendar_keeps_its_zone,
    rules.hours_come_before_contracts,
    rules.hours_are_final,
    rules.hours_are_kept,

    // Postgres has its own list of zones. `rules.check_holiday_cutoff` looks a calendar's up here,
    // for a change that gives no cutoff. If an upgrade of Postgres drops a zone, delete its row.
    db.step(
      "create_known_zone",
      """
        create table known_zone (name text primary key);
        insert into known_zone select distinct name from pg_timezone_names
        """,
    ),
    dropped.added_holiday_is_ahead,
    dropped.removed_holiday_is_ahead,
    rules.holiday_is_final,
    rules.ticket_is_as_its_last_event,
    db_rules.drop("ticket_follows_its_events"),
    rules.ticket_keeps_its_contract,
    rules.reply_is_final,
    rules.reply_is_kept,
    rules.check_new_events_and_replies,

    // Postgres would take these four names for abbreviations, which have no summer time. IANA gives
    // each the rules of that city.
    db.step(
      "add_known_zone_full_name",
      """
        alter table known_zone add full_name text;
        update known_zone set full_name = case name
          when 'CET' then 'Europe/Brussels' when 'MET' then 'Europe/Brussels'
          when 'EET' then 'Europe/Athens' when 'WET' then 'Europe/Lisbon' else name end
        """,
    ),
    dropped.holiday_is_added_in_time,
    dropped.holiday_is_removed_in_time,
    db_rules.drop("added_holiday_is_ahead"),
    db_rules.drop("removed_holiday_is_ahead"),
    rules.add_deadline_agent,

    // Saving a ticket's agent again has the trigger fill in its deadline's.
    db.step("create_filled", "create table filled (last_id bigint); insert into filled values (0)"),
    db.step(
      "fill_deadline_agents",
      """
        with batch as (
            select id from ticket where id > (select last_id from filled) order by id limit 1000),
          saved as (
            update ticket set agent_id = agent_id
            where id in (select id from batch) and deadline is not null)
        update filled set last_id = (select max(id) from batch) where exists (select 1 from batch)
        """,
    ).repeat_until_done(),
    db.step("drop_filled", "drop table filled"),
    db.step(
      "index_deadline_agents",
      """
        create index concurrently if not exists ticket_by_deadline_agent
        on ticket (deadline_agent_id, id) where deadline_agent_id is not null
        """,
    ),
    db.step(
      "index_queue",
      """
        create index concurrently if not exists ticket_in_queue on ticket (
          deadline,
          (case priority when 'urgent' then 0 when 'high' then 1 when 'normal' then 2 else 3 end),
          id)
        where status = 'open'
        """,
    ),
    db.step(
      "index_unassigned_queue",
      """
        create index concurrently if not exists unassigned_ticket_in_queue on ticket (
          deadline,
          (case priority when 'urgent' then 0 when 'high' then 1 when 'normal' then 2 else 3 end),
          id)
        where status = 'open' and agent_id is null
        """,
    ),
    db.step(
      "add_max_open",
      "alter table account add max_open bigint check (max_open between 1 and 1000)",
    ),
    db.step("add_away", "alter table account add away boolean not null default false"),
    rules.check_tickets_agent,
    rules.check_away_agent,
    dropped.check_added_holiday,
    dropped.holiday_is_added_before_it_ends,
    db_rules.drop("holiday_is_added_in_time"),
    rules.check_holiday_cutoff,  // This also drops `check_added_holiday`.
    db_rules.drop("holiday_is_added_before_it_ends"),
    db_rules.drop("holiday_is_removed_in_time"),
    db.step(
      "index_tickets_by_contract",
      "create index concurrently if not exists ticket_by_contract on ticket (contract_id)",
    ),
  ]
}
