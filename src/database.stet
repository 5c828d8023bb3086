// The tables. The tests check every statement in the program against them.
import sql
import server/db
import server/db_rules
import server/idempotency_sql

pub type Migrations {}

// At startup the server runs any of these that it hasn't run before. To change a table, add a step
// at the end, and never edit one that has run.
pub Migrations is db.Schema {
  steps = [
    db.app_id("40e6c88f98d872b8"),
    idempotency_sql.create_table,
    db.step(
      "create_account",
      """
        create table account (
          id bigserial primary key,
          name text not null,
          role text not null check (role in ('customer', 'agent', 'manager')),
          token_hash bytea unique);
        insert into account (name, role) values ('admin', 'manager')
        """,
    ),
    db.step(
      "create_customer",
      """
        create table customer (id bigserial primary key, name text not null);
        alter table account
          add customer_id bigint references customer,
          add constraint only_staff_have_no_customer
            check ((role = 'customer') = (customer_id is not null))
        """,
    ),
    db.step(
      "create_calendar",
      """
        create table calendar (id bigserial primary key, name text not null, time_zone text not null);
        create table business_hours (
          calendar_id bigint not null references calendar,
          day text not null,
          opens text not null,
          closes text not null check (opens < closes),
          primary key (calendar_id, day, opens));
        create table holiday (
          calendar_id bigint not null references calendar,
          day date not null,
          primary key (calendar_id, day))
        """,
    ),
    db.step(
      "create_contract",
      """
        create table contract (
          id bigserial primary key,
          customer_id bigint not null references customer,
          calendar_id bigint not null references calendar,
          low_minutes bigint not null check (low_minutes > 0),
          normal_minutes bigint not null check (normal_minutes > 0),
          high_minutes bigint not null check (high_minutes > 0),
          urgent_minutes bigint not null check (urgent_minutes > 0),
          created_at timestamptz not null default now(),
          unique (customer_id, id))
        """,
    ),
    db_rules.on_update("contract_is_final", "contract", "false"),
    db.step(
      "create_ticket",
      """
        create table ticket (
          id bigserial primary key,
          customer_id bigint not null,
          contract_id bigint not null,
          subject text not null,
          opened_at timestamptz not null,
          status text not null check (status in ('open', 'waiting', 'closed')),
          priority text not null check (priority in ('low', 'normal', 'high', 'urgent')),
          agent_id bigint references account,
          deadline timestamptz check (deadline is not null or status <> 'open'),
          deadline_day date check ((deadline_day is null) = (deadline is null)),
          foreign key (customer_id, contract_id) references contract (customer_id, id));
        create index ticket_by_customer on ticket (customer_id, id);
        create table clock_event (
          id bigserial primary key,
          ticket_id bigint not null references ticket,
          at timestamptz not null,
          kind text not null,
          actor_id bigint not null references account,
          status text not null,
          priority text not null,
          agent_id bigint references account);
        create index clock_event_by_ticket on clock_event (ticket_id, id)
        """,
    ),
    db_rules.on_update("clock_event_is_final", "clock_event", "false"),
    db_rules.on_delete("clock_event_is_kept", "clock_event", "false"),
    db.step(
      "create_reply",
      """
        create table reply (
          id bigserial primary key,
          ticket_id bigint not null references ticket,
          author_id bigint not null references account,
          kind text not null check (kind in ('comment', 'question', 'answer')),
          body text not null,
          created_at timestamptz not null);
        create index reply_by_ticket on reply (ticket_id, id)
        """,
    ),
    db_rules.always(
      "ticket_follows_its_events",
      "ticket",
      """
        status = (select status from clock_event where ticket_id = ticket.id order by id desc limit 1)
        and priority
          = (select priority from clock_event where ticket_id = ticket.id order by id desc limit 1)
        """,
    ),
    db.step(
      "index_running_tickets",
      """
        create index running_ticket_by_contract on ticket (contract_id, id) where status = 'open';
        create index contract_by_calendar on contract (calendar_id)
        """,
    ),
    db.step(
      "index_deadlines",
      """
        create index ticket_by_deadline_day on ticket (deadline_day) where deadline_day is not null;
        create index ticket_by_agent on ticket (agent_id, id)
        """,
    ),
    db.step(
      "index_ticket_openings",
      """
        create index ticket_by_opening on ticket (customer_id, opened_at)
        """,
    ),
    db.step(
      "index_event_times",
      "create index concurrently if not exists clock_event_by_time on clock_event (at)",
    ),
    db_rules.on_update("calendar_keeps_its_zone", "calendar", "new.time_zone = old.time_zone"),
    db_rules.on_insert(
      "hours_come_before_contracts",
      "business_hours",
      "not exists (select 1 from contract where calendar_id = new.calendar_id)",
    ),
    db_rules.on_update("hours_are_final", "business_hours", "false"),
    db_rules.on_delete("hours_are_kept", "business_hours", "false"),

    // Postgres has its own list of zones. If that lacks a calendar's, the next two rules go by the
    // last zone that a day reaches. If an upgrade of Postgres drops a zone, delete its row here.
    db.step(
      "create_known_zone",
      """
        create table known_zone (name text primary key);
        insert into known_zone select distinct name from pg_timezone_names
        """,
    ),

    // A new calendar may list past holidays. `now()` would be when the transaction began.
    db_rules.on_insert(
      "added_holiday_is_ahead",
      "holiday",
      """
        not exists (select 1 from contract where calendar_id = new.calendar_id)
        or new.day > (clock_timestamp() at time zone coalesce(
          (select known_zone.name from calendar join known_zone on known_zone.name = calendar.time_zone
            where calendar.id = new.calendar_id),
          'Etc/GMT+12'))::date
        """,
      message: "That day has already begun in the calendar's zone.",
    ),
    db_rules.on_delete(
      "removed_holiday_is_ahead",
      "holiday",
      """
        old.day > (clock_timestamp() at time zone coalesce(
          (select known_zone.name from calendar join known_zone on known_zone.name = calendar.time_zone
            where calendar.id = old.calendar_id),
          'Etc/GMT+12'))::date
        """,
      message: "That day has already begun in the calendar's zone.",
    ),
    db_rules.on_update("holiday_is_final", "holiday", "false"),
    db_rules.always(
      "ticket_is_as_its_last_event",
      "ticket",
      """
        (select last.status = ticket.status and last.priority = ticket.priority
            and last.agent_id is not distinct from ticket.agent_id
          from clock_event last where last.ticket_id = ticket.id order by last.id desc limit 1)
        """,
    ),
    db_rules.drop("ticket_follows_its_events"),
    db_rules.on_update(
      "ticket_keeps_its_contract",
      "ticket",
      """
        new.customer_id = old.customer_id and new.contract_id = old.contract_id
        and new.opened_at = old.opened_at
        """,
    ),
    db_rules.on_update("reply_is_final", "reply", "false"),
    db_rules.on_delete("reply_is_kept", "reply", "false"),
    db.step("check_new_events_and_replies", check_new_events_and_replies),

    // Postgres would take these four names for abbreviations, which have no summer time. IANA gives
    // each the rules of that city.
    db.step(
      "add_known_zone_full_name",
      """
        alter table known_zone add full_name text;
        update known_zone set full_name = case name
          when 'CET' then 'Europe/Brussels' when 'MET' then 'Europe/Brussels'
          when 'EET' then 'Europe/Athens' when 'WET' then 'Europe/Lisbon' else name end
        """,
    ),
    db_rules.on_insert(
      "holiday_is_added_in_time",
      "holiday",
      """
        not exists (select 1 from contract where calendar_id = new.calendar_id)
        or new.day > (clock_timestamp() at time zone coalesce(
          (select known_zone.full_name
            from calendar join known_zone on known_zone.name = calendar.time_zone
            where calendar.id = new.calendar_id),
          'Etc/GMT+12'))::date
        """,
      message: "That day has already begun in the calendar's zone.",
    ),
    db_rules.on_delete(
      "holiday_is_removed_in_time",
      "holiday",
      """
        old.day > (clock_timestamp() at time zone coalesce(
          (select known_zone.full_name
            from calendar join known_zone on known_zone.name = calendar.time_zone
            where calendar.id = old.calendar_id),
          'Etc/GMT+12'))::date
        """,
      message: "That day has already begun in the calendar's zone.",
    ),
    db_rules.drop("added_holiday_is_ahead"),
    db_rules.drop("removed_holiday_is_ahead"),
    db.step("add_deadline_agent", add_deadline_agent),

    // Saving a ticket's agent again has the trigger fill in its deadline's.
    db.step("create_filled", "create table filled (last_id bigint); insert into filled values (0)"),
    db.step(
      "fill_deadline_agents",
      """
        with batch as (
            select id from ticket where id > (select last_id from filled) order by id limit 1000),
          saved as (
            update ticket set agent_id = agent_id
            where id in (select id from batch) and deadline is not null)
        update filled set last_id = (select max(id) from batch) where exists (select 1 from batch)
        """,
    ).repeat_until_done(),
    db.step("drop_filled", "drop table filled"),
    db.step(
      "index_deadline_agents",
      """
        create index concurrently if not exists ticket_by_deadline_agent
        on ticket (deadline_agent_id, id) where deadline_agent_id is not null
        """,
    ),
    db.step(
      "index_queue",
      """
        create index concurrently if not exists ticket_in_queue on ticket (
          deadline,
          (case priority when 'urgent' then 0 when 'high' then 1 when 'normal' then 2 else 3 end),
          id)
        where status = 'open'
        """,
    ),
    db.step(
      "index_unassigned_queue",
      """
        create index concurrently if not exists unassigned_ticket_in_queue on ticket (
          deadline,
          (case priority when 'urgent' then 0 when 'high' then 1 when 'normal' then 2 else 3 end),
          id)
        where status = 'open' and agent_id is null
        """,
    ),
    db.step(
      "add_max_open",
      "alter table account add max_open bigint check (max_open between 1 and 1000)",
    ),
    db.step("add_away", "alter table account add away boolean not null default false"),
    db.step("check_tickets_agent", check_tickets_agent),
    db.step("check_away_agent", check_away_agent),
    db.step("check_added_holiday", check_added_holiday),
    db_rules.on_insert(
      "holiday_is_added_before_it_ends",
      "holiday",
      """
        not exists (select 1 from contract where calendar_id = new.calendar_id)
        or new.day >= (clock_timestamp() at time zone coalesce(
          (select known_zone.full_name
            from calendar join known_zone on known_zone.name = calendar.time_zone
            where calendar.id = new.calendar_id),
          'Etc/GMT+12'))::date
        """,
      message: "That day is over in the calendar's zone.",
    ),
    db_rules.drop("holiday_is_added_in_time"),
    db.step("check_holiday_cutoff", check_holiday_cutoff),
    db_rules.drop("holiday_is_added_before_it_ends"),
    db_rules.drop("holiday_is_removed_in_time"),
    db.step(
      "index_tickets_by_contract",
      "create index concurrently if not exists ticket_by_contract on ticket (contract_id)",
    ),
  ]
}

// `Due.of` works this column out. But an older build may still be serving, and it doesn't. So a
// change of state that leaves the column alone gets it from the events. A holiday needs no such
// help, since it only moves deadlines that are after the last event.
const add_deadline_agent: sql.Sql = """
  alter table ticket add deadline_agent_id bigint;

  create function fill_deadline_agent() returns trigger language plpgsql as $$
  begin
    new.deadline_agent_id := (select agent_id from clock_event
      where ticket_id = new.id and at <= new.deadline order by id desc limit 1);
    return new;
  end $$;

  create trigger fill_deadline_agent before update of status, priority, agent_id on ticket
    for each row when (new.deadline_agent_id is not distinct from old.deadline_agent_id)
    execute function fill_deadline_agent()
  """

// These run at each commit that adds an event or a reply. As db_rules they cost 40% of the writes
// per second. Here the ticket's lock makes writers take turns, and a route already holds it. A
// request that breaks one gets 500, and the log has the `errcode`. Keep that in the class P0, or
// the library can't tell that the commit failed.
const check_new_events_and_replies: sql.Sql = """
  create function check_clock_event() returns trigger language plpgsql as $$
  declare
    owner bigint := (select customer_id from ticket where id = new.ticket_id for no key update);
    employer bigint := (select customer_id from account where id = new.actor_id);
    previous clock_event;
  begin
    select * into previous from clock_event
    where ticket_id = new.ticket_id and id < new.id order by id desc limit 1;

    if employer <> owner then
      raise 'The ticket is another customer''s.' using errcode = 'P0WHO';
    elsif new.at < previous.at then
      raise 'The event is earlier than the last one.' using errcode = 'P0SEQ';
    elsif new.kind in ('paused', 'answered') then
      -- They're counted, so that one question can't stand for two pauses in the same second.
      if (select count(*) from clock_event
          where (ticket_id, actor_id, at, kind) = (new.ticket_id, new.actor_id, new.at, new.kind))
        > (select count(*) from reply
          where (ticket_id, author_id, created_at) = (new.ticket_id, new.actor_id, new.at)
            and kind = case new.kind when 'paused' then 'question' else 'answer' end)
      then
        raise 'A pause needs a question, and an answer needs its text.' using errcode = 'P0MSG';
      end if;
    elsif coalesce(previous.status, 'open') = 'open' and new.status <> 'open'
      and (employer is null or new.status <> 'closed')
    then
      raise 'Only a pause, an answer or its customer stops a clock.' using errcode = 'P0WHY';
    end if;

    return null;
  end $$;

  create function check_reply() returns trigger language plpgsql as $$
  declare
    employer bigint := (select customer_id from account where id = new.author_id);
    parent ticket;
  begin
    select * into parent from ticket where id = new.ticket_id for no key update;

    if employer <> parent.customer_id then
      raise 'The ticket is another customer''s.' using errcode = 'P0WHO';
    elsif (new.kind = 'question' and parent.status <> 'waiting')
      or (new.kind = 'answer' and parent.status <> 'closed')
      or (employer is not null and parent.status <> 'open')
    then
      raise 'The reply hasn''t had its effect on the clock.' using errcode = 'P0ACT';
    end if;

    return null;
  end $$;

  create constraint trigger check_clock_event after insert on clock_event
    deferrable initially deferred for each row execute function check_clock_event();
  create constraint trigger check_reply after insert on reply
    deferrable initially deferred for each row execute function check_reply()
  """

// These two keep open tickets from an agent who's away, even if an older build is still serving.
// The lock on the account's row makes them take turns.
const check_tickets_agent: sql.Sql = """
  create function check_tickets_agent() returns trigger language plpgsql as $$
  begin
    if (select away from account where id = new.agent_id for share) then
      raise 'An open ticket''s agent is away.' using errcode = 'P0OFF';
    end if;

    return null;
  end $$;

  create trigger check_tickets_agent after insert or update of status, agent_id on ticket
    for each row when (new.status = 'open' and new.agent_id is not null)
    execute function check_tickets_agent()
  """

const check_away_agent: sql.Sql = """
  create function check_away_agent() returns trigger language plpgsql as $$
  begin
    if exists (select 1 from ticket where status = 'open' and agent_id = new.id) then
      raise 'An open ticket''s agent is away.' using errcode = 'P0OFF';
    end if;

    return null;
  end $$;

  create constraint trigger check_away_agent after update of away on account
    deferrable initially deferred for each row when (new.away) execute function check_away_agent()
  """

// `check_holiday_cutoff` replaces this.
const check_added_holiday: sql.Sql = """
  create function check_added_holiday() returns trigger language plpgsql as $$
  declare
    local_zone text := (select full_name from calendar join known_zone on known_zone.name = time_zone
      where calendar.id = new.calendar_id for no key update of calendar);
    present timestamptz := date_trunc('second', clock_timestamp());
  begin
    if new.day is distinct from (present at time zone local_zone)::date then
      return null;
    end if;

    if exists (
      with hours as (
          select new.day + opens::time as opens, new.day + closes::time as closes
          from business_hours
          where calendar_id = new.calendar_id and day = to_char(new.day, 'FMday')),
        recent as (
          select ticket.id from ticket join contract on contract.id = contract_id
          where calendar_id = new.calendar_id and (status = 'open'
            or ticket.id in (select ticket_id from clock_event where at >= new.day - 1))),
        run as (
          select status, at, lead(at, 1, present) over (partition by ticket_id order by id) as until
          from clock_event where ticket_id in (select id from recent))
      select 1 from hours, run, greatest(run.at, opens at time zone local_zone) as earliest
      where status = 'open' and earliest < until
        and earliest at time zone local_zone <@ tsrange(opens, closes))
    then
      raise 'A ticket has already used some of that day''s hours.' using errcode = 'P0USE';
    end if;

    return null;
  end $$;

  create constraint trigger check_added_holiday after insert on holiday
    deferrable initially deferred for each row execute function check_added_holiday()
  """

// A holiday change is refused if it's too late at its commit. Postgres's zone rules may not be the
// service's, so `cutoffs.give_to_database` says when that is. A change that doesn't say, as from an
// older build, can only be for a later day. A new calendar may list any.
//
// Tickets go on using time from this check until the commit ends, so it mustn't read them. An
// honest request can be refused, so the `errcode` is one that the library answers with 409.
const check_holiday_cutoff: sql.Sql = """
  drop trigger check_added_holiday on holiday;
  drop function check_added_holiday;

  create function check_holiday_cutoff() returns trigger language plpgsql as $$
  declare
    cutoff bigint := nullif(current_setting('holidays.cutoff', true), '');
    changed holiday := case tg_op when 'INSERT' then new else old end;
    is_late boolean := false;
  begin
    if cutoff is not null then
      is_late := extract(epoch from clock_timestamp()) >= cutoff;
    elsif tg_op = 'DELETE' or exists (select 1 from contract where calendar_id = changed.calendar_id) then
      is_late := changed.day <= (clock_timestamp() at time zone coalesce(
        (select full_name from calendar join known_zone on known_zone.name = time_zone
          where calendar.id = changed.calendar_id),
        'Etc/GMT+12'))::date;
    end if;

    if is_late then
      raise 'It''s too late to change that day.'
        using errcode = 'exclusion_violation', constraint = 'holiday_cutoff';
    end if;

    return null;
  end $$;

  create constraint trigger check_holiday_cutoff after insert or delete on holiday
    deferrable initially deferred for each row execute function check_holiday_cutoff()
  """
