// Every rule and trigger that's in force today, apart from the tables' own constraints.
// database.stet says when each was added, and a test lists what the migrations leave in force.
//
// These are migrations that have run, so never edit one. To change a rule, drop it in a new step,
// move it to dropped_rules.stet, and add another under a new name.
import server/db
import server/db_rules

// ## Calendars and contracts

pub const calendar_keeps_its_zone: db.Step =
  db_rules.on_update("calendar_keeps_its_zone", "calendar", "new.time_zone = old.time_zone")

pub const hours_come_before_contracts: db.Step = db_rules.on_insert(
  "hours_come_before_contracts",
  "business_hours",
  "not exists (select 1 from contract where calendar_id = new.calendar_id)",
)

pub const hours_are_final: db.Step =
  db_rules.on_update("hours_are_final", "business_hours", "false")

pub const hours_are_kept: db.Step = db_rules.on_delete("hours_are_kept", "business_hours", "false")

pub const contract_is_final: db.Step = db_rules.on_update("contract_is_final", "contract", "false")

// ## Holidays

pub const holiday_is_final: db.Step = db_rules.on_update("holiday_is_final", "holiday", "false")

// A holiday change is refused if it's too late at its commit. Postgres's zone rules may not be the
// service's, so `cutoffs.give_to_database` says when that is. A change that doesn't say, as from an
// older build, can only be for a later day. If Postgres doesn't know the calendar's zone, that goes
// by the last zone that a day reaches. A new calendar may list any day.
//
// Tickets go on using time from this check until the commit ends, so it mustn't read them. An
// honest request can be refused, so the `errcode` is one that the library answers with 409.
pub const check_holiday_cutoff: db.Step = db.step(
  "check_holiday_cutoff",
  """
    drop trigger check_added_holiday on holiday;
    drop function check_added_holiday;

    create function check_holiday_cutoff() returns trigger language plpgsql as $$
    declare
      cutoff bigint := nullif(current_setting('holidays.cutoff', true), '');
      changed holiday := case tg_op when 'INSERT' then new else old end;
      is_late boolean := false;
    begin
      if cutoff is not null then
        is_late := extract(epoch from clock_timestamp()) >= cutoff;
      elsif tg_op = 'DELETE' or exists (select 1 from contract where calendar_id = changed.calendar_id) then
        is_late := changed.day <= (clock_timestamp() at time zone coalesce(
          (select full_name from calendar join known_zone on known_zone.name = time_zone
            where calendar.id = changed.calendar_id),
          'Etc/GMT+12'))::date;
      end if;

      if is_late then
        raise 'It''s too late to change that day.'
          using errcode = 'exclusion_violation', constraint = 'holiday_cutoff';
      end if;

      return null;
    end $$;

    create constraint trigger check_holiday_cutoff after insert or delete on holiday
      deferrable initially deferred for each row execute function check_holiday_cutoff()
    """,
)

// ## Tickets

pub const ticket_is_as_its_last_event: db.Step = db_rules.always(
  "ticket_is_as_its_last_event",
  "ticket",
  """
    (select last.status = ticket.status and last.priority = ticket.priority
        and last.agent_id is not distinct from ticket.agent_id
      from clock_event last where last.ticket_id = ticket.id order by last.id desc limit 1)
    """,
)

pub const ticket_keeps_its_contract: db.Step = db_rules.on_update(
  "ticket_keeps_its_contract",
  "ticket",
  """
    new.customer_id = old.customer_id and new.contract_id = old.contract_id
    and new.opened_at = old.opened_at
    """,
)

// This adds the column, and the trigger `fill_deadline_agent`, which refuses nothing.
//
// `Due.of` works the column out. But an older build may still be serving, and it doesn't. So a
// change of state that leaves the column alone gets it from the events. A holiday needs no such
// help, since it only moves deadlines that are after the last event.
pub const add_deadline_agent: db.Step = db.step(
  "add_deadline_agent",
  """
    alter table ticket add deadline_agent_id bigint;

    create function fill_deadline_agent() returns trigger language plpgsql as $$
    begin
      new.deadline_agent_id := (select agent_id from clock_event
        where ticket_id = new.id and at <= new.deadline order by id desc limit 1);
      return new;
    end $$;

    create trigger fill_deadline_agent before update of status, priority, agent_id on ticket
      for each row when (new.deadline_agent_id is not distinct from old.deadline_agent_id)
      execute function fill_deadline_agent()
    """,
)

// ## Events and replies

pub const clock_event_is_final: db.Step =
  db_rules.on_update("clock_event_is_final", "clock_event", "false")

pub const clock_event_is_kept: db.Step =
  db_rules.on_delete("clock_event_is_kept", "clock_event", "false")

pub const reply_is_final: db.Step = db_rules.on_update("reply_is_final", "reply", "false")

pub const reply_is_kept: db.Step = db_rules.on_delete("reply_is_kept", "reply", "false")

// These run at each commit that adds an event or a reply. As db_rules they cost 40% of the writes
// per second. Here the ticket's lock makes writers take turns, and a route already holds it. A
// request that breaks one gets 500, and the log has the `errcode`. Keep that in the class P0, or
// the library can't tell that the commit failed.
pub const check_new_events_and_replies: db.Step = db.step(
  "check_new_events_and_replies",
  """
    create function check_clock_event() returns trigger language plpgsql as $$
    declare
      owner bigint := (select customer_id from ticket where id = new.ticket_id for no key update);
      employer bigint := (select customer_id from account where id = new.actor_id);
      previous clock_event;
    begin
      select * into previous from clock_event
      where ticket_id = new.ticket_id and id < new.id order by id desc limit 1;

      if employer <> owner then
        raise 'The ticket is another customer''s.' using errcode = 'P0WHO';
      elsif new.at < previous.at then
        raise 'The event is earlier than the last one.' using errcode = 'P0SEQ';
      elsif new.kind in ('paused', 'answered') then
        -- They're counted, so that one question can't stand for two pauses in the same second.
        if (select count(*) from clock_event
            where (ticket_id, actor_id, at, kind) = (new.ticket_id, new.actor_id, new.at, new.kind))
          > (select count(*) from reply
            where (ticket_id, author_id, created_at) = (new.ticket_id, new.actor_id, new.at)
              and kind = case new.kind when 'paused' then 'question' else 'answer' end)
        then
          raise 'A pause needs a question, and an answer needs its text.' using errcode = 'P0MSG';
        end if;
      elsif coalesce(previous.status, 'open') = 'open' and new.status <> 'open'
        and (employer is null or new.status <> 'closed')
      then
        raise 'Only a pause, an answer or its customer stops a clock.' using errcode = 'P0WHY';
      end if;

      return null;
    end $$;

    create function check_reply() returns trigger language plpgsql as $$
    declare
      employer bigint := (select customer_id from account where id = new.author_id);
      parent ticket;
    begin
      select * into parent from ticket where id = new.ticket_id for no key update;

      if employer <> parent.customer_id then
        raise 'The ticket is another customer''s.' using errcode = 'P0WHO';
      elsif (new.kind = 'question' and parent.status <> 'waiting')
        or (new.kind = 'answer' and parent.status <> 'closed')
        or (employer is not null and parent.status <> 'open')
      then
        raise 'The reply hasn''t had its effect on the clock.' using errcode = 'P0ACT';
      end if;

      return null;
    end $$;

    create constraint trigger check_clock_event after insert on clock_event
      deferrable initially deferred for each row execute function check_clock_event();
    create constraint trigger check_reply after insert on reply
      deferrable initially deferred for each row execute function check_reply()
    """,
)

// ## Agents who are away

// These two keep open tickets from an agent who's away, even if an older build is still serving.
// The lock on the account's row makes them take turns.
pub const check_tickets_agent: db.Step = db.step(
  "check_tickets_agent",
  """
    create function check_tickets_agent() returns trigger language plpgsql as $$
    begin
      if (select away from account where id = new.agent_id for share) then
        raise 'An open ticket''s agent is away.' using errcode = 'P0OFF';
      end if;

      return null;
    end $$;

    create trigger check_tickets_agent after insert or update of status, agent_id on ticket
      for each row when (new.status = 'open' and new.agent_id is not null)
      execute function check_tickets_agent()
    """,
)

pub const check_away_agent: db.Step = db.step(
  "check_away_agent",
  """
    create function check_away_agent() returns trigger language plpgsql as $$
    begin
      if exists (select 1 from ticket where status = 'open' and agent_id = new.id) then
        raise 'An open ticket''s agent is away.' using errcode = 'P0OFF';
      end if;

      return null;
    end $$;

    create constraint trigger check_away_agent after update of away on account
      deferrable initially deferred for each row when (new.away) execute function check_away_agent()
    """,
)
