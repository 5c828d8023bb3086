// None of these is in force. Each was added by a step in database.stet and dropped by a later one,
// and is only here because a step that has run has to stay as it is. database_rules.stet has
// today's rules.
import server/db
import server/db_rules

// ## Replaced by `ticket_is_as_its_last_event`

// It left out the ticket's agent.
pub const ticket_follows_its_events: db.Step = db_rules.always(
  "ticket_follows_its_events",
  "ticket",
  """
    status = (select status from clock_event where ticket_id = ticket.id order by id desc limit 1)
    and priority
      = (select priority from clock_event where ticket_id = ticket.id order by id desc limit 1)
    """,
)

// ## Replaced in the end by `check_holiday_cutoff`

// These two took CET and three other zones for abbreviations, which have no summer time.
pub const added_holiday_is_ahead: db.Step = db_rules.on_insert(
  "added_holiday_is_ahead",
  "holiday",
  """
    not exists (select 1 from contract where calendar_id = new.calendar_id)
    or new.day > (clock_timestamp() at time zone coalesce(
      (select known_zone.name from calendar join known_zone on known_zone.name = calendar.time_zone
        where calendar.id = new.calendar_id),
      'Etc/GMT+12'))::date
    """,
  message: "That day has already begun in the calendar's zone.",
)

pub const removed_holiday_is_ahead: db.Step = db_rules.on_delete(
  "removed_holiday_is_ahead",
  "holiday",
  """
    old.day > (clock_timestamp() at time zone coalesce(
      (select known_zone.name from calendar join known_zone on known_zone.name = calendar.time_zone
        where calendar.id = old.calendar_id),
      'Etc/GMT+12'))::date
    """,
  message: "That day has already begun in the calendar's zone.",
)

// This didn't let today become a holiday.
pub const holiday_is_added_in_time: db.Step = db_rules.on_insert(
  "holiday_is_added_in_time",
  "holiday",
  """
    not exists (select 1 from contract where calendar_id = new.calendar_id)
    or new.day > (clock_timestamp() at time zone coalesce(
      (select known_zone.full_name
        from calendar join known_zone on known_zone.name = calendar.time_zone
        where calendar.id = new.calendar_id),
      'Etc/GMT+12'))::date
    """,
  message: "That day has already begun in the calendar's zone.",
)

// These three went by Postgres's zone rules, which may not be the service's.
pub const holiday_is_removed_in_time: db.Step = db_rules.on_delete(
  "holiday_is_removed_in_time",
  "holiday",
  """
    old.day > (clock_timestamp() at time zone coalesce(
      (select known_zone.full_name
        from calendar join known_zone on known_zone.name = calendar.time_zone
        where calendar.id = old.calendar_id),
      'Etc/GMT+12'))::date
    """,
  message: "That day has already begun in the calendar's zone.",
)

pub const holiday_is_added_before_it_ends: db.Step = db_rules.on_insert(
  "holiday_is_added_before_it_ends",
  "holiday",
  """
    not exists (select 1 from contract where calendar_id = new.calendar_id)
    or new.day >= (clock_timestamp() at time zone coalesce(
      (select known_zone.full_name
        from calendar join known_zone on known_zone.name = calendar.time_zone
        where calendar.id = new.calendar_id),
      'Etc/GMT+12'))::date
    """,
  message: "That day is over in the calendar's zone.",
)

pub const check_added_holiday: db.Step = db.step(
  "check_added_holiday",
  """
    create function check_added_holiday() returns trigger language plpgsql as $$
    declare
      local_zone text := (select full_name from calendar join known_zone on known_zone.name = time_zone
        where calendar.id = new.calendar_id for no key update of calendar);
      present timestamptz := date_trunc('second', clock_timestamp());
    begin
      if new.day is distinct from (present at time zone local_zone)::date then
        return null;
      end if;

      if exists (
        with hours as (
            select new.day + opens::time as opens, new.day + closes::time as closes
            from business_hours
            where calendar_id = new.calendar_id and day = to_char(new.day, 'FMday')),
          recent as (
            select ticket.id from ticket join contract on contract.id = contract_id
            where calendar_id = new.calendar_id and (status = 'open'
              or ticket.id in (select ticket_id from clock_event where at >= new.day - 1))),
          run as (
            select status, at, lead(at, 1, present) over (partition by ticket_id order by id) as until
            from clock_event where ticket_id in (select id from recent))
        select 1 from hours, run, greatest(run.at, opens at time zone local_zone) as earliest
        where status = 'open' and earliest < until
          and earliest at time zone local_zone <@ tsrange(opens, closes))
      then
        raise 'A ticket has already used some of that day''s hours.' using errcode = 'P0USE';
      end if;

      return null;
    end $$;

    create constraint trigger check_added_holiday after insert on holiday
      deferrable initially deferred for each row execute function check_added_holiday()
    """,
)
