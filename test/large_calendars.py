"""Calendars with many customers and tickets, for the scripts that time holidays."""
import datetime
import time

from servers import (
    DAYS, MANAGER, add_customer, call, check_saved_deadline, open_ticket, psql, where_it_is_noon,
)

# It's about noon in this zone, so the evening's hours are still ahead.
NOW = datetime.datetime.now(datetime.timezone.utc)
TODAY, ZONE = where_it_is_noon(NOW)
TOMORROW = TODAY + datetime.timedelta(days=1)

FIVE_EVENTS = ["open", "waiting", "open", "waiting", "closed"]


class Calendar:
    """It has the same hours every day."""

    def __init__(self, opens="18:00", closes="23:00", customers=1):
        hours = [{"day": day, "from": opens, "to": closes} for day in DAYS]
        self.token, self.path = add_customer(hours, [], [960, 480, 240, 60], ZONE)
        self.id = self.path.split("/")[-1]
        psql(f"""
            with added as (
              insert into customer (name) select 'Acme' from generate_series(2, {customers})
              returning id)
            insert into contract
              (customer_id, calendar_id, low_minutes, normal_minutes, high_minutes, urgent_minutes)
            select id, {self.id}, 960, 480, 240, 60 from added""")

    def add_tickets(self, count, opened_at, statuses, deadline="null", priority="normal"):
        """Shares them among its customers, each with an event a second for each status. The times
        are SQL, and `opened_at` may use the ticket's number, n. Triggers are off, for speed."""
        psql(f"""
            alter table ticket disable trigger user;
            alter table clock_event disable trigger user;
            with terms as (
                select *, row_number() over () - 1 as place from contract where calendar_id = {self.id}),
              added as (
                insert into ticket (customer_id, contract_id, subject, opened_at, status, priority,
                  deadline, deadline_day)
                select customer_id, id, 'Help', date_trunc('second', {opened_at}), '{statuses[-1]}',
                  '{priority}', due, (due at time zone '{ZONE}')::date
                from generate_series(1, {count}) n
                  join terms on place = n % (select count(*) from terms),
                  cast({deadline} as timestamptz) due
                order by n returning *)
            insert into clock_event (ticket_id, at, kind, actor_id, status, priority)
            select id, opened_at + (step - 1) * interval '1 s', 'opened', 1, event.status, priority
            from added, unnest(array{statuses}) with ordinality event (status, step)
            order by id, step;
            alter table ticket enable trigger user;
            alter table clock_event enable trigger user""")

    def open_tickets(self, count):
        """Returns the first, which the others copy."""
        ticket = open_ticket(self.token)
        self.add_tickets(count - 1, "now()", ["open"], f"'{check_saved_deadline(ticket)}'")
        return ticket

    def change(self, method, day):
        """Returns how many seconds it took to add or remove that holiday."""
        began = time.monotonic()
        call(MANAGER, method, f"{self.path}/holidays/{day}", status=204)
        return time.monotonic() - began

    def count_due_at(self, deadline):
        return int(psql(f"""
            select count(*) from ticket join contract on contract.id = contract_id
            where calendar_id = {self.id} and deadline = '{deadline}'"""))


def analyze():
    psql("analyze contract, ticket, clock_event")


def days_after(deadline, days):
    return f"{datetime.date.fromisoformat(deadline[:10]) + datetime.timedelta(days)}{deadline[10:]}"
