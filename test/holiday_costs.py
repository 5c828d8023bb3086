#!/usr/bin/env python3
"""A holiday change may cost what its own tickets need, and nothing else may add much to that."""
import time
from concurrent.futures import ThreadPoolExecutor

from large_calendars import FIVE_EVENTS, TODAY, TOMORROW, Calendar, analyze, days_after
from servers import call, check_saved_deadline, open_ticket, play, psql, serving

CHANGES = [("PUT", TOMORROW), ("DELETE", TOMORROW), ("PUT", TODAY)]


@serving()
def today_on_a_busy_service():
    """Another customer has 280,000 events from yesterday and today."""
    Calendar().add_tickets(24_000, "now() - interval '30 days' - n * interval '1 min'", FIVE_EVENTS)
    analyze()
    Calendar("00:00", "24:00").add_tickets(56_000, "now() - (n + 5) * interval '2 s'", FIVE_EVENTS)

    # At first, Postgres's statistics know nothing of those, or of this calendar's tickets.
    larger = Calendar()
    larger.open_tickets(2000)
    later, today = larger.change("PUT", TOMORROW), larger.change("PUT", TODAY)
    assert today < 3 * later + 1, (later, today)

    analyze()
    calendar = Calendar()
    ticket = open_ticket(calendar.token)
    deadline = check_saved_deadline(ticket)
    with ThreadPoolExecutor() as pool:
        seconds = pool.submit(calendar.change, "PUT", TODAY)
        time.sleep(0.02)
        call(calendar.token, "POST", ticket + "/replies", {"body": "Hello?"}, 201)
    assert seconds.result() < 2, seconds.result()
    assert check_saved_deadline(ticket) == days_after(deadline, 1)


def rows_read():
    """Counts rows of tickets and events. A connection adds its own to this as it closes."""
    while psql("select count(*) from pg_stat_activity where datname = current_database()"
               " and backend_type = 'client backend'") != "1":
        time.sleep(0.1)
    return int(psql("""
        select sum(seq_tup_read
          + (select sum(idx_tup_read) from pg_stat_user_indexes where relid = tables.relid))
        from pg_stat_user_tables tables where relname in ('ticket', 'clock_event')"""))


def other_calendars_arent_read():
    """Whatever a small calendar has, its changes read few rows. Each is made often enough for
    Postgres to think of keeping a plan. The last scene's closed tickets are there too."""
    with serving():
        Calendar().open_tickets(20_000)
        calendars = {own: Calendar() for own in ("nothing", "old", "open", "closed")}
        calendars["old"].add_tickets(3, "now() - interval '30 days'", ["open"], "now() - interval '26 days'")
        calendars["open"].open_tickets(3)
        calendars["closed"].add_tickets(3, "now() - interval '1 hour'", FIVE_EVENTS)
        Calendar().open_tickets(20_000)
        analyze()

    for own, calendar in calendars.items():
        before = rows_read()
        with serving():
            for change in CHANGES * 10:
                calendar.change(*change)
        rows = rows_read() - before

        # Each holiday for today may read 10,000 events, to see whether the service has been quiet.
        assert rows < 10 * 15_000, (own, rows)


@serving()
def customers_add_little():
    """Other work may slow the machine, so each change is judged by its best of up to five tries."""
    best = {}
    for _ in range(5):
        calendars = {customers: Calendar(customers=customers) for customers in (1, 10_000)}
        for calendar in calendars.values():
            calendar.open_tickets(3000)
        analyze()
        for change in CHANGES:
            for customers, calendar in calendars.items():
                seconds = calendar.change(*change)
                best[change, customers] = min(seconds, best.get((change, customers), seconds))
        slow = [change for change in CHANGES if best[change, 10_000] > 1.5 * best[change, 1]]
        if not slow:
            return
    raise AssertionError([(change[0], best[change, 1], best[change, 10_000]) for change in slow])


play(today_on_a_busy_service, other_calendars_arent_read, customers_add_little)
