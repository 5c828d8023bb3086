#!/usr/bin/env python3
"""Times holidays on the largest calendars. It takes minutes, and needs a quiet machine:

    stet build && DATA=$(mktemp -d) PROGRAM=tmp/main PORT=8090 kit/bin/with-database slow/holidays.py
"""
import os
import sys

sys.path.insert(0, os.path.join(os.path.dirname(__file__), "..", "test"))
from large_calendars import TOMORROW, Calendar, days_after
from servers import check_saved_deadline, play, serving


def many_customers():
    """Moving 20,000 deadlines takes about as long with 10,000 customers as with one."""
    seconds = {}
    for customers in 1, 10_000:
        calendar = Calendar(customers=customers)
        deadline = check_saved_deadline(calendar.open_tickets(20_000))
        for method, days in ("PUT", 1), ("DELETE", 0):
            seconds[method, customers] = calendar.change(method, TOMORROW)
            print(f"{method} with {customers} customers: {seconds[method, customers]:.1f} s")
            assert calendar.count_due_at(days_after(deadline, days)) == 20_000

    for method in "PUT", "DELETE":
        assert seconds[method, 10_000] < 1.5 * seconds[method, 1], seconds


with serving():
    play(many_customers)
