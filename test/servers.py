"""What the scripts share. They need PROGRAM, PORT, an empty database in DATABASE_URL, and psql."""
import contextlib
import http.client
import json
import os
import subprocess
import time

MANAGER = "the admin's token for this script"
PORTS = [int(os.environ["PORT"]), int(os.environ["PORT"]) + 1]
DAYS = "monday tuesday wednesday thursday friday saturday sunday".split()
PRIORITIES = ["low", "normal", "high", "urgent"]


def call(token, method, path, body=None, status=200, copy=0, refusals=()):
    """Returns the reply's JSON, or None for a 409 whose code is one of `refusals`."""
    connection = http.client.HTTPConnection("127.0.0.1", PORTS[copy % 2], timeout=60)
    headers = {"authorization": f"Bearer {token}", "content-type": "application/json"}
    connection.request(method, path, None if body is None else json.dumps(body), headers)
    response = connection.getresponse()
    text = response.read()
    connection.close()
    if response.status == 409 and json.loads(text).get("code") in refusals:
        return None
    assert response.status == status, (method, path, response.status, text[:300])
    return json.loads(text) if text.startswith(b"{") else None


def wait_until_ready(copy):
    for _ in range(600):
        try:
            return call(MANAGER, "GET", "/me", copy=copy)
        except ConnectionError:
            time.sleep(0.1)
    raise AssertionError("the server didn't start")


def where_it_is_noon(now):
    """Takes a time in UTC. Returns the date and the name of a zone in which it's then about noon."""
    return now.date(), f"Etc/GMT{now.hour - 12:+}"


def add_customer(hours, holidays, minutes, zone="Europe/Berlin"):
    """Returns the token of a customer who has a contract, and their calendar's path."""
    new = {"name": "Hours", "time_zone": zone, "hours": hours, "holidays": holidays}
    calendar = call(MANAGER, "POST", "/calendars", new, 201)["id"]
    customer = call(MANAGER, "POST", "/customers", {"name": "😀" * 200}, 201)["id"]
    terms = {"calendar_id": calendar, "response_minutes": dict(zip(PRIORITIES, minutes))}
    call(MANAGER, "POST", f"/customers/{customer}/contracts", terms, 201)
    person = {"name": "Ann", "role": "customer", "customer_id": customer}
    account = call(MANAGER, "POST", "/accounts", person, 201)["id"]
    token = call(MANAGER, "POST", f"/accounts/{account}/token", status=201)["token"]
    return token, f"/calendars/{calendar}"


def open_ticket(token, copy=0):
    ticket = call(token, "POST", "/tickets", {"subject": "Help", "body": "Please"}, 201, copy)
    return f"/tickets/{ticket['id']}"


def check_saved_deadline(ticket):
    saved = call(MANAGER, "GET", ticket)["deadline"]
    assert saved == call(MANAGER, "GET", ticket + "/clock")["deadline"], ticket
    return saved


def psql(statements):
    """Runs them in one transaction, and returns what they print."""
    command = ["psql", "-XqAt", os.environ["DATABASE_URL"], "-c", statements]
    return subprocess.run(command, check=True, stdout=subprocess.PIPE, text=True).stdout.strip()


@contextlib.contextmanager
def serving(copies=1):
    servers = [
        subprocess.Popen(
            [os.environ["PROGRAM"]], env={**os.environ, "ADMIN_TOKEN": MANAGER, "PORT": str(port)}
        )
        for port in PORTS[:copies]
    ]
    try:
        for copy in range(copies):
            wait_until_ready(copy)
        yield
    finally:
        for server in servers:
            server.terminate()
            server.wait()


def play(*scenes):
    for scene in scenes:
        began = time.monotonic()
        scene()
        print(f"{scene.__name__}: {time.monotonic() - began:.1f} s", flush=True)
