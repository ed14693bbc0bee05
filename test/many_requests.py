#!/usr/bin/env python3
"""Has ten recruiters each make all the requests that they can, with the longest notes, restarts the
built server, and reads the agency's list."""
from served import Client, sample_of, with_server

CODES, RECRUITERS, REQUESTS_EACH = ["NOR", "CHL"], 10, 5_000
COUNT = RECRUITERS * REQUESTS_EACH
PLACES = COUNT // len(CODES)

# The countries take turns and the places count down, so the list is in no key's order.
ASKED = [(CODES[index % len(CODES)], PLACES - index // len(CODES)) for index in range(COUNT)]


def ask(admin):
    admin.sign_in("admin")
    for code in CODES:
        admin.open_country(code, sample_of(PLACES))
    team = [admin.invite(f"r{n}", CODES[n % len(CODES)]) for n in range(RECRUITERS)]
    for index, (code, number) in enumerate(ASKED):
        seen = {"code": code, "number": number, "entry_count": 0}
        team[index % RECRUITERS].call("steps/log", seen=seen, step="ask_exclusion", note="学" * 2_000)


def listed(admin, **query):
    page = admin.call("requests/waiting", query=query)
    return page["total"], [(row["code"], row["number"]) for row in page["rows"]]


def check(admin):
    assert listed(admin) == (COUNT, ASKED[:25])
    assert listed(admin, page=COUNT, page_size=COUNT) == (COUNT, ASKED[-1_000:])
    assert sum(row["waiting_requests"] for row in admin.call("participation/overview", basis="weighted")) == COUNT

    admin.call("steps/log", seen={"code": "NOR", "number": PLACES, "entry_count": 1}, step="grant")
    assert listed(admin) == (COUNT - 1, ASKED[1:26])


admin = Client()
with_server(lambda: ask(admin))
with_server(lambda: check(admin))
print(f"{COUNT} requests")
