#!/usr/bin/env python3
"""Has ten recruiters each write all the notes that they can at one place, restarts the built server,
and reads that history."""
from served import Client, with_server

SAMPLE = "place,order,school_id,name\n1,0,a,Ash\n1,1,b,Birch\n1,2,c,Cedar\n"
RECRUITERS, NOTES_EACH = 10, 5_000
COUNT = RECRUITERS * NOTES_EACH


def log(recruiter, entry_count, **arguments):
    recruiter.call("steps/log", seen={"code": "BIG", "number": 1, "entry_count": entry_count}, **arguments)


def write_notes(admin):
    admin.sign_in("admin").open_country("BIG", SAMPLE)
    team = [admin.invite(f"r{n}", "BIG") for n in range(RECRUITERS)]
    for index in range(COUNT):
        log(team[index // NOTES_EACH], index, step="note", note="学" * 2_000 if index else "oldest one")
    return team[0]


def check(admin, recruiter):
    for reader in [admin, recruiter]:
        reader.call("places/one", code="BIG", number=1)
        reader.call("activity/of_country", code="BIG")
        reader.call("report/of_country", code="BIG", basis="weighted")

    log(recruiter, COUNT, step="invite")
    assert recruiter.call("places/one", code="BIG", number=1)["progress"]["original"] == "invited"


admin = Client()
recruiter = with_server(lambda: write_notes(admin))
with_server(lambda: check(admin, recruiter))
print(f"{COUNT} notes")
