#!/usr/bin/env python3
"""Has ten recruiters each write all the notes that they can at one place, restarts the built server,
and reads that history."""
import json
from queries import all_queries
from served import Client, sample_of, with_server

RECRUITERS, NOTES_EACH = 10, 5_000
COUNT = RECRUITERS * NOTES_EACH

ARGUMENTS = {"code": "BIG", "number": 1, "basis": "weighted"}
ONLY_FOR_THE_AGENCY = {"people/list", "requests/waiting", "samples/list"}
MAX_REPLY = 500_000  # characters, where the notes have 100 million


def log(recruiter, entry_count, **arguments):
    recruiter.call("steps/log", seen={"code": "BIG", "number": 1, "entry_count": entry_count}, **arguments)


def write_notes(admin):
    admin.sign_in("admin").open_country("BIG", sample_of(1))
    team = [admin.invite(f"r{n}", "BIG") for n in range(RECRUITERS)]
    for index in range(COUNT):
        log(team[index // NOTES_EACH], index, step="note", note="学" * 2_000 if index else "oldest one")
    return team[0]


def check_every_query(admin, recruiter):
    """No query needs the whole history in its memory or in its reply, including one that's added later."""
    for module, name, parameters in all_queries():
        export = f"{module}/{name}"
        arguments = {key: value for key, value in ARGUMENTS.items() if f"{key}: " in parameters}
        for reader in [admin] if export in ONLY_FOR_THE_AGENCY else [admin, recruiter]:
            size = len(json.dumps(reader.call(export, **arguments), ensure_ascii=False))
            assert size <= MAX_REPLY, f"{export} sent {size} characters"


def activity(reader, **query):
    return reader.call("activity/of_country", code="BIG", query=query)["page"]


def check(admin, recruiter):
    check_every_query(admin, recruiter)
    for reader in [admin, recruiter]:
        page_count = reader.call("places/one", code="BIG", number=1)["page_count"]
        last_page = reader.call("places/one", code="BIG", number=1, page=page_count)
        assert last_page["history"][-1]["note"] == "oldest one"
        assert [row["note"] for row in activity(reader, search="oldest one")["rows"]] == ["oldest one"]
        assert activity(reader, search="学学", filter="author:r9", sort="-author,at")["total"] == NOTES_EACH
        assert len(activity(reader, page_size=COUNT)["rows"]) == 1_000

    log(recruiter, COUNT, step="invite")
    assert recruiter.call("places/one", code="BIG", number=1)["progress"]["original"] == "invited"


admin = Client()
recruiter = with_server(lambda: write_notes(admin))
with_server(lambda: check(admin, recruiter))
print(f"{COUNT} notes")
