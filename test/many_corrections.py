#!/usr/bin/env python3
"""Has the agency correct one school 50,000 times, with the longest details and notes, restarts the
built server, and reads that history."""
from served import Client, sample_of, with_server

COUNT = 50_000


def value(index):
    return f"v{index}.".ljust(200, "学")


def correct(admin):
    admin.sign_in("admin").open_country("BIG", sample_of(1))
    for index in range(COUNT):
        seen = {"code": "BIG", "number": 1, "entry_count": index}
        typed = dict.fromkeys(["name", "town", "contact"], value(index))
        admin.call("corrections/correct", seen=seen, turn="original", typed=typed, note="学" * 2_000)
    return admin.invite("ann", "BIG")


def check(ann):
    newest = ann.call("places/one", code="BIG", number=1)
    assert newest["slots"][0]["school"]["name"] == value(COUNT - 1)
    assert newest["history"][0]["school_name"] == value(COUNT - 2)
    oldest = ann.call("places/one", code="BIG", number=1, page=newest["page_count"])
    assert [entry["school_name"] for entry in oldest["history"][-2:]] == [value(0), "Ash"]

    def activity(**query):
        return ann.call("activity/of_country", code="BIG", query=query)["page"]

    assert [row["index"] for row in activity(search="v7.")["rows"]] == [8, 7]
    assert len(activity(filter="step:correct", page_size=COUNT)["rows"]) == 1_000
    assert value(COUNT - 1) in ann.call("sheets/schools", code="BIG")
    assert ann.call("book/rows", code="BIG")[0]["school"]["contact"] == value(COUNT - 1)
    assert len(ann.call("report/of_country", code="BIG", basis="weighted")["trend"]) >= 1


admin = Client()
ann = with_server(lambda: correct(admin))
with_server(lambda: check(ann))
print(f"{COUNT} corrections")
