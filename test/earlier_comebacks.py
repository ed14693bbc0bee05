#!/usr/bin/env python3
"""Starts the built server on data that commit 027bcbe saved, which has each of the three requests to
come back, and checks that it answers as that commit did and can go on from there.

At Norway's place 1, all three schools refused, and then Cedar, Birch and Ash came back in turn. The
agency renamed that Birch "Beech". At place 2, Ash refused, and Ann asked that it come back and added
a note. pages.json.gz has that commit's replies for both places, to the admin and to Ann."""
import gzip, json
from served import EARLIER_DATA, Client, unpack_data, with_server

COMMIT = "027bcbe"


def statuses(page):
    return [page["progress"][turn] for turn in ["original", "first", "second"]]


def check(admin, ann):
    pages = json.loads(gzip.decompress((EARLIER_DATA / COMMIT / "pages.json.gz").read_bytes()))
    for name, reader in [("admin", admin), ("ann", ann)]:
        for number in [1, 2]:
            assert reader.place("NOR", number) == pages[f"{name} {number}"], (name, number)
    assert statuses(ann.place("NOR", 1)) == ["agreed", "stood_down", "stood_down"]

    for _ in range(3):
        admin.log("NOR", 1, step="take_back", note="It was a mistake.")
    page = ann.place("NOR", 1)
    assert statuses(page) == ["refused"] * 3, page
    assert page["slots"][1]["school"]["name"] == "Beech", page

    admin.log("NOR", 2, step="grant")
    note = ann.place("NOR", 2)["history"][1]
    assert (note["step"], note["school_name"], note["note"]) == ("note", "Ash 2", "Ash can only do 3 May"), note


unpack_data(COMMIT)
with_server(lambda: check(Client().sign_in("admin"), Client().sign_in("ann")))
print("the old comebacks, correction and note are as they were")
