#!/usr/bin/env python3
"""Starts the built server on data that commit 2267e7b saved, and checks that it still means the same.

Norway has four places, and "Urban North" has one space at place 1 and two at place 2. At place 1,
Ash refused, and Ann asked that it come back and then added a note, which was filed under Birch."""
from served import Client, unpack_data, with_server

OLD_NOTE, NEW_NOTE = "Saved before the upgrade.", "Ash can only do 3 May"


def notes(reader):
    history = reader.place("NOR", 1)["history"]
    return [(entry["school_name"], entry["note"]) for entry in history if entry["step"] == "note"]


def grant(admin, ann):
    assert notes(ann) == [("Birch 1", OLD_NOTE)], notes(ann)
    ann.log("NOR", 1, step="note", note=NEW_NOTE)
    admin.log("NOR", 1, step="grant")


def check(admin, ann):
    assert notes(admin) == [("Ash 1", NEW_NOTE), ("Birch 1", OLD_NOTE)], notes(admin)
    assert notes(ann) == [("Ash 1", NEW_NOTE)], notes(ann)
    strata = ann.call("report/of_country", code="NOR", basis="unweighted")["strata"]
    assert {it["name"]: it["eligible"] for it in strata} == {"Urban North": 1, "Urban  North": 1, "Rural": 2}, strata


unpack_data("2267e7b")
admin, ann = Client(), Client()
with_server(lambda: grant(admin.sign_in("admin"), ann.sign_in("ann")))
with_server(lambda: check(admin, ann))
print("the old note and strata are as they were")
