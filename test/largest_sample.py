#!/usr/bin/env python3
"""Takes the largest sample that fits in an upload through the built server, has a recruiter write
all the notes that they can, and restarts it."""
from served import Client, Refused, with_server

MAX_BYTES = 2_000_000


def largest_sample():
    """Returns the file, with the shortest rows and the greatest weights, and its number of places."""
    text, count = "place,order,school_id,name,weight\n", 0
    while True:
        n = count + 1
        rows = f"{n},0,a{n},A,100000000\n{n},1,b{n},B,\n{n},2,c{n},C,\n"
        if len(text) + len(rows) > MAX_BYTES:
            return text, count
        text, count = text + rows, n


def recruit(admin):
    text, count = largest_sample()
    admin.sign_in("admin").open_country("BIG", text)
    assert len(admin.call("samples/list", code="BIG")) == count

    ann = admin.invite("ann", "BIG")
    rows = ann.call("book/rows", code="BIG")
    ann.call("steps/invite_all", seen=[row["bookmark"] for row in rows])
    ann.call("steps/log", seen={"code": "BIG", "number": 1, "entry_count": 1}, step="agree")
    return ann, count, write_notes(ann)


def write_notes(ann):
    """Adds the longest notes to place 2 until one is refused, and returns how many were saved."""
    note = "\x01" * 2_000  # No character takes more room in a reply.
    for saved in range(20_000):
        try:
            ann.call("steps/log", seen={"code": "BIG", "number": 2, "entry_count": 1 + saved}, step="note", note=note)
        except Refused as refusal:
            assert refusal.status == 400, refusal
            return saved
    return 20_000


def check(admin, ann, count, note_count):
    assert note_count == 5_000, note_count
    pages = [admin.call("places/one", code="BIG", number=2, page=page) for page in range(1, 102)]
    assert sum(len(page["history"]) for page in pages) == 1 + note_count
    report = ann.call("report/of_country", code="BIG", basis="weighted")
    places, weights = report["standing"]["places"], report["standing"]["tally"]
    assert (places["originals"], places["open_originals"]) == (1, count - 1), places
    assert int(weights["open_originals"]) == int(weights["originals"]) * (count - 1), weights
    assert ann.call("activity/of_country", code="BIG")["page"]["total"] == count + 1 + note_count
    assert len(ann.call("sheets/schools", code="BIG").splitlines()) == count + 1

    # A recruiter who is out of notes can still recruit.
    ann.call("steps/log", seen={"code": "BIG", "number": 3, "entry_count": 1}, step="refuse", reason="staff")


admin = Client()
ann, count, note_count = with_server(lambda: recruit(admin))
with_server(lambda: check(admin, ann, count, note_count))
print(f"{count} places and {note_count} notes")
