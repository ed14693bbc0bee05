#!/usr/bin/env python3
"""Takes the largest sample that fits in an upload through the built server, has a recruiter write
all the notes that they can, and restarts it."""
import http.cookiejar, json, os, re, subprocess, time, urllib.error, urllib.request

URL = os.environ["URL"]
MAX_BYTES = 2_000_000
SETTINGS = dict(ADMIN_EMAIL="admin@example.com", ADMIN_PASSWORD="a-password", SMTP="log", DATA="data")


def wait_for(find):
    for _ in range(600):
        try:
            if found := find():
                return found
        except OSError:
            pass
        time.sleep(0.1)
    raise SystemExit("gave up waiting for the server:\n" + open("server.log").read())


def start():
    log = open("server.log", "a")
    return subprocess.Popen([os.environ["PROGRAM"]], env=os.environ | SETTINGS, stdout=log, stderr=log)


class Client:
    def __init__(self):
        cookies = urllib.request.HTTPCookieProcessor(http.cookiejar.CookieJar())
        self.opener = urllib.request.build_opener(cookies)

    def post(self, export, body, content_type):
        headers = {"Content-Type": content_type, "Origin": URL}
        began = time.monotonic()
        with self.opener.open(urllib.request.Request(f"{URL}/_calls/{export}", body, headers), timeout=60) as reply:
            result = json.load(reply)
        if export != "steps/log":
            print(f"{export}: {time.monotonic() - began:.2f} s")
        return result

    def call(self, export, **arguments):
        return self.post(export, json.dumps(arguments).encode(), "application/json")

    def upload(self, code, text):
        part = '--edge\r\nContent-Disposition: form-data; name="{}"{}\r\n\r\n{}\r\n'.format
        body = part("arguments", "", json.dumps({"code": code, "file": 1}))
        body += part("file", '; filename="sample.csv"', text) + "--edge--\r\n"
        self.post("samples/upload", body.encode(), "multipart/form-data; boundary=edge")


def largest_sample():
    """Returns the file, with the shortest rows and the greatest weights, and its number of places."""
    text, count = "place,order,school_id,name,weight\n", 0
    while True:
        n = count + 1
        rows = f"{n},0,a{n},A,100000000\n{n},1,b{n},B,\n{n},2,c{n},C,\n"
        if len(text) + len(rows) > MAX_BYTES:
            return text, count
        text, count = text + rows, n


def recruit(admin, ann):
    text, count = largest_sample()
    admin.call("account/sign_in", email="admin@example.com", password="a-password")
    admin.call("countries/add", code="BIG", details={"name": "Bigland"})
    admin.upload("BIG", text)
    assert len(admin.call("samples/list", code="BIG")) == count
    sample = admin.call("countries/heading", code="BIG")["sample"]
    admin.call("samples/release", seen={"code": "BIG", "sample": sample})

    admin.call("people/invite", name="Ann", email="ann@example.com", role="recruiter", country_code="BIG")
    link = wait_for(lambda: re.search(r"/reset#([\w-]+)", open("server.log").read()))
    ann.call("reset/set_password", code=link[1], password="a-password")
    ann.call("account/sign_in", email="ann@example.com", password="a-password")
    rows = ann.call("book/rows", code="BIG")
    ann.call("steps/invite_all", seen=[row["bookmark"] for row in rows])
    ann.call("steps/log", seen={"code": "BIG", "number": 1, "entry_count": 1}, step="agree")
    return count


def write_notes(ann):
    """Adds the longest notes to place 2 until one is refused, and returns how many were saved."""
    note = "\x01" * 2_000  # No character takes more room in a reply.
    for saved in range(20_000):
        try:
            ann.call("steps/log", seen={"code": "BIG", "number": 2, "entry_count": 1 + saved}, step="note", note=note)
        except urllib.error.HTTPError as refusal:
            assert refusal.code == 400, refusal.read()
            return saved
    return 20_000


def check(admin, ann, count, note_count):
    assert note_count == 5_000, note_count
    assert len(admin.call("places/one", code="BIG", number=2)["history"]) == 1 + note_count
    report = ann.call("report/of_country", code="BIG", basis="weighted")
    places, weights = report["standing"]["places"], report["standing"]["tally"]
    assert (places["originals"], places["open_originals"]) == (1, count - 1), places
    assert int(weights["open_originals"]) == int(weights["originals"]) * (count - 1), weights
    assert len(ann.call("activity/of_country", code="BIG")) == count + 1 + note_count
    assert len(ann.call("sheets/schools", code="BIG").splitlines()) == count + 1

    # A recruiter who is out of notes can still recruit.
    ann.call("steps/log", seen={"code": "BIG", "number": 3, "entry_count": 1}, step="refuse", reason="staff")


def with_server(work):
    server = start()
    try:
        wait_for(lambda: urllib.request.urlopen(f"{URL}/healthz", timeout=5))
        return work()
    finally:
        server.kill()
        server.wait()


admin, ann = Client(), Client()
count, note_count = with_server(lambda: (recruit(admin, ann), write_notes(ann)))
with_server(lambda: check(admin, ann, count, note_count))
print(f"{count} places and {note_count} notes")
