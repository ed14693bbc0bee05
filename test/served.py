"""What the scripts use to run the built server and to call it."""
import gzip, http.client, json, os, pathlib, re, select, subprocess, time, urllib.request

URL = os.environ["URL"]
SETTINGS = dict(ADMIN_EMAIL="admin@example.com", ADMIN_PASSWORD="a-password", SMTP="log", DATA="data")
EARLIER_DATA = pathlib.Path(__file__).resolve().parent / "earlier_data"


def unpack_data(commit):
    """Has the next server start on the data that this commit saved."""
    data = pathlib.Path(SETTINGS["DATA"])
    data.mkdir(mode=0o700)
    for file in (EARLIER_DATA / commit).glob("state.*.gz"):
        (data / file.stem).write_bytes(gzip.decompress(file.read_bytes()))


def sample_of(place_count):
    """Returns a sample's file, in which each place's schools are called Ash, Birch and Cedar."""
    rows = (f"{n},0,a{n},Ash\n{n},1,b{n},Birch\n{n},2,c{n},Cedar\n" for n in range(1, place_count + 1))
    return "place,order,school_id,name\n" + "".join(rows)


def wait_for(find):
    for _ in range(600):
        try:
            if found := find():
                return found
        except OSError:
            pass
        time.sleep(0.1)
    raise SystemExit("gave up waiting for the server:\n" + open("server.log").read())


def start():
    log = open("server.log", "a")
    return subprocess.Popen([os.environ["PROGRAM"]], env=os.environ | SETTINGS, stdout=log, stderr=log)


class Refused(Exception):
    def __init__(self, export, status, body):
        super().__init__(f"{export} answered {status}: {body}")
        self.status = status


class Client:
    """One person. They keep their connection while a server lasts, which makes many calls quicker."""

    def __init__(self):
        self.cookie = ""
        self.connection = http.client.HTTPConnection(URL.removeprefix("http://"), timeout=60)

    def post(self, export, body, content_type):
        if self.connection.sock and select.select([self.connection.sock], [], [], 0)[0]:
            self.connection.close()  # The server has closed its end.
        headers = {"Content-Type": content_type, "Origin": URL, "Cookie": self.cookie}
        began = time.monotonic()
        self.connection.request("POST", f"/_calls/{export}", body, headers)
        reply = self.connection.getresponse()
        text = reply.read()
        if reply.status != 200:
            raise Refused(export, reply.status, text)
        self.cookie = reply.getheader("Set-Cookie", self.cookie).split(";")[0]
        if (seconds := time.monotonic() - began) >= 0.1:
            print(f"{export}: {seconds:.2f} s")
        return json.loads(text)

    def call(self, export, **arguments):
        return self.post(export, json.dumps(arguments, ensure_ascii=False).encode(), "application/json")

    def upload(self, code, text):
        part = '--edge\r\nContent-Disposition: form-data; name="{}"{}\r\n\r\n{}\r\n'.format
        body = part("arguments", "", json.dumps({"code": code, "file": 1}))
        body += part("file", '; filename="sample.csv"', text) + "--edge--\r\n"
        self.post("samples/upload", body.encode(), "multipart/form-data; boundary=edge")

    def sign_in(self, name):
        self.call("account/sign_in", email=f"{name}@example.com", password="a-password")
        return self

    def open_country(self, code, sample_text):
        self.call("countries/add", code=code, details={"name": "Bigland"})
        self.upload(code, sample_text)
        sample = self.call("countries/heading", code=code)["sample"]
        self.call("samples/release", seen={"code": code, "sample": sample})

    def place(self, code, number):
        return self.call("places/one", code=code, number=number)

    def log(self, code, number, **arguments):
        """Takes a step from the place as it is now."""
        self.call("steps/log", seen=self.place(code, number)["bookmark"], **arguments)

    def invite(self, name, code):
        """Returns a new recruiter, who is signed in."""
        earlier = os.path.getsize("server.log")
        self.call("people/invite", name=name, email=f"{name}@example.com", role="recruiter", country_code=code)
        link = wait_for(lambda: re.search(rb'/reset#([\w-]+)"', open("server.log", "rb").read()[earlier:]))
        Client().call("reset/set_password", code=link[1].decode(), password="a-password")
        return Client().sign_in(name)


def with_server(work):
    server = start()
    try:
        wait_for(lambda: urllib.request.urlopen(f"{URL}/healthz", timeout=5))
        return work()
    finally:
        server.kill()
        server.wait()
