"""What the scripts share: a built server, its people, records to fill it with, and a way to time it."""
import contextlib, datetime, http.client, json, os, random, re, subprocess, sys, tempfile, time, uuid

DAYS = 750
ROAD = 80_000  # meters
STEP = 10  # Markers are multiples of this, which keeps the count quick.
FIRST_DAY = datetime.date.today() - datetime.timedelta(days=DAYS + 2)
TODAY = str(datetime.date.today())
PORT = int(os.environ["PORT"])


class Client:
    def __init__(self):
        self.connection = http.client.HTTPConnection("127.0.0.1", PORT, timeout=60)
        self.cookie = ""

    def call(self, export, **arguments):
        headers = {
            "Content-Type": "application/json",
            "Cookie": self.cookie,
            "Origin": f"http://127.0.0.1:{PORT}",
            "Idempotency-Key": str(uuid.uuid4()),
        }
        self.connection.request("POST", f"/_calls/{export}", json.dumps(arguments), headers)
        reply = self.connection.getresponse()
        body = reply.read()
        assert reply.status == 200, (export, reply.status, body)
        self.cookie = (reply.getheader("Set-Cookie") or self.cookie).split(";")[0]
        return json.loads(body)


def timed(client, export, **arguments):
    """Returns the reply, and how many seconds it took."""
    began = time.monotonic()
    reply = client.call(export, **arguments)
    return reply, time.monotonic() - began


def within(limit, client, export, tries=3, **arguments):
    """Returns the reply, if it comes in time. Trying again leaves out most of what else the machine is doing."""
    for _ in range(tries):
        reply, took = timed(client, export, **arguments)
        if took < limit:
            print(f"{export} took {took * 1000:.0f} ms")
            return reply
    raise AssertionError(f"{export} took {took:.2f} s, and may take {limit:.2f} s")


def wait_for(find):
    for _ in range(300):
        try:
            if found := find():
                return found
        except ConnectionError:
            pass
        time.sleep(0.1)
    sys.exit("The server didn't answer.")


def signed_in(email):
    client = Client()
    client.call("account/sign_in", email=email, password="a-long-password")
    return client


def set_up(log_path):
    """Returns an engineer and a crew member, on a pass that has been described."""
    engineer = wait_for(lambda: signed_in("admin@example.com"))
    engineer.call("setup/describe", change={"was": None, "now": {
        "name": "Long La",
        "first_day": str(FIRST_DAY),
        "start": {"name": "South", "marker": 0, "altitude": 3000},
        "end": {"name": "North", "marker": ROAD // 1000, "altitude": 4000},
    }})
    engineer.call("people/invite", name="Ann", email="ann@example.com", role="member")
    code = wait_for(lambda: re.search(r"/reset#([\w.-]+)", open(log_path).read()))[1]
    Client().call("reset/set_password", code=code, password="a-long-password")
    ann = next(person for person in engineer.call("people/list") if person["name"] == "Ann")
    engineer.call("crews/assign", seen={"person_id": ann["id"], "crew": None}, number=engineer.call("crews/add", name="Yak"))
    return engineer, signed_in("ann@example.com")


def draw(longest):
    start = random.randrange(0, ROAD - STEP, STEP)
    return random.randrange(DAYS), start, min(ROAD, start + random.randrange(STEP, longest, STEP))


def entry(day, start, end):
    return {"date": str(FIRST_DAY + datetime.timedelta(days=day)), "from": start / 1000, "to": end / 1000}


def hand_in(member, typed):
    return member.call("sheets/hand_in", typed=typed | {"crew": 1})


def accept(engineer, number):
    page = engineer.call("register/one", number=number)
    engineer.call("review/accept", seen=page["sheet"], effect=page["outcome"]["effect"])


def block(engineer, typed):
    engineer.call("blockages/record", cause="snowfall", timing="before", entry=typed)


def count_credit(blockages, sheets):
    blocked, credit = [True] * (ROAD // STEP), 0
    events = [(it, True) for it in blockages] + [(it, False) for it in sheets]
    for (_, start, end), is_blockage in sorted(events, key=lambda event: event[0][0]):
        cells = slice(start // STEP, end // STEP)
        credit += 0 if is_blockage else sum(blocked[cells]) * STEP
        blocked[cells] = [is_blockage] * len(blocked[cells])
    return credit, sum(blocked) * STEP


@contextlib.contextmanager
def new_server():
    """Yields the engineer and the crew member."""
    with tempfile.TemporaryDirectory() as folder, open(f"{folder}/log", "w") as log:
        settings = {
            "DATA": f"{folder}/data",
            "SMTP": "log",
            "ADMIN_EMAIL": "admin@example.com",
            "ADMIN_PASSWORD": "a-long-password",
        }
        server = subprocess.Popen([os.environ["PROGRAM"]], env=os.environ | settings, stdout=log, stderr=log)
        try:
            yield set_up(log.name)
        finally:
            server.terminate()
            server.wait()
