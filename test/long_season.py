#!/usr/bin/env python3
"""Runs several years' worth of sheets through the built server.

It checks the credit against a count made here, and that no screen's query has become slow,
whatever sheets a crew leaves waiting.
"""
import datetime, http.client, json, os, random, re, subprocess, sys, tempfile, time, uuid

SHEETS, BLOCKAGES, WAITING, DAYS = 3000, 300, 40, 750
ROAD = 80_000  # meters
STEP = 10  # Markers are multiples of this, which keeps the count quick.
SLOWEST = 5.0  # seconds, which leaves room for a busy machine
BACKLOG = 480  # waiting sheets, on top of those
BACKLOG_SLOWDOWN = 8  # times as long as the totals took without them
FIRST_DAY = datetime.date.today() - datetime.timedelta(days=DAYS + 2)
PORT = int(os.environ["PORT"])


class Client:
    def __init__(self):
        self.connection = http.client.HTTPConnection("127.0.0.1", PORT, timeout=60)
        self.cookie = ""

    def call(self, export, **arguments):
        headers = {
            "Content-Type": "application/json",
            "Cookie": self.cookie,
            "Origin": f"http://127.0.0.1:{PORT}",
            "Idempotency-Key": str(uuid.uuid4()),
        }
        self.connection.request("POST", f"/_calls/{export}", json.dumps(arguments), headers)
        reply = self.connection.getresponse()
        body = reply.read()
        assert reply.status == 200, (export, reply.status, body)
        self.cookie = (reply.getheader("Set-Cookie") or self.cookie).split(";")[0]
        return json.loads(body)


def wait_for(find):
    for _ in range(300):
        try:
            if found := find():
                return found
        except ConnectionError:
            pass
        time.sleep(0.1)
    sys.exit("The server didn't answer.")


def signed_in(email):
    client = Client()
    client.call("account/sign_in", email=email, password="a-long-password")
    return client


def set_up(log_path):
    """Returns an engineer and a crew member, on a pass that has been described."""
    engineer = wait_for(lambda: signed_in("admin@example.com"))
    engineer.call("setup/describe", change={"was": None, "now": {
        "name": "Long La",
        "first_day": str(FIRST_DAY),
        "start": {"name": "South", "marker": 0, "altitude": 3000},
        "end": {"name": "North", "marker": ROAD // 1000, "altitude": 4000},
    }})
    engineer.call("people/invite", name="Ann", email="ann@example.com", role="member")
    code = wait_for(lambda: re.search(r"/reset#([\w.-]+)", open(log_path).read()))[1]
    Client().call("reset/set_password", code=code, password="a-long-password")
    ann = next(person for person in engineer.call("people/list") if person["name"] == "Ann")
    engineer.call("crews/assign", seen={"person_id": ann["id"], "crew": None}, number=engineer.call("crews/add", name="Yak"))
    return engineer, signed_in("ann@example.com")


def draw(longest):
    start = random.randrange(0, ROAD - STEP, STEP)
    return random.randrange(DAYS), start, min(ROAD, start + random.randrange(STEP, longest, STEP))


def entry(day, start, end):
    return {"date": str(FIRST_DAY + datetime.timedelta(days=day)), "from": start / 1000, "to": end / 1000}


def count_credit(blockages, sheets):
    blocked, credit = [True] * (ROAD // STEP), 0
    events = [(it, True) for it in blockages] + [(it, False) for it in sheets]
    for (_, start, end), is_blockage in sorted(events, key=lambda event: event[0][0]):
        cells = slice(start // STEP, end // STEP)
        credit += 0 if is_blockage else sum(blocked[cells]) * STEP
        blocked[cells] = [is_blockage] * len(blocked[cells])
    return credit, sum(blocked) * STEP


def check(engineer, ann):
    random.seed(1)
    blockages = [draw(20_000) for _ in range(BLOCKAGES)]
    sheets = list(dict.fromkeys(draw(3_000) for _ in range(SHEETS)))
    for blockage in blockages:
        engineer.call("blockages/record", cause="snowfall", timing="before", entry=entry(*blockage))
    for place, sheet in enumerate(sheets):
        number = ann.call("sheets/hand_in", entry=entry(*sheet))
        if place >= WAITING:
            page = engineer.call("register/one", number=number)
            engineer.call("review/accept", seen=page["sheet"], effect=page["outcome"]["effect"])

    replies = {}
    for export in ["pass/standing", "diary/days", "register/list", "review/queue", "credit/totals"]:
        arguments = {"through": str(datetime.date.today())} if export == "diary/days" else {}
        began = time.monotonic()
        replies[export] = engineer.call(export, **arguments)
        took = time.monotonic() - began
        print(f"{export} took {took * 1000:.0f} ms")
        assert took < SLOWEST

    shown = (replies["credit/totals"]["all"]["credited"], replies["pass/standing"]["blocked"])
    assert shown == count_credit(blockages, sheets[WAITING:]), shown


def timed(client, export, **arguments):
    began = time.monotonic()
    client.call(export, **arguments)
    return time.monotonic() - began


def time_limit(engineer):
    """Goes by how long the totals take just now, so that a slow or busy machine is allowed longer."""
    return BACKLOG_SLOWDOWN * min(timed(engineer, "credit/totals") for _ in range(3))


def draw_backlogs():
    """Yields backlogs of each length of sheet, dated on the first day or throughout the seasons."""
    for length in [1, 3_000, ROAD - 2 * BACKLOG]:
        for days in [1, DAYS]:
            starts = random.sample(range(0, ROAD - length, 2), BACKLOG)
            yield [entry(random.randrange(days), start, start + length) for start in starts]


def check_backlog(engineer, ann, backlog):
    """Hands in the sheets, times the costliest call of each query, and withdraws them."""
    limit = time_limit(engineer)
    numbers = [ann.call("sheets/hand_in", entry=it) for it in backlog]
    today, road = str(datetime.date.today()), {"from": 0, "to": ROAD}
    for export, arguments in [
        ("pass/standing", {}),
        ("diary/days", {"through": today}),
        ("register/list", {}),
        ("register/one", {"number": numbers[0]}),
        ("review/queue", {}),
        ("credit/totals", {}),
        ("credit/statement", {}),
        ("preview/sheet", {"date": today, "stretch": road}),
        ("preview/sheet", {"date": str(FIRST_DAY), "stretch": road}),
        ("preview/blockage", {"date": str(FIRST_DAY), "stretch": road}),
        ("preview/still_clear", {"date": str(FIRST_DAY), "stretch": road}),
    ]:
        # The best of three leaves out most of what else the machine is doing.
        is_quick = any(timed(engineer, export, **arguments) < limit for _ in range(3))
        assert is_quick, f"{export} took over {limit:.2f} s, with sheets such as {backlog[0]}"

    for line in ann.call("register/list")[numbers[0] - 1:]:
        ann.call("sheets/withdraw", seen=line["sheet"])


def check_flood(engineer, ann):
    """Hands in every other meter of the road as a sheet of its own, until that's refused."""
    limit = time_limit(engineer)
    for start in range(0, 20_000, 2):
        try:
            ann.call("sheets/hand_in", entry=entry(0, start, start + 1))
        except AssertionError as refusal:
            assert "Your crew has 1,000 sheets waiting." in str(refusal), refusal
            break
    times = [timed(engineer, "credit/totals") for _ in range(3)]
    assert min(times) < limit, f"the totals took {min(times):.2f} s, and may take {limit:.2f} s"

    # A full crew can still correct a sheet, and has room again once one is decided on.
    waiting = [it["sheet"] for it in ann.call("register/list") if it["sheet"]["status"] == "waiting"]
    assert len(waiting) == 1_000
    ann.call("sheets/correct", seen=waiting[0], entry=entry(1, 0, 5))
    engineer.call("review/send_back", seen=waiting[1], reason="Too short")
    ann.call("sheets/hand_in", entry=entry(1, 5, 9))


with tempfile.TemporaryDirectory() as folder, open(f"{folder}/log", "w") as log:
    settings = {
        "DATA": f"{folder}/data",
        "SMTP": "log",
        "ADMIN_EMAIL": "admin@example.com",
        "ADMIN_PASSWORD": "a-long-password",
    }
    server = subprocess.Popen([os.environ["PROGRAM"]], env=os.environ | settings, stdout=log, stderr=log)
    try:
        people = set_up(log.name)
        check(*people)
        for backlog in draw_backlogs():
            check_backlog(*people, backlog)
        check_flood(*people)
    finally:
        server.terminate()
        server.wait()
