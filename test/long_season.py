#!/usr/bin/env python3
"""Runs several years' worth of sheets through the built server.

It checks the credit against a count made here, and that no screen's query has become slow,
whatever sheets a crew leaves waiting.
"""
import datetime, random, time
from served import DAYS, FIRST_DAY, ROAD, count_credit, draw, entry, hand_in, new_server

SHEETS, BLOCKAGES, WAITING = 3000, 300, 40
SLOWEST = 5.0  # seconds, which leaves room for a busy machine
BACKLOG = 480  # waiting sheets, on top of those
BACKLOG_SLOWDOWN = 8  # times as long as the totals took without them


def check(engineer, ann):
    random.seed(1)
    blockages = [draw(20_000) for _ in range(BLOCKAGES)]
    sheets = list(dict.fromkeys(draw(3_000) for _ in range(SHEETS)))
    for blockage in blockages:
        engineer.call("blockages/record", cause="snowfall", timing="before", entry=entry(*blockage))
    for place, sheet in enumerate(sheets):
        number = hand_in(ann, entry(*sheet))
        if place >= WAITING:
            page = engineer.call("register/one", number=number)
            engineer.call("review/accept", seen=page["sheet"], effect=page["outcome"]["effect"])

    replies = {}
    for export in ["pass/standing", "diary/days", "register/list", "review/queue", "credit/totals"]:
        arguments = {"through": str(datetime.date.today())} if export == "diary/days" else {}
        began = time.monotonic()
        replies[export] = engineer.call(export, **arguments)
        took = time.monotonic() - began
        print(f"{export} took {took * 1000:.0f} ms")
        assert took < SLOWEST

    shown = (replies["credit/totals"]["all"]["credited"], replies["pass/standing"]["blocked"])
    assert shown == count_credit(blockages, sheets[WAITING:]), shown


def timed(client, export, **arguments):
    began = time.monotonic()
    client.call(export, **arguments)
    return time.monotonic() - began


def time_limit(engineer):
    """Goes by how long the totals take just now, so that a slow or busy machine is allowed longer."""
    return BACKLOG_SLOWDOWN * min(timed(engineer, "credit/totals") for _ in range(3))


def draw_backlogs():
    """Yields backlogs of each length of sheet, dated on the first day or throughout the seasons."""
    for length in [1, 3_000, ROAD - 2 * BACKLOG]:
        for days in [1, DAYS]:
            starts = random.sample(range(0, ROAD - length, 2), BACKLOG)
            yield [entry(random.randrange(days), start, start + length) for start in starts]


def check_backlog(engineer, ann, backlog):
    """Hands in the sheets, times the costliest call of each query, and withdraws them."""
    limit = time_limit(engineer)
    numbers = [hand_in(ann, it) for it in backlog]
    today, road = str(datetime.date.today()), {"from": 0, "to": ROAD}
    for export, arguments in [
        ("pass/standing", {}),
        ("diary/days", {"through": today}),
        ("register/list", {}),
        ("register/one", {"number": numbers[0]}),
        ("review/queue", {}),
        ("credit/totals", {}),
        ("credit/statement", {}),
        ("preview/sheet", {"date": today, "stretch": road}),
        ("preview/sheet", {"date": str(FIRST_DAY), "stretch": road}),
        ("preview/blockage", {"date": str(FIRST_DAY), "stretch": road}),
        ("preview/still_clear", {"date": str(FIRST_DAY), "stretch": road}),
    ]:
        # The best of three leaves out most of what else the machine is doing.
        is_quick = any(timed(engineer, export, **arguments) < limit for _ in range(3))
        assert is_quick, f"{export} took over {limit:.2f} s, with sheets such as {backlog[0]}"

    for line in ann.call("register/list")[numbers[0] - 1:]:
        ann.call("sheets/withdraw", seen=line["sheet"])


def check_flood(engineer, ann):
    """Hands in every other meter of the road as a sheet of its own, until that's refused."""
    limit = time_limit(engineer)
    for start in range(0, 20_000, 2):
        try:
            hand_in(ann, entry(0, start, start + 1))
        except AssertionError as refusal:
            assert "Your crew has 1,000 sheets waiting." in str(refusal), refusal
            break
    times = [timed(engineer, "credit/totals") for _ in range(3)]
    assert min(times) < limit, f"the totals took {min(times):.2f} s, and may take {limit:.2f} s"

    # A full crew can still correct a sheet, and has room again once one is decided on.
    waiting = [it["sheet"] for it in ann.call("register/list") if it["sheet"]["status"] == "waiting"]
    assert len(waiting) == 1_000
    ann.call("sheets/correct", seen=waiting[0], entry=entry(1, 0, 5))
    engineer.call("review/send_back", seen=waiting[1], reason="Too short")
    hand_in(ann, entry(1, 5, 9))


with new_server() as people:
    check(*people)
    for backlog in draw_backlogs():
        check_backlog(*people, backlog)
    check_flood(*people)
