#!/usr/bin/env python3
"""Runs several years' worth of sheets through the built server.

It checks the credit against a count made here, and that no screen's query has become slow,
whatever sheets a crew leaves waiting.
"""
import random
from served import DAYS, FIRST_DAY, ROAD, TODAY
from served import accept, block, count_credit, draw, entry, hand_in, new_server, timed, within

SHEETS, BLOCKAGES, WAITING = 3000, 300, 40
SLOWEST = 5.0  # seconds, which leaves room for a busy machine
BACKLOG = 480  # waiting sheets, on top of those
BACKLOG_SLOWDOWN = 8  # times as long as the totals took without them


def check(engineer, ann):
    random.seed(1)
    blockages = [draw(20_000) for _ in range(BLOCKAGES)]
    sheets = list(dict.fromkeys(draw(3_000) for _ in range(SHEETS)))
    for blockage in blockages:
        block(engineer, entry(*blockage))
    for place, sheet in enumerate(sheets):
        number = hand_in(ann, entry(*sheet))
        if place >= WAITING:
            accept(engineer, number)

    replies = {}
    for export in ["pass/standing", "diary/days", "register/list", "review/queue", "credit/totals"]:
        arguments = {"through": TODAY} if export == "diary/days" else {}
        replies[export] = within(SLOWEST, engineer, export, tries=1, **arguments)

    shown = (replies["credit/totals"]["all"]["credited"], replies["pass/standing"]["blocked"])
    assert shown == count_credit(blockages, sheets[WAITING:]), shown


def time_limit(engineer):
    """Goes by how long the totals take just now, so that a slow or busy machine is allowed longer."""
    return BACKLOG_SLOWDOWN * min(timed(engineer, "credit/totals")[1] for _ in range(3))


def draw_backlogs():
    """Yields backlogs of each length of sheet, dated on the first day or throughout the seasons."""
    for length in [1, 3_000, ROAD - 2 * BACKLOG]:
        for days in [1, DAYS]:
            starts = random.sample(range(0, ROAD - length, 2), BACKLOG)
            yield [entry(random.randrange(days), start, start + length) for start in starts]


def check_backlog(engineer, ann, backlog):
    """Hands in the sheets, times the costliest call of each query, and withdraws them."""
    limit = time_limit(engineer)
    numbers = [hand_in(ann, it) for it in backlog]
    road = {"from": 0, "to": ROAD}
    print(f"With sheets such as {backlog[0]}:")
    for export, arguments in [
        ("pass/standing", {}),
        ("diary/days", {"through": TODAY}),
        ("register/list", {}),
        ("register/one", {"number": numbers[0]}),
        ("review/queue", {}),
        ("credit/totals", {}),
        ("credit/statement", {}),
        ("preview/sheet", {"date": TODAY, "stretch": road}),
        ("preview/sheet", {"date": str(FIRST_DAY), "stretch": road}),
        ("preview/blockage", {"date": str(FIRST_DAY), "stretch": road}),
        ("preview/still_clear", {"date": str(FIRST_DAY), "stretch": road}),
    ]:
        within(limit, engineer, export, **arguments)

    for line in ann.call("register/list")[numbers[0] - 1:]:
        ann.call("sheets/withdraw", seen=line["sheet"])


def check_flood(engineer, ann):
    """Hands in every other meter of the road as a sheet of its own, until that's refused."""
    limit = time_limit(engineer)
    for start in range(0, 20_000, 2):
        try:
            hand_in(ann, entry(0, start, start + 1))
        except AssertionError as refusal:
            assert "Your crew has 1,000 sheets waiting." in str(refusal), refusal
            break
    within(limit, engineer, "credit/totals")

    # A full crew can still correct a sheet, and has room again once one is decided on.
    waiting = [it["sheet"] for it in ann.call("register/list") if it["sheet"]["status"] == "waiting"]
    assert len(waiting) == 1_000
    ann.call("sheets/correct", seen=waiting[0], entry=entry(1, 0, 5))
    engineer.call("review/send_back", seen=waiting[1], reason="Too short")
    hand_in(ann, entry(1, 5, 9))


with new_server() as people:
    check(*people)
    for backlog in draw_backlogs():
        check_backlog(*people, backlog)
    check_flood(*people)
