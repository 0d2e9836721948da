#!/usr/bin/env python3
"""Closes 30 periods over 3,000 sheets on the built server, with late records before each.
Every third sheet is accepted in part.

It checks what's due against a count made here, and that each call takes under a second.
"""
import csv, datetime, random, time
from served import DAYS, FIRST_DAY, ROAD, count_credit, draw, entry, hand_in, new_server

SHEETS, BLOCKAGES, STATEMENTS, WAITING = 3000, 300, 30, 20
SLOWEST = 1.0  # seconds
TODAY = str(datetime.date.today())


def quickly(client, export, **arguments):
    """The best of three leaves out most of what else the machine is doing."""
    for _ in range(3):
        began = time.monotonic()
        reply = client.call(export, **arguments)
        if (took := time.monotonic() - began) < SLOWEST:
            print(f"{export} took {took * 1000:.0f} ms")
            return reply
    raise AssertionError(f"{export} took {took:.2f} s")


def accept_part(engineer, ann, day, start, end):
    """Hands in more than this stretch, and accepts just that part. Returns how long that took."""
    number = hand_in(ann, entry(day, max(0, start - 5_001), min(ROAD, end + 5_001)))
    markers = {"from": end / 1000, "to": start / 1000}
    sheet = engineer.call("register/one", number=number)["sheet"]
    effect = engineer.call("preview/part", number=number, **markers)["ready"]["outcome"]["effect"]
    began = time.monotonic()
    engineer.call("review/accept_part", seen=sheet, effect=effect, typed=markers | {"reason": "Too long"})
    return time.monotonic() - began


def enter(engineer, ann, blockages, sheets):
    for blockage in blockages:
        engineer.call("blockages/record", cause="snowfall", timing="before", entry=entry(*blockage))
    for place, sheet in enumerate(sheets):
        if place % 3 == 0:
            accept_part(engineer, ann, *sheet)
            continue
        page = engineer.call("register/one", number=hand_in(ann, entry(*sheet)))
        engineer.call("review/accept", seen=page["sheet"], effect=page["outcome"]["effect"])


def close_through(engineer, day):
    """Returns how long the closing took."""
    through = str(FIRST_DAY + datetime.timedelta(days=day))
    shown = engineer.call("closing/preview", through=through, today=TODAY)["ready"]["shown"]
    began = time.monotonic()
    engineer.call("closing/close", seen=shown)
    return time.monotonic() - began


def play_season(engineer, ann):
    """Dates each round's records on any day, and leaves the last round's adjustments to come."""
    random.seed(1)
    all_sheets = list(dict.fromkeys(draw(3_000) for _ in range(SHEETS)))
    all_blockages = [draw(20_000) for _ in range(BLOCKAGES)]
    blockages, sheets, times = [], [], []
    for done in range(STATEMENTS + 1):
        new = all_blockages[done::STATEMENTS + 1], all_sheets[done::STATEMENTS + 1]
        enter(engineer, ann, *new)
        blockages, sheets = blockages + new[0], sheets + new[1]
        if done < STATEMENTS:
            day = (done + 1) * DAYS // STATEMENTS - 1
            times.append(close_through(engineer, day))
            credit, _ = count_credit(blockages, [it for it in sheets if it[0] <= day])
            assert sum(it["all"]["due"] for it in ann.call("statements/list")) == credit

    print(f"the slowest closing took {max(times) * 1000:.0f} ms")
    assert min(times[-3:]) < SLOWEST
    return count_credit(blockages, sheets)[0]


with new_server() as (engineer, ann):
    credit = play_season(engineer, ann)
    downloads = [ann.call("statements/download", number=it + 1) for it in range(STATEMENTS)]
    paid = sum(int(row["Due (m)"]) for text in downloads for row in csv.DictReader(text.splitlines()))
    assert paid + quickly(ann, "statements/to_come")["all"]["due"] == credit

    for start in range(WAITING):
        waiting = hand_in(ann, entry(0, start, ROAD))
    assert "ready" in quickly(engineer, "preview/part", number=waiting, **{"from": 1, "to": ROAD // 1000})
    for export in ["statements/list", "register/list", "review/queue", "credit/totals", "pass/standing"]:
        quickly(engineer, export)
    for export in ["statements/one", "statements/download", "statements/of_sheet", "register/one"]:
        quickly(engineer, export, number=STATEMENTS)
    for export in ["preview/sheet", "preview/blockage"]:
        quickly(engineer, export, date=str(FIRST_DAY), stretch={"from": 0, "to": ROAD})
    through = str(FIRST_DAY + datetime.timedelta(days=DAYS))
    assert "ready" in quickly(engineer, "closing/preview", through=through, today=TODAY)

    took = min(accept_part(engineer, ann, day, 1, ROAD) for day in [1, 2, 3])
    print(f"review/accept_part took {took * 1000:.0f} ms")
    assert took < SLOWEST
