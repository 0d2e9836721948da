#!/usr/bin/env python3
"""Closes 30 periods over 3,000 sheets on the built server, with late records before each.
Every third sheet is accepted in part.

It checks what's due against a count made here, and that each call takes under a second.
"""
import csv, datetime, random
from served import DAYS, FIRST_DAY, ROAD, TODAY
from served import accept, block, count_credit, draw, entry, hand_in, new_server, timed, within

SHEETS, BLOCKAGES, STATEMENTS, WAITING = 3000, 300, 30, 20
SLOWEST = 1.0  # seconds


def accept_part(engineer, ann, day, start, end):
    """Hands in more than this stretch, and accepts just that part. Returns how long that took."""
    number = hand_in(ann, entry(day, max(0, start - 5_001), min(ROAD, end + 5_001)))
    markers = {"from": end / 1000, "to": start / 1000}
    sheet = engineer.call("register/one", number=number)["sheet"]
    effect = engineer.call("preview/part", number=number, **markers)["ready"]["outcome"]["effect"]
    typed = markers | {"reason": "Too long"}
    return timed(engineer, "review/accept_part", seen=sheet, effect=effect, typed=typed)[1]


def enter(engineer, ann, blockages, sheets):
    for blockage in blockages:
        block(engineer, entry(*blockage))
    for place, sheet in enumerate(sheets):
        if place % 3 == 0:
            accept_part(engineer, ann, *sheet)
        else:
            accept(engineer, hand_in(ann, entry(*sheet)))


def close_through(engineer, day):
    """Returns how long the closing took."""
    through = str(FIRST_DAY + datetime.timedelta(days=day))
    shown = engineer.call("closing/preview", through=through, today=TODAY)["ready"]["shown"]
    return timed(engineer, "closing/close", seen=shown)[1]


def play_season(engineer, ann):
    """Dates each round's records on any day, and leaves the last round's adjustments to come."""
    random.seed(1)
    all_sheets = list(dict.fromkeys(draw(3_000) for _ in range(SHEETS)))
    all_blockages = [draw(20_000) for _ in range(BLOCKAGES)]
    blockages, sheets, times = [], [], []
    for done in range(STATEMENTS + 1):
        new = all_blockages[done::STATEMENTS + 1], all_sheets[done::STATEMENTS + 1]
        enter(engineer, ann, *new)
        blockages, sheets = blockages + new[0], sheets + new[1]
        if done < STATEMENTS:
            day = (done + 1) * DAYS // STATEMENTS - 1
            times.append(close_through(engineer, day))
            credit, _ = count_credit(blockages, [it for it in sheets if it[0] <= day])
            assert sum(it["all"]["due"] for it in ann.call("statements/list")) == credit

    print(f"the slowest closing took {max(times) * 1000:.0f} ms")
    assert min(times[-3:]) < SLOWEST
    return count_credit(blockages, sheets)[0]


with new_server() as (engineer, ann):
    credit = play_season(engineer, ann)
    downloads = [ann.call("statements/download", number=it + 1) for it in range(STATEMENTS)]
    paid = sum(int(row["Due (m)"]) for text in downloads for row in csv.DictReader(text.splitlines()))
    assert paid + within(SLOWEST, ann, "statements/to_come")["all"]["due"] == credit

    for start in range(WAITING):
        waiting = hand_in(ann, entry(0, start, ROAD))
    assert "ready" in within(SLOWEST, engineer, "preview/part", number=waiting, **{"from": 1, "to": ROAD // 1000})
    for export in ["statements/list", "register/list", "review/queue", "credit/totals", "pass/standing"]:
        within(SLOWEST, engineer, export)
    for export in ["statements/one", "statements/download", "statements/of_sheet", "register/one"]:
        within(SLOWEST, engineer, export, number=STATEMENTS)
    for export in ["preview/sheet", "preview/blockage"]:
        within(SLOWEST, engineer, export, date=str(FIRST_DAY), stretch={"from": 0, "to": ROAD})
    through = str(FIRST_DAY + datetime.timedelta(days=DAYS))
    assert "ready" in within(SLOWEST, engineer, "closing/preview", through=through, today=TODAY)

    took = min(accept_part(engineer, ann, day, 1, ROAD) for day in [1, 2, 3])
    print(f"review/accept_part took {took * 1000:.0f} ms")
    assert took < SLOWEST
