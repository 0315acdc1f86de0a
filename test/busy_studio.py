#!/usr/bin/env python3
"""Fills the built server with four busy weeks, and checks that the board is right and quick.

Six therapists each have ten appointments a day, and on four of those the client offers every
time that they can.
"""
import tempfile, time
from studio import MANAGER, add_therapist, book, coming_dates, server, signed_in_manager

THERAPISTS, DAYS = 6, 28

# Each appointment takes 30 minutes, with 15 between. The last ends at 16:15, of a day that ends at
# 19:00, so the largest free stretch comes after it.
STARTS = [540 + 45 * i for i in range(10)]


def fill(manager, dates):
    for number in range(THERAPISTS):
        therapist = add_therapist(manager, f"Therapist {number}", 540, 1140)
        for date in dates:
            for index, start in enumerate(STARTS):
                # The manager stands in for the flexible clients.
                book(manager, therapist, date, start, MANAGER if index >= 6 else None)

    for listed in manager.call("visits/mine")["visits"]:
        manager.call("visits/offer", seen=listed["visit"], starts=listed["choices"], discount=5)


def quickest(manager, export, **arguments):
    seconds = []
    for _ in range(3):
        began = time.monotonic()
        result = manager.call(export, **arguments)
        seconds.append(time.monotonic() - began)
    print(f"{export}: {min(seconds) * 1000:.0f} ms")
    assert min(seconds) < 2, "an open board asks for this every two seconds"
    return result


def check(manager, dates):
    board = quickest(manager, "board/day", date=dates[0])
    assert [column["largest"] for column in board["columns"]] == [{"start": 975, "end": 1140}] * THERAPISTS

    # In each diary, only moving the last appointment can lengthen that stretch.
    days = quickest(manager, "board/days_with_moves")
    assert days == [{"date": date, "clients": THERAPISTS} for date in dates], days
    assert quickest(manager, "clients/matching", typed="nobody") == []


def check_removal(manager, dates):
    """This goes through every diary, and ends the offers in one therapist's."""
    leaver = manager.call("therapists/list")[0]
    began = time.monotonic()
    manager.call("therapists/remove", seen=leaver)
    print(f"therapists/remove: {(time.monotonic() - began) * 1000:.0f} ms")
    on_offer = [it["therapist"] for it in manager.call("visits/mine")["visits"] if it["on_offer"]]
    assert len(on_offer) == (THERAPISTS - 1) * len(dates) * 4 and leaver["profile"]["name"] not in on_offer


def main():
    dates = coming_dates(DAYS)
    with tempfile.TemporaryDirectory() as folder, server(folder):
        manager = signed_in_manager()
        fill(manager, dates)
        check(manager, dates)
        check_removal(manager, dates)


main()
