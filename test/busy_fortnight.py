#!/usr/bin/env python3
"""Checks that the built server searches a busy fortnight within two seconds, and books from it.

Five therapists each have twelve appointments a day, and on half of those the client offers every
time that they can. That's tried with ordinary days, and with the ones that allow the most moves.
"""
import tempfile, time
from studio import add_therapist, book, coming_dates, joined, server, signed_in_manager

THERAPISTS, DAYS = 5, 14


def fill(manager, clients, dates, shift, minutes, gap):
    """The gaps are all the same, so any move that joins two of them helps. The middle six offer."""
    for therapist in manager.call("therapists/list"):
        manager.call("therapists/remove", seen=therapist)

    for number, client in enumerate(clients):
        therapist = add_therapist(manager, f"Therapist {number}", *shift)
        for date in dates:
            for index in range(12):
                start = shift[0] + gap + (minutes + gap) * index
                email = f"ann{number}@example.com" if 3 <= index < 9 else None
                book(manager, therapist, date, start, email, minutes)

        for listed in client.call("visits/mine")["visits"]:
            if listed["choices"]:
                client.call("visits/offer", seen=listed["visit"], starts=listed["choices"], discount=5)


def search(manager, dates, minutes):
    wish = {"treatment": "Legs", "minutes": minutes, "price": 95, "first_day": dates[0], "last_day": dates[-1]}
    seconds = []
    for _ in range(3):
        began = time.monotonic()
        groups = manager.call("fitting/search", wish=wish)
        seconds.append(time.monotonic() - began)
    print(f"{minutes} minutes: {sum(len(it['ways']) for it in groups)} starts in {min(seconds) * 1000:.0f} ms")
    assert min(seconds) < 2
    return groups


def check(manager, dates, minutes, gap):
    """Only two moves, which join three gaps, make room for the caller who is booked here."""
    for length in [5, gap + 15, 480]:
        search(manager, dates, length)

    length = 2 * gap + minutes + 15
    groups = search(manager, dates, length)
    assert [it["place"]["date"] for it in groups] == [date for date in dates for _ in range(THERAPISTS)]
    assert all("two" in way["moves"] for it in groups for way in it["ways"]), groups[0]

    details = {"client_name": "Cy", "client_email": None, "treatment": "Legs", "minutes": length, "price": 95}
    began = time.monotonic()
    manager.call("way_booking/book", place=groups[0]["place"], way=groups[0]["ways"][0], details=details)
    print(f"booked in {(time.monotonic() - began) * 1000:.0f} ms")
    column = next(it for it in manager.call("board/day", date=dates[0])["columns"] if it["place"] == groups[0]["place"])
    assert sorted(float(it["appointment"]["discount"]) for it in column["bookings"]) == [0] * 11 + [5, 5]


def main():
    dates = coming_dates(DAYS)
    with tempfile.TemporaryDirectory() as folder, server(folder, SMTP="log") as read_log:
        manager = signed_in_manager()

        # Each therapist has a client of their own, so that no move is ruled out by another diary.
        clients = [joined(f"ann{number}@example.com", read_log) for number in range(THERAPISTS)]
        for shift, minutes, gap in [((480, 1230), 30, 30), ((0, 1440), 5, 106)]:
            fill(manager, clients, dates, shift, minutes, gap)
            check(manager, dates, minutes, gap)


main()
