#!/usr/bin/env python3
"""Checks that the built server searches a busy fortnight within two seconds, and books from it.

Five therapists each have twelve appointments a day, and on half of those the client offers every
time that they can. That's tried with ordinary days, and with the ones that allow the most moves.
"""
import datetime, http.client, json, os, re, subprocess, tempfile, time, uuid

PORT = int(os.environ["PORT"])
THERAPISTS, DAYS = 5, 14
WEEK = "monday tuesday wednesday thursday friday saturday sunday".split()
PASSWORD = "a-long-password"


class Caller:
    def __init__(self):
        self.cookie = ""

    def call(self, export, **arguments):
        headers = {"Content-Type": "application/json", "Idempotency-Key": str(uuid.uuid4()), "Cookie": self.cookie}
        connection = http.client.HTTPConnection("127.0.0.1", PORT, timeout=30)
        connection.request("POST", f"/_calls/{export}", json.dumps(arguments), headers)
        reply = connection.getresponse()
        body = reply.read()
        connection.close()
        assert reply.status == 200, (export, reply.status, body)
        self.cookie = reply.getheader("Set-Cookie", self.cookie).split(";")[0]
        return json.loads(body)


def logged(log_path, pattern, count=1):
    for _ in range(300):
        with open(log_path) as log:
            found = re.findall(pattern, log.read())
        if len(found) >= count:
            return found[count - 1]
        time.sleep(0.1)
    raise SystemExit(f"{pattern} was never logged")


def joined(log_path, number):
    """Each therapist has a client of their own, so that no move is ruled out by another diary."""
    client, account = Caller(), {"name": "Ann", "email": f"ann{number}@example.com", "password": PASSWORD}
    client.call("account/join", **account, code=None)
    client.call("account/join", **account, code=logged(log_path, r"mail: +(\w{4}-\w{4}-\w{4})\n", number + 1))
    return client


def fill(manager, clients, dates, shift, minutes, gap):
    """The gaps are all the same, so any move that joins two of them helps. The middle six offer."""
    for therapist in manager.call("therapists/list"):
        manager.call("therapists/remove", seen=therapist)

    for number, client in enumerate(clients):
        hours = {"shift": {"start": shift[0], "end": shift[1]}, "break_time": None}
        therapist = manager.call("therapists/add", profile={"name": f"Therapist {number}", "weekdays": WEEK, "hours": hours})
        for date in dates:
            for index in range(12):
                start = shift[0] + gap + (minutes + gap) * index
                email = f"ann{number}@example.com" if 3 <= index < 9 else None
                details = {"client_name": "Ann", "client_email": email, "treatment": "Legs", "minutes": minutes, "price": 30}
                place = {"date": date, "therapist_id": therapist}
                manager.call("bookings/add", place=place, start=f"{start // 60:02}:{start % 60:02}", details=details)

        for listed in client.call("visits/mine")["visits"]:
            if listed["choices"]:
                client.call("visits/offer", seen=listed["visit"], starts=listed["choices"], discount=5)


def search(manager, dates, minutes):
    wish = {"treatment": "Legs", "minutes": minutes, "price": 95, "first_day": dates[0], "last_day": dates[-1]}
    seconds = []
    for _ in range(3):
        began = time.monotonic()
        groups = manager.call("fitting/search", wish=wish)
        seconds.append(time.monotonic() - began)
    print(f"{minutes} minutes: {sum(len(it['ways']) for it in groups)} starts in {min(seconds) * 1000:.0f} ms")
    assert min(seconds) < 2
    return groups


def check(manager, dates, minutes, gap):
    """Only two moves, which join three gaps, make room for the caller who is booked here."""
    for length in [5, gap + 15, 480]:
        search(manager, dates, length)

    length = 2 * gap + minutes + 15
    groups = search(manager, dates, length)
    assert [it["place"]["date"] for it in groups] == [date for date in dates for _ in range(THERAPISTS)]
    assert all("two" in way["moves"] for it in groups for way in it["ways"]), groups[0]

    details = {"client_name": "Cy", "client_email": None, "treatment": "Legs", "minutes": length, "price": 95}
    began = time.monotonic()
    manager.call("way_booking/book", place=groups[0]["place"], way=groups[0]["ways"][0], details=details)
    print(f"booked in {(time.monotonic() - began) * 1000:.0f} ms")
    column = next(it for it in manager.call("board/day", date=dates[0])["columns"] if it["place"] == groups[0]["place"])
    assert sorted(float(it["appointment"]["discount"]) for it in column["bookings"]) == [0] * 11 + [5, 5]


def main():
    today = datetime.date.today()
    dates = [str(today + datetime.timedelta(days=3 + n)) for n in range(DAYS)]
    with tempfile.TemporaryDirectory() as folder:
        settings = {"DATA": f"{folder}/data", "ADMIN_EMAIL": "boss@example.com", "ADMIN_PASSWORD": PASSWORD, "SMTP": "log"}
        with open(f"{folder}/log", "w") as log:
            server = subprocess.Popen([os.environ["PROGRAM"]], env=os.environ | settings, stdout=log, stderr=log)
        try:
            logged(log.name, "listening on")
            manager = Caller()
            manager.call("account/sign_in", email="boss@example.com", password=PASSWORD)
            clients = [joined(log.name, number) for number in range(THERAPISTS)]
            for shift, minutes, gap in [((480, 1230), 30, 30), ((0, 1440), 5, 106)]:
                fill(manager, clients, dates, shift, minutes, gap)
                check(manager, dates, minutes, gap)
        finally:
            server.terminate()
            server.wait()


main()
