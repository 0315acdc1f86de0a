#!/usr/bin/env python3
"""Fills the built server with four busy weeks, and checks that the board is right and quick.

Six therapists each have ten appointments a day, and on four of those the client offers every
time that they can.
"""
import datetime, http.client, json, os, subprocess, tempfile, time, uuid

PORT = int(os.environ["PORT"])
THERAPISTS, DAYS = 6, 28
WEEK = "monday tuesday wednesday thursday friday saturday sunday".split()

# Each appointment takes 30 minutes, with 15 between. The last ends at 16:15, of a day that ends at
# 19:00, so the largest free stretch comes after it.
STARTS = [540 + 45 * i for i in range(10)]


class Caller:
    def __init__(self):
        self.connection = http.client.HTTPConnection("127.0.0.1", PORT, timeout=30)
        self.cookie = ""

    def call(self, export, **arguments):
        headers = {"Content-Type": "application/json", "Idempotency-Key": str(uuid.uuid4()), "Cookie": self.cookie}
        self.connection.request("POST", f"/_calls/{export}", json.dumps(arguments), headers)
        reply = self.connection.getresponse()
        body = reply.read()
        assert reply.status == 200, (export, reply.status, body)
        self.cookie = reply.getheader("Set-Cookie", self.cookie).split(";")[0]
        return json.loads(body)


def signed_in():
    for _ in range(300):
        try:
            manager = Caller()
            manager.call("account/sign_in", email="boss@example.com", password="a-long-password")
            return manager
        except ConnectionRefusedError:
            time.sleep(0.1)
    raise SystemExit("the server didn't start")


def fill(manager, dates):
    for number in range(THERAPISTS):
        hours = {"shift": {"start": 540, "end": 1140}, "break_time": None}
        profile = {"name": f"Therapist {number}", "weekdays": WEEK, "hours": hours}
        therapist = manager.call("therapists/add", profile=profile)
        for date in dates:
            for index, start in enumerate(STARTS):
                # The manager stands in for the flexible clients.
                email = "boss@example.com" if index >= 6 else None
                details = {"client_name": "Ann", "client_email": email, "treatment": "Legs", "minutes": 30, "price": 30}
                place = {"date": date, "therapist_id": therapist}
                manager.call("bookings/add", place=place, start=f"{start // 60:02}:{start % 60:02}", details=details)

    for listed in manager.call("visits/mine")["visits"]:
        manager.call("visits/offer", seen=listed["visit"], starts=listed["choices"], discount=5)


def quickest(manager, export, **arguments):
    seconds = []
    for _ in range(3):
        began = time.monotonic()
        result = manager.call(export, **arguments)
        seconds.append(time.monotonic() - began)
    print(f"{export}: {min(seconds) * 1000:.0f} ms")
    assert min(seconds) < 2, "an open board asks for this every two seconds"
    return result


def check(manager, dates):
    board = quickest(manager, "board/day", date=dates[0])
    assert [column["largest"] for column in board["columns"]] == [{"start": 975, "end": 1140}] * THERAPISTS

    # In each diary, only moving the last appointment can lengthen that stretch.
    days = quickest(manager, "board/days_with_moves")
    assert days == [{"date": date, "clients": THERAPISTS} for date in dates], days
    assert quickest(manager, "clients/matching", typed="nobody") == []


def check_removal(manager, dates):
    """This goes through every diary, and ends the offers in one therapist's."""
    leaver = manager.call("therapists/list")[0]
    began = time.monotonic()
    manager.call("therapists/remove", seen=leaver)
    print(f"therapists/remove: {(time.monotonic() - began) * 1000:.0f} ms")
    on_offer = [it["therapist"] for it in manager.call("visits/mine")["visits"] if it["on_offer"]]
    assert len(on_offer) == (THERAPISTS - 1) * len(dates) * 4 and leaver["profile"]["name"] not in on_offer


def main():
    today = datetime.date.today()
    dates = [str(today + datetime.timedelta(days=3 + n)) for n in range(DAYS)]
    with tempfile.TemporaryDirectory() as folder:
        settings = {"DATA": f"{folder}/data", "ADMIN_EMAIL": "boss@example.com", "ADMIN_PASSWORD": "a-long-password"}
        with open(f"{folder}/log", "w") as log:
            server = subprocess.Popen([os.environ["PROGRAM"]], env=os.environ | settings, stdout=log, stderr=log)
        try:
            manager = signed_in()
            fill(manager, dates)
            check(manager, dates)
            check_removal(manager, dates)
        finally:
            server.terminate()
            server.wait()


main()
