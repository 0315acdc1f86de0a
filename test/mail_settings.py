#!/usr/bin/env python3
"""Checks what README.md says about the mail settings, which differ in a scene and under `stet run`."""
import contextlib, datetime, http.client, json, os, quopri, re, socketserver, subprocess, tempfile, threading, time, uuid

PORT = int(os.environ["PORT"])
RELAY = f"127.0.0.1:{PORT + 1}"
SETTINGS = ["SMTP", "SMTP_LOGIN", "MAIL_FROM", "SITE_URL"]
ANN = {"name": "Ann", "email": "ann@example.com", "password": "a-long-password"}


class Caller:
    cookie = ""

    def post(self, export, **arguments):
        headers = {"Content-Type": "application/json", "Idempotency-Key": str(uuid.uuid4()), "Cookie": self.cookie}
        with contextlib.closing(http.client.HTTPConnection("127.0.0.1", PORT, timeout=30)) as connection:
            connection.request("POST", f"/_calls/{export}", json.dumps(arguments), headers)
            reply = connection.getresponse()
            self.cookie = reply.getheader("Set-Cookie", self.cookie).split(";")[0]
            return reply.status, json.loads(reply.read())

    def call(self, export, **arguments):
        status, result = self.post(export, **arguments)
        assert status == 200, (export, status, result)
        return result


class Relay(socketserver.StreamRequestHandler):
    """Takes any mail, and adds all that it's told to `heard`."""
    heard = b""

    def handle(self):
        self.wfile.write(b"220 ready\r\n")
        in_message = False
        for line in self.rfile:
            Relay.heard += line
            if not in_message or line == b".\r\n":
                in_message = line == b"DATA\r\n"
                self.wfile.write(b"354 go on\r\n" if in_message else b"221 bye\r\n" if line == b"QUIT\r\n" else b"250 ok\r\n")


def wait_for(pattern, read):
    for _ in range(300):
        if found := re.search(pattern, read()):
            return found
        time.sleep(0.1)
    raise SystemExit(f"{pattern} never came, in:\n{read()}")


@contextlib.contextmanager
def server(folder, **settings):
    """Runs the server with just these mail settings, and gives a function that reads its log."""
    env = {name: value for name, value in os.environ.items() if name not in SETTINGS}
    env |= {"DATA": f"{folder}/data", "ADMIN_EMAIL": "boss@example.com", "ADMIN_PASSWORD": "a-long-password"}
    with open(f"{folder}/log", "w") as log:
        process = subprocess.Popen([os.environ["PROGRAM"]], env=env | settings, stdout=log, stderr=log)

    def read_log():
        with open(f"{folder}/log") as log:
            return log.read()

    try:
        wait_for("listening on", read_log)
        yield read_log
    finally:
        process.terminate()
        process.wait()


def signed_in_manager():
    manager = Caller()
    manager.call("account/sign_in", email="boss@example.com", password="a-long-password")
    return manager


def book_ann(start):
    manager = signed_in_manager()
    week = "monday tuesday wednesday thursday friday saturday sunday".split()
    hours = {"shift": {"start": 540, "end": 1020}, "break_time": None}
    therapist = manager.call("therapists/add", profile={"name": "Mia", "weekdays": week, "hours": hours})
    place = {"date": str(datetime.date.today() + datetime.timedelta(days=3)), "therapist_id": therapist}
    details = {"client_name": "Ann", "client_email": ANN["email"], "treatment": "Legs", "minutes": 30, "price": 30}
    manager.call("bookings/add", place=place, start=start, details=details)


def check_without_mail(folder, start, **settings):
    with server(folder, **settings) as read_log:
        refusal = (403, {"kind": "forbidden", "message": "This site can't send email yet."})
        assert Caller().post("account/join", **ANN, code=None) == refusal
        assert Caller().post("reset/send_link", email=ANN["email"]) == refusal
        assert signed_in_manager().post("people/invite", name="Ann", email=ANN["email"], role="client") == refusal
        book_ann(start)
        wait_for("nobody can join, be invited or reset a password", read_log)
    assert "You're booked" not in read_log()


def check_printed_mail(folder):
    with server(folder, SMTP="log") as read_log:
        # These waited while there was no way to send them.
        wait_for("You're booked for 10:00", read_log)
        wait_for("You're booked for 11:00", read_log)

        ann = Caller()
        ann.call("account/join", **ANN, code=None)
        code = wait_for(r"mail: +(\w{4}-\w{4}-\w{4})\n", read_log)[1]
        ann.call("account/join", **ANN, code=code)
        assert [it["visit"]["appointment"]["start"] for it in ann.call("visits/mine")["visits"]] == [600, 660]


def check_relayed_mail(folder):
    socketserver.ThreadingTCPServer.allow_reuse_address = True
    with socketserver.ThreadingTCPServer(("127.0.0.1", PORT + 1), Relay) as relay:
        threading.Thread(target=relay.serve_forever, daemon=True).start()
        with server(folder, SMTP=RELAY, MAIL_FROM="desk@example.com", SITE_URL="https://studio.example") as read_log:
            book_ann("12:00")
            for part in ["MAIL FROM:<desk@example.com>", "RCPT TO:<ann@example.com>", "You're booked for 12:00", "https://studio.example/appointments"]:
                wait_for(part, lambda: quopri.decodestring(Relay.heard).decode())
        relay.shutdown()
    assert "You're booked" not in read_log()


def main():
    with tempfile.TemporaryDirectory() as folder:
        check_without_mail(folder, "10:00")
        check_without_mail(folder, "11:00", SMTP=RELAY)
        check_printed_mail(folder)
        check_relayed_mail(folder)


main()
