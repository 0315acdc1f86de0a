#!/usr/bin/env python3
"""Checks what README.md says about the mail settings, which differ in a scene and under `stet run`."""
import quopri, socketserver, tempfile, threading
from studio import PASSWORD, PORT, Browser, add_therapist, book, coming_dates, joined, server, signed_in_manager, wait_for

RELAY = f"127.0.0.1:{PORT + 1}"
ANN = "ann@example.com"


class Relay(socketserver.StreamRequestHandler):
    """Takes any mail, and adds all that it's told to `heard`."""
    heard = b""

    def handle(self):
        self.wfile.write(b"220 ready\r\n")
        in_message = False
        for line in self.rfile:
            Relay.heard += line
            if not in_message or line == b".\r\n":
                in_message = line == b"DATA\r\n"
                self.wfile.write(b"354 go on\r\n" if in_message else b"221 bye\r\n" if line == b"QUIT\r\n" else b"250 ok\r\n")


def book_ann(hour):
    manager = signed_in_manager()
    book(manager, add_therapist(manager, "Mia", 540, 1020), coming_dates(1)[0], hour * 60, ANN)


def check_without_mail(folder, hour, **settings):
    with server(folder, **settings) as read_log:
        refusal = (403, {"kind": "forbidden", "message": "This site can't send email yet."})
        assert Browser().post("account/join", name="Ann", email=ANN, password=PASSWORD, code=None) == refusal
        assert Browser().post("reset/send_link", email=ANN) == refusal
        assert signed_in_manager().post("people/invite", name="Ann", email=ANN, role="client") == refusal
        book_ann(hour)
        wait_for("nobody can join, be invited or reset a password", read_log)
    assert "You're booked" not in read_log()


def check_printed_mail(folder):
    with server(folder, SMTP="log") as read_log:
        # These waited while there was no way to send them.
        wait_for("You're booked for 10:00", read_log)
        wait_for("You're booked for 11:00", read_log)

        ann = joined(ANN, read_log)
        assert [it["visit"]["appointment"]["start"] for it in ann.call("visits/mine")["visits"]] == [600, 660]


def check_relayed_mail(folder):
    socketserver.ThreadingTCPServer.allow_reuse_address = True
    with socketserver.ThreadingTCPServer(("127.0.0.1", PORT + 1), Relay) as relay:
        threading.Thread(target=relay.serve_forever, daemon=True).start()
        with server(folder, SMTP=RELAY, MAIL_FROM="desk@example.com", SITE_URL="https://studio.example") as read_log:
            book_ann(hour=12)
            for part in ["MAIL FROM:<desk@example.com>", "RCPT TO:<ann@example.com>", "You're booked for 12:00", "https://studio.example/appointments"]:
                wait_for(part, lambda: quopri.decodestring(Relay.heard).decode())
        relay.shutdown()
    assert "You're booked" not in read_log()


def main():
    with tempfile.TemporaryDirectory() as folder:
        check_without_mail(folder, hour=10)
        check_without_mail(folder, hour=11, SMTP=RELAY)
        check_printed_mail(folder)
        check_relayed_mail(folder)


main()
