"""What the scripts here share. It has no #! line, so `stet test --scripts` doesn't run it."""
import contextlib, datetime, http.client, json, os, re, subprocess, time, uuid

PORT = int(os.environ["PORT"])
MANAGER, PASSWORD = "boss@example.com", "a-long-password"
MAIL_SETTINGS = ["SMTP", "SMTP_LOGIN", "MAIL_FROM", "SITE_URL"]
WEEK = "monday tuesday wednesday thursday friday saturday sunday".split()


class Browser:
    """Calls the server's exports as the page would, and keeps the session's cookie."""
    cookie = ""

    def post(self, export, **arguments):
        headers = {"Content-Type": "application/json", "Idempotency-Key": str(uuid.uuid4()), "Cookie": self.cookie}
        with contextlib.closing(http.client.HTTPConnection("127.0.0.1", PORT, timeout=30)) as connection:
            connection.request("POST", f"/_calls/{export}", json.dumps(arguments), headers)
            reply = connection.getresponse()
            self.cookie = reply.getheader("Set-Cookie", self.cookie).split(";")[0]
            return reply.status, json.loads(reply.read())

    def call(self, export, **arguments):
        status, result = self.post(export, **arguments)
        assert status == 200, (export, status, result)
        return result


def wait_for(pattern, read):
    for _ in range(300):
        if found := re.search(pattern, read()):
            return found
        time.sleep(0.1)
    raise SystemExit(f"{pattern} never came, in:\n{read()}")


@contextlib.contextmanager
def server(folder, **mail_settings):
    """Runs the built server with just these mail settings, and gives a function that reads its log."""
    env = {name: value for name, value in os.environ.items() if name not in MAIL_SETTINGS}
    env |= {"DATA": f"{folder}/data", "ADMIN_EMAIL": MANAGER, "ADMIN_PASSWORD": PASSWORD}
    with open(f"{folder}/log", "w") as log:
        process = subprocess.Popen([os.environ["PROGRAM"]], env=env | mail_settings, stdout=log, stderr=log)

    def read_log():
        with open(f"{folder}/log") as log:
            return log.read()

    try:
        wait_for("listening on", read_log)
        yield read_log
    finally:
        process.terminate()
        process.wait()


def signed_in_manager():
    manager = Browser()
    manager.call("account/sign_in", email=MANAGER, password=PASSWORD)
    return manager


def joined(email, read_log):
    """The server needs SMTP=log, since this takes the code from there."""
    client, account = Browser(), {"name": "Ann", "email": email, "password": PASSWORD}
    earlier = len(read_log())
    client.call("account/join", **account, code=None)
    code = wait_for(r"mail: +(\w{4}-\w{4}-\w{4})\n", lambda: read_log()[earlier:])[1]
    client.call("account/join", **account, code=code)
    return client


def coming_dates(count):
    """These start in three days, which is still to come in any time zone."""
    return [str(datetime.date.today() + datetime.timedelta(days=3 + n)) for n in range(count)]


def add_therapist(manager, name, start, end):
    """They work every day, with no break. Times are in minutes since midnight."""
    hours = {"shift": {"start": start, "end": end}, "break_time": None}
    return manager.call("therapists/add", profile={"name": name, "weekdays": WEEK, "hours": hours})


def book(manager, therapist, date, start, email, minutes=30):
    details = {"client_name": "Ann", "client_email": email, "treatment": "Legs", "minutes": minutes, "price": 30}
    place = {"date": date, "therapist_id": therapist}
    manager.call("bookings/add", place=place, start=f"{start // 60:02}:{start % 60:02}", details=details)
