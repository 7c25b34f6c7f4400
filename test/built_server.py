"""Starts the built server for a script, and calls its exports as the page would."""
import contextlib, datetime, json, os, pathlib, re, subprocess, time, urllib.error, urllib.request, uuid

URL = os.environ["URL"]
ADMIN = {"email": "admin@example.com", "password": "a-long-password"}
LOG = pathlib.Path("server.log")  # Mail is printed here too.


class Client:
    """One person's calls, with their own cookies."""

    def __init__(self):
        cookies = urllib.request.HTTPCookieProcessor()
        self.cookies, self.opener = cookies.cookiejar, urllib.request.build_opener(cookies)

    def call(self, export, **arguments):
        headers = {"Content-Type": "application/json", "Idempotency-Key": str(uuid.uuid4()), "Origin": URL}
        request = urllib.request.Request(f"{URL}/_calls/{export}", json.dumps(arguments).encode(), headers)
        began = time.monotonic()
        try:
            body = self.opener.open(request, timeout=60).read()
        except urllib.error.HTTPError as refusal:
            raise SystemExit(f"{export}: {refusal.code} {refusal.read().decode()}")
        print(f"{export}: {time.monotonic() - began:.3f} s, {len(body)} bytes")
        return json.loads(body or "null")

    def announce_list(self, rows):
        text = "\n".join(rows)
        due = datetime.datetime.now(datetime.timezone.utc) + datetime.timedelta(days=1)
        seen = self.call("price_list/review", text=text)
        self.call("price_list/announce", text=text, seen=seen, due=due.isoformat(timespec="seconds"), note="")


admin = Client()


@contextlib.contextmanager
def server():
    settings = {"ADMIN_EMAIL": ADMIN["email"], "ADMIN_PASSWORD": ADMIN["password"], "SMTP": "log"}
    with open(LOG, "w") as log:
        process = subprocess.Popen([os.environ["PROGRAM"]], env=os.environ | settings, stdout=log, stderr=log)
    try:
        wait_until_healthy()
        admin.call("account/sign_in", **ADMIN)
        yield
    finally:
        process.terminate()
        process.wait()


def wait_until_healthy():
    for _ in range(600):
        with contextlib.suppress(OSError):
            return urllib.request.urlopen(f"{URL}/healthz")
        time.sleep(0.1)
    raise SystemExit("the server didn't start")


def invited(name, role, store_id=None):
    """Invites someone, and returns their client once they've followed the link and signed in."""
    email, logged = f"{name}@example.com", len(LOG.read_text())
    admin.call("people/invite", name=name, email=email, role=role, store_id=store_id)
    for _ in range(600):
        if link := re.search(r'/reset#(\w+)"', LOG.read_text()[logged:]):
            client = Client()
            client.call("reset/set_password", code=link[1], password="a-password")
            client.call("account/sign_in", email=email, password="a-password")
            return client
        time.sleep(0.1)
    raise SystemExit("the invitation wasn't mailed")
