"""What the scripts share: starting the built server, and calling it as the page would."""
import contextlib
import http.cookiejar
import json
import os
import pathlib
import re
import subprocess
import tempfile
import time
import urllib.error
import urllib.request
import uuid

URL = os.environ["URL"].rstrip("/")
EMAIL, PASSWORD = "lea@example.com", "a-long-test-password"
SERVER_LOG = tempfile.NamedTemporaryFile("a")

# These scripts fill every core while play.sh runs beside them. If they starve its Chromium, that's
# still writing to its profile when the folder is removed, and play.sh fails with ENOTEMPTY.
os.nice(19)


def new_browser():
    return urllib.request.build_opener(
        urllib.request.ProxyHandler({}), urllib.request.HTTPCookieProcessor(http.cookiejar.CookieJar())
    )


browser = new_browser()  # Lea's, who makes each call unless it's `by` someone else


def call(export, by=browser, **arguments):
    headers = {"content-type": "application/json", "origin": URL, "idempotency-key": uuid.uuid4().hex}
    request = urllib.request.Request(f"{URL}/_calls/{export}", json.dumps(arguments).encode(), headers)
    with by.open(request, timeout=30) as reply:
        return json.load(reply)


def refusal(export, **arguments):
    """Returns the reply if the call is refused as invalid, and "" if it's accepted."""
    try:
        call(export, **arguments)
    except urllib.error.HTTPError as reply:
        assert reply.code == 400, f"{export} got {reply.code}"
        return reply.read().decode()
    return ""


def timed(export, **arguments):
    began = time.monotonic()
    answer = call(export, **arguments)
    print(f"{export} took {1000 * (time.monotonic() - began):.0f} ms")
    return answer


def new_account(name):
    """Returns a new person's browser. They're invited, which also works once sign-up is closed."""
    person, email = new_browser(), f"{uuid.uuid4().hex}@example.com"
    call("people/invite", name=name, email=email, role="member")
    for _ in range(300):
        if mail := re.search(rf"{email}.*\n.*/reset#([^\s\"]+)\"?\n", pathlib.Path(SERVER_LOG.name).read_text()):
            call("reset/set_password", by=person, code=mail[1], password=PASSWORD)
            call("account/sign_in", by=person, email=email, password=PASSWORD)
            return person
        time.sleep(0.1)
    raise SystemExit("The server logged no invitation.")


def wait_for_server():
    for _ in range(300):
        try:
            return browser.open(f"{URL}/healthz", timeout=5).close()
        except OSError:
            time.sleep(0.1)
    raise SystemExit("The server didn't start.")


@contextlib.contextmanager
def signed_in_to_new_server():
    with tempfile.TemporaryDirectory() as folder:
        settings = dict(DATA=f"{folder}/data", ADMIN_EMAIL=EMAIL, ADMIN_PASSWORD=PASSWORD, SMTP="log")
        server = subprocess.Popen([os.environ["PROGRAM"]], env=os.environ | settings, stderr=SERVER_LOG)
        try:
            wait_for_server()
            call("account/sign_in", email=EMAIL, password=PASSWORD)
            yield
        finally:
            server.terminate()
            server.wait()
