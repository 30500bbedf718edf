"""What the scripts share: starting the built server, and calling it as the page would."""
import contextlib
import http.cookiejar
import json
import os
import subprocess
import tempfile
import time
import urllib.request
import uuid

URL = os.environ["URL"].rstrip("/")
EMAIL, PASSWORD = "lea@example.com", "a-long-test-password"
browser = urllib.request.build_opener(
    urllib.request.ProxyHandler({}), urllib.request.HTTPCookieProcessor(http.cookiejar.CookieJar())
)


def call(export, **arguments):
    headers = {"content-type": "application/json", "origin": URL, "idempotency-key": uuid.uuid4().hex}
    request = urllib.request.Request(f"{URL}/_calls/{export}", json.dumps(arguments).encode(), headers)
    with browser.open(request, timeout=30) as reply:
        return json.load(reply)


def timed(export, **arguments):
    began = time.monotonic()
    answer = call(export, **arguments)
    print(f"{export} took {1000 * (time.monotonic() - began):.0f} ms")
    return answer


def wait_for_server():
    for _ in range(300):
        try:
            return browser.open(f"{URL}/healthz", timeout=5).close()
        except OSError:
            time.sleep(0.1)
    raise SystemExit("The server didn't start.")


@contextlib.contextmanager
def signed_in_to_new_server():
    with tempfile.TemporaryDirectory() as folder:
        settings = dict(os.environ, DATA=f"{folder}/data", ADMIN_EMAIL=EMAIL, ADMIN_PASSWORD=PASSWORD)
        server = subprocess.Popen([os.environ["PROGRAM"]], env=settings, stderr=subprocess.DEVNULL)
        try:
            wait_for_server()
            call("account/sign_in", email=EMAIL, password=PASSWORD)
            yield
        finally:
            server.terminate()
            server.wait()
