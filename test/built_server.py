"""What the scripts share for starting the built server and calling it. This isn't a test itself."""
import http.cookiejar
import json
import os
import pathlib
import re
import subprocess
import tarfile
import time
import urllib.error
import urllib.request
import uuid

URL = os.environ["URL"].rstrip("/")
EMAIL, PASSWORD = "admin@example.com", "only-for-these-tests"
browser = urllib.request.build_opener(
    urllib.request.ProxyHandler({}), urllib.request.HTTPCookieProcessor(http.cookiejar.CookieJar())
)


def call(export, **arguments):
    headers = {"content-type": "application/json", "origin": URL, "idempotency-key": uuid.uuid4().hex}
    request = urllib.request.Request(f"{URL}/_calls/{export}", json.dumps(arguments).encode(), headers)
    try:
        with browser.open(request, timeout=60) as reply:
            return json.loads(reply.read() or "null")
    except urllib.error.HTTPError as refusal:
        raise SystemExit(f"{export} got {refusal.code}: {refusal.read().decode()}")


def timed(export, **arguments):
    began = time.monotonic()
    result = call(export, **arguments)
    print(f"{export} took {time.monotonic() - began:.3f} s")
    return result


def wait_for_server():
    for _ in range(300):
        try:
            return browser.open(f"{URL}/healthz", timeout=5).close()
        except OSError:
            time.sleep(0.1)
    raise SystemExit("The server didn't start.")


def between(low, high):
    return {"low": low, "high": high}


def set_standard(**changes):
    was = call("standards/current")["standard"]
    timed("standards/set", change={"was": was, "now": {**was, **changes}})


def start(address, width, slope):
    return call("surveys/start", address=address, outline={"width": width, "slope": slope})


def sign_in(email):
    call("account/sign_in", email=email, password=PASSWORD)


def invite(email, role):
    def mailed_codes():
        with open("server.log") as log:
            return re.findall(r"http\S+#([\w.~-]+)", log.read())

    earlier = len(mailed_codes())
    call("people/invite", name=email.split("@")[0], email=email, role=role)
    for _ in range(300):
        if codes := mailed_codes()[earlier:]:
            return call("reset/set_password", code=codes[0], password=PASSWORD)
        time.sleep(0.1)
    raise SystemExit("No invitation was mailed.")


def decide(export, survey, **arguments):
    timed(export, seen=call("surveys/get", id=survey)["sheet"], **arguments)


def refusal(send, export, *rest, **arguments):
    try:
        send(export, *rest, **arguments)
    except SystemExit as why:
        return str(why)
    raise SystemExit(f"{export} wasn't refused.")


def with_server(check, saved_data=None):
    """Runs `check` as the admin. `saved_data` names an archive in this folder for the server to start on."""
    if saved_data:
        with tarfile.open(pathlib.Path(__file__).with_name(saved_data)) as archive:
            archive.extractall(os.environ.get("DATA", "data"))

    settings = {**os.environ, "ADMIN_EMAIL": EMAIL, "ADMIN_PASSWORD": PASSWORD, "SMTP": "log"}
    with open("server.log", "w") as log:
        server = subprocess.Popen([os.environ["PROGRAM"]], env=settings, stdout=log, stderr=log)
        try:
            wait_for_server()
            sign_in(EMAIL)
            check()
        finally:
            server.terminate()
            server.wait()
