#!/usr/bin/env python3
"""An admin who has sent 20,000 invitations can still be disabled, which ends them all."""
import concurrent.futures
import json
import os
import subprocess
import time
import urllib.error
import urllib.request
import uuid

INVITATIONS = 20_000
URL, PASSWORD = os.environ["URL"], "a-long-test-password"


def post(path, arguments, cookie=""):
    headers = {"Content-Type": "application/json", "Origin": URL, "Cookie": cookie}
    headers["Idempotency-Key"] = str(uuid.uuid4())
    request = urllib.request.Request(f"{URL}/_calls/{path}", json.dumps(arguments).encode(), headers)
    return urllib.request.urlopen(request, timeout=60)


def as_admin(email, work):
    """Runs the server, whose settings add that admin, and gives `work` a way to call it as them."""
    settings = {"ADMIN_EMAIL": email, "ADMIN_PASSWORD": PASSWORD, "SMTP": "log"}
    with open("server.log", "a") as log:
        server = subprocess.Popen([os.environ["PROGRAM"]], env=os.environ | settings, stdout=log, stderr=log)
    try:
        cookie = sign_in(email)
        work(lambda path, **arguments: json.load(post(path, arguments, cookie)))
    finally:
        server.terminate()
        server.wait()


def sign_in(email):
    for _ in range(600):
        try:
            return post("account/sign_in", {"email": email, "password": PASSWORD}).headers["Set-Cookie"].split(";")[0]
        except urllib.error.HTTPError:
            raise
        except OSError:
            time.sleep(0.1)
    raise SystemExit("the server didn't start")


addresses = [f"bea{number:05}@example.com" for number in range(INVITATIONS)]


def invite_all(call):
    with concurrent.futures.ThreadPoolExecutor(8) as pool:
        list(pool.map(lambda email: call("people/invite", name="Bea", email=email, role="admin"), addresses))


def disable_bea(call):
    def people(search):
        return call("people/list", query={"search": search, "filter": "", "sort": "", "page": 1, "page_size": 25})

    [bea] = people("bea@")["rows"]
    began = time.monotonic()
    ended = call("people/set_disabled", id=bea["id"], is_disabled=True)
    print(f"disabling her took {time.monotonic() - began:.2f} s")
    assert ended == addresses, len(ended)
    assert people("")["total"] == 2


as_admin("bea@example.com", invite_all)
as_admin("admin@example.com", disable_bea)
