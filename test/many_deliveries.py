#!/usr/bin/env python3
"""Records 20,000 deliveries on the built server, checks its counts against a plain sum, and
removes them all."""
import concurrent.futures
import datetime
import json
import os
import subprocess
import time
import urllib.error
import urllib.request
import uuid

DELIVERIES = 20_000
LAST_NIGHTS = [13, 43, 100]
URL = os.environ["URL"]
ADMIN = {"email": "admin@example.com", "password": "a-long-test-password"}


def post(path, arguments, cookie=""):
    headers = {"Content-Type": "application/json", "Origin": URL, "Cookie": cookie}
    headers["Idempotency-Key"] = str(uuid.uuid4())
    request = urllib.request.Request(f"{URL}/_calls/{path}", json.dumps(arguments).encode(), headers)
    return urllib.request.urlopen(request, timeout=60)


def sign_in():
    for _ in range(300):
        try:
            return post("account/sign_in", ADMIN).headers["Set-Cookie"].split(";")[0]
        except urllib.error.HTTPError:
            raise
        except OSError:
            time.sleep(0.1)
    raise SystemExit("the server didn't start")


def check(cookie):
    def call(path, **arguments):
        return json.load(post(path, arguments, cookie))

    def today():
        return datetime.date.fromisoformat(call("deliveries/today"))

    model, start = call("models/add", name="Cloud"), today()
    days = [start - datetime.timedelta(number % 400) for number in range(DELIVERIES)]

    def deliver(number):
        customer = {"name": f"Customer {number}", "email": f"c{number}@example.com"}
        order = {"order": str(number), "model_id": model, "delivered_on": str(days[number])}
        return call("deliveries/record", delivery=customer | order)

    with concurrent.futures.ThreadPoolExecutor(8) as pool:
        ids = list(pool.map(deliver, range(DELIVERIES)))

    def silent_on(day):
        return [sum((day - delivered).days > last for delivered in days) for last in LAST_NIGHTS]

    # Midnight may pass between these calls.
    before, began = today(), time.monotonic()
    [results] = call("results/overview", finished_only=False)
    print(f"the results took {time.monotonic() - began:.2f} s")
    silent = [stage["tally"]["silent"] for stage in results["by_stage"]]
    assert silent in (silent_on(before), silent_on(today())), silent

    began = time.monotonic()
    query = {"search": "c19999@", "filter": "", "sort": "name", "page": 1, "page_size": 25}
    found = call("delivery_list/page", query=query)
    print(f"a search took {time.monotonic() - began:.2f} s")
    assert [row["order"] for row in found["rows"]] == ["19999"], found

    def remove(id):
        call("corrections/remove", seen=call("deliveries/one", id=id)["shown"])

    with concurrent.futures.ThreadPoolExecutor(8) as pool:
        list(pool.map(remove, ids[1:]))
    time.sleep(0.01)  # so that the last has a millisecond of its own
    remove(ids[0])

    began = time.monotonic()
    found = call("removals/page", query=query | {"search": "", "sort": ""})
    print(f"the removed deliveries took {time.monotonic() - began:.2f} s")
    assert (found["total"], found["rows"][0]["order"]) == (DELIVERIES, "0"), found
    report = call("model_report/one", id=model, stage="week", finished_only=False)
    assert (report["removed"], report["summary"]["customers"]) == (DELIVERIES, 0), report


settings = {"ADMIN_EMAIL": ADMIN["email"], "ADMIN_PASSWORD": ADMIN["password"]}
with open("server.log", "w") as log:
    server = subprocess.Popen([os.environ["PROGRAM"]], env=os.environ | settings, stdout=log, stderr=log)
    try:
        check(sign_in())
    finally:
        server.terminate()
        server.wait()
