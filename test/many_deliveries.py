#!/usr/bin/env python3
"""Records 20,000 deliveries on the built server, checks its counts against a plain sum, and
removes them all."""
import concurrent.futures
import datetime
import time

from built_server import Server

DELIVERIES = 20_000
LAST_NIGHTS = [13, 43, 100]


def check(server):
    call = server.call

    def today():
        return datetime.date.fromisoformat(call("deliveries/today"))

    model, start = call("models/add", name="Cloud"), today()
    days = [start - datetime.timedelta(number % 400) for number in range(DELIVERIES)]

    def deliver(number):
        customer = {"name": f"Customer {number}", "email": f"c{number}@example.com"}
        order = {"order": str(number), "model_id": model, "delivered_on": str(days[number])}
        return call("deliveries/record", delivery=customer | order)

    with concurrent.futures.ThreadPoolExecutor(8) as pool:
        ids = list(pool.map(deliver, range(DELIVERIES)))

    def silent_on(day):
        return [sum((day - delivered).days > last for delivered in days) for last in LAST_NIGHTS]

    # Midnight may pass between these calls.
    before, began = today(), time.monotonic()
    [results] = call("results/overview", finished_only=False)
    print(f"the results took {time.monotonic() - began:.2f} s")
    silent = [stage["tally"]["silent"] for stage in results["by_stage"]]
    assert silent in (silent_on(before), silent_on(today())), silent

    began = time.monotonic()
    found = server.page("delivery_list/page", search="c19999@", sort="name")
    print(f"a search took {time.monotonic() - began:.2f} s")
    assert [row["order"] for row in found["rows"]] == ["19999"], found

    def remove(id):
        call("corrections/remove", seen=call("deliveries/one", id=id)["shown"])

    with concurrent.futures.ThreadPoolExecutor(8) as pool:
        list(pool.map(remove, ids[1:]))
    time.sleep(0.01)  # so that the last has a millisecond of its own
    remove(ids[0])

    began = time.monotonic()
    found = server.page("removals/page")
    print(f"the removed deliveries took {time.monotonic() - began:.2f} s")
    assert (found["total"], found["rows"][0]["order"]) == (DELIVERIES, "0"), found
    report = call("model_report/one", id=model, stage="week", finished_only=False)
    assert (report["removed"], report["summary"]["customers"]) == (DELIVERIES, 0), report


with Server() as server:
    check(server)
