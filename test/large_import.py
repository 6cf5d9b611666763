#!/usr/bin/env python3
"""Imports and undoes the largest files on the built server, and kills it during some of each."""
import contextlib
import datetime
import http.client
import threading
import time

from built_server import Server

ROWS, MAX_BYTES, SECONDS = 10_000, 5_000_000, 10
HEADER = "order,name,email,model,delivered_on,return_asked_on,return_reason"


class ImportingServer(Server):
    def preview(self, text):
        return self.upload("imports/preview", text)

    def confirm(self, text, shown):
        self.upload("imports/confirm", text, fingerprint=shown["fingerprint"])

    def saved(self):
        """The number of deliveries, and each import's deliveries and returns."""
        entries = self.page("import_list/page")["rows"]
        return self.call("models/list")[0]["deliveries"], [(it["deliveries"], it["returns"]) for it in entries]

    def undone(self):
        """The numbers of deliveries and of removed ones, and what the latest import's undo took, if any."""
        undo = self.page("import_list/page")["rows"][0].get("undo")
        took = undo and (undo["deliveries"], undo["returns"])
        return self.saved()[0], self.page("removals/page")["total"], took

    def kill_during(self, seconds, work):
        """Starts the server again afterwards. Returns whether the work was acknowledged."""
        is_acknowledged = False
        killing = threading.Timer(seconds, self.kill)
        killing.start()
        with contextlib.suppress(OSError, http.client.HTTPException):
            work()
            is_acknowledged = True
        killing.join()
        self.start()
        return is_acknowledged


def timed(label, work):
    began = time.monotonic()
    result = work()
    took = time.monotonic() - began
    print(f"{label} took {took:.2f} s")
    assert took < SECONDS, label
    return result, took


def largest_file(prefix, day, returned_on="", letter="睡"):
    """Has the most rows and nearly the most bytes, with the longest names and order numbers."""
    rows = (
        f"{prefix}{number:039},{letter * 100},{prefix}{number}@{'e' * 60}.{'x' * 50}.example,Cloud,{day},{returned_on},"
        for number in range(ROWS)
    )
    text = "\n".join([HEADER, *rows])
    assert 0.95 * MAX_BYTES < len(text.encode()) <= MAX_BYTES
    return text


def check_the_largest(server, day):
    text = largest_file("A", day)
    shown, _ = timed("previewing new deliveries", lambda: server.preview(text))
    assert shown["counts"]["new_deliveries"] == shown["counts"]["due"] == ROWS, shown["counts"]
    _, took = timed("importing them", lambda: server.confirm(text, shown))

    text = largest_file("A", day, returned_on=day, letter="眠")
    shown, _ = timed("previewing a return and a warning for each", lambda: server.preview(text))
    assert shown["counts"]["new_returns"] == len(shown["remarks"]) == ROWS, shown["counts"]
    timed("importing those", lambda: server.confirm(text, shown))
    assert server.saved() == (ROWS, [(0, ROWS), (ROWS, 0)]), server.saved()
    assert server.preview(text)["counts"]["already_recorded"] == ROWS
    return took


def check_odd_files(server):
    cell, commas = "é" * (MAX_BYTES // 2 - 100), "," * (MAX_BYTES - 100)
    for label, rows, problems in [
        ("every problem in every row", ["1,,,,,," + "x" * 490] * ROWS, ROWS),
        ("one long order number", [f"{cell},,,,,,"], 1),
        ("one long model", [f"1,,,{cell},,,"], 1),
        ("one long address", [f"A{0:039},,a@{cell},,,,"], 0),
        ("only line ends", ["\n" * len(commas)], 0),
        ("only empty rows", [",\n" * (len(commas) // 2)], 0),
        ("only commas", [commas], 0),
    ]:
        shown, _ = timed(label, lambda: server.preview("\n".join([HEADER, *rows])))
        assert shown["counts"]["problems"] == problems, (label, shown["counts"])

    names = [f"{number:x}" for number in range(800_000)]
    shown, _ = timed("a header of ignored columns", lambda: server.preview(",".join([HEADER, *names])))
    assert shown["ignored_columns"] == names
    shown, _ = timed("a header of only commas", lambda: server.preview(HEADER + commas))
    assert shown["ignored_columns"] == [""]


def check_kills(server, day, import_seconds):
    for prefix, share in zip("BCDE", [0.3, 0.6, 0.9, 1.2]):
        text, (count, entries) = largest_file(prefix, day), server.saved()
        shown = server.preview(text)
        is_acknowledged = server.kill_during(import_seconds * share, lambda: server.confirm(text, shown))

        saved = server.saved()
        has_all = saved == (count + ROWS, [(ROWS, 0), *entries])
        assert has_all or (saved == (count, entries) and not is_acknowledged), saved
        print(f"killed at {share} of an import's time, it restarted with {'all' if has_all else 'none'}")


def import_wrong_file(server, day):
    """Imports new deliveries, of which a tenth have a return. Returns the call that undoes that."""
    rows = (f"W{n},W,w{n}@example.com,Cloud,{day},{'' if n % 10 else day}," for n in range(ROWS))
    text = "\n".join([HEADER, *rows])
    server.confirm(text, server.preview(text))
    import_id = server.page("import_list/page")["rows"][0]["id"]
    asked, _ = timed("asking about an undo", lambda: server.call("undos/question", import_id=import_id))
    assert asked["undone"] == {"deliveries": ROWS, "returns": ROWS // 10}, asked
    return lambda: server.call("undos/confirm", import_id=import_id, fingerprint=asked["fingerprint"])


def check_undos(server, day):
    count, removed, _ = server.undone()
    _, took = timed("undoing", import_wrong_file(server, day))
    for share in [0.3, 0.6, 0.9, 1.2]:
        removed += ROWS
        assert server.undone() == (count, removed, (ROWS, ROWS // 10)), server.undone()
        undo = import_wrong_file(server, day)
        is_acknowledged = server.kill_during(took * share, undo)
        has_all = server.undone() == (count + ROWS, removed, None) and not is_acknowledged
        print(f"killed at {share} of an undo's time, it restarted with {'all' if has_all else 'none'}")
        if has_all:
            undo()
    assert server.undone() == (count, removed + ROWS, (ROWS, ROWS // 10)), server.undone()


def check_one_address(server):
    first, second = (
        "\n".join([HEADER, *(f"{prefix}{n},Inn,inn@example.com,Cloud,2020-01-01,," for n in range(ROWS))])
        for prefix in "XY"
    )
    server.confirm(first, server.preview(first))
    shown, _ = timed("previewing rows that are each like 10,000 others", lambda: server.preview(second))
    assert [it["text"][:9] for it in shown["remarks"]] == ["Order X0 "] * ROWS


with ImportingServer() as server:
    server.call("models/add", name="Cloud")

    # This is still due if midnight passes.
    delivered_on = datetime.date.fromisoformat(server.call("deliveries/today")) - datetime.timedelta(9)
    seconds = check_the_largest(server, delivered_on)
    check_odd_files(server)
    check_kills(server, delivered_on, seconds)
    check_undos(server, delivered_on)
    check_one_address(server)
