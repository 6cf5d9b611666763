#!/usr/bin/env python3
"""An admin who has sent 20,000 invitations can still be disabled, which ends them all."""
import concurrent.futures
import time

from built_server import Server

INVITATIONS = 20_000

addresses = [f"bea{number:05}@example.com" for number in range(INVITATIONS)]


def invite_all(server):
    with concurrent.futures.ThreadPoolExecutor(8) as pool:
        list(pool.map(lambda email: server.call("people/invite", name="Bea", email=email, role="admin"), addresses))


def disable_bea(server):
    [bea] = server.page("people/list", search="bea@")["rows"]
    began = time.monotonic()
    ended = server.call("people/set_disabled", id=bea["id"], is_disabled=True)
    print(f"disabling her took {time.monotonic() - began:.2f} s")
    assert ended == addresses, len(ended)
    assert server.page("people/list")["total"] == 2


with Server("bea@example.com", SMTP="log") as server:
    invite_all(server)
with Server(SMTP="log") as server:
    disable_bea(server)
