#!/usr/bin/env python3
"""Enters a call that needs the whole of the largest fleet, and is slow to work out."""
import concurrent.futures
import os
import random
import signal
import subprocess
import sys
import time

sys.dont_write_bytecode = True
from harness import call, in_parallel, kind, running_server, send_report, set_up_station, timed_call

UNITS = 2000
FACTS = {"call_type": "spill", "address": "9 Elm St", "hazmat": True, "latitude": 39, "longitude": -77}

# A busy machine gives the server no time for this long, partway through a call.
STALL_SECONDS = 11


def run(server):
    admin, station, key = set_up_station()

    # The nearest 196 units fill kinds 0 to 97. Each of the others searches those before it takes
    # its last kind.
    def unit_row(n):
        kinds = random.Random(n).sample(range(98), 20)
        if n >= 196:
            kinds[-1] = 98 + n % 2
        return f"({n + 1}, 'U{n}', {station}, array{[kind(k) for k in kinds]})"

    def report(n):
        send_report(key, n + 1, "available", 39 + 0.7 * n / UNITS + (0.01 if n >= 196 else 0))

    def with_stall(method, path, body, status):
        with concurrent.futures.ThreadPoolExecutor(1) as pool:
            reply = pool.submit(timed_call, admin, method, path, body, status)
            time.sleep(1)
            server.send_signal(signal.SIGSTOP)
            try:
                time.sleep(STALL_SECONDS)
            finally:
                server.send_signal(signal.SIGCONT)
            return reply.result()

    # Adding these by the route takes half a minute, and largest.py already does that.
    insert = "insert into unit (id, call_sign, station_id, capabilities) values "
    insert += ", ".join(map(unit_row, range(UNITS)))
    psql = ["psql", "-qX", "-v", "ON_ERROR_STOP=1", os.environ["DATABASE_URL"]]
    subprocess.run(psql, input=insert, text=True, check=True)
    in_parallel(report, range(UNITS))
    for n in range(5):
        requires = {kind(k): 2 if k < 98 else 1000 for k in range(n * 20, n * 20 + 20)}
        call(admin, "POST", "/rules", {"name": f"R{n}", "condition": "hazmat", "requires": requires}, 201)

    for _ in range(2):
        incident = timed_call(admin, "POST", "/incidents", FACTS, 201)
        assert len(incident["assignments"]) == UNITS
        timed_call(admin, "POST", f"/incidents/{incident['id']}/close")

    incident = with_stall("POST", "/incidents", FACTS, 201)
    assert len(incident["assignments"]) == UNITS
    updated = with_stall("PUT", f"/incidents/{incident['id']}", {**FACTS, "version": 1}, 200)
    assert len(updated["assignments"]) == UNITS


with running_server() as server:
    run(server)
