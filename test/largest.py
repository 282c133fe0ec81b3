#!/usr/bin/env python3
"""Runs the built server with the largest fleet and the largest rules that it allows."""
import concurrent.futures
import functools
import random
import sys
import urllib.parse

sys.dont_write_bytecode = True
from harness import call, in_parallel, kind, running_server, send_report, set_up_station, timed_call

UNITS, KINDS, RULES = 2000, 100, 1000


def count_of(k):
    return 1 if k < 20 else 1000 if k == KINDS - 1 else 11


def run():
    admin, station, key = set_up_station()
    timed = functools.partial(timed_call, admin)

    # The nearer half of the fleet fills every kind but the last. Each of the others lists that one
    # last, so the matching searches all the full kinds first. hardest.py has a slower fleet still.
    def add_unit(n):
        capabilities = [kind(k) for k in random.Random(n).sample(range(KINDS - 1), 20)]
        if n >= UNITS // 2:
            capabilities[-1] = kind(KINDS - 1)
        body = {"call_sign": f"U{n}", "station_id": station, "capabilities": capabilities}
        return call(admin, "POST", "/units", body, 201)["id"]

    def report(n, status="available"):
        # The farthest unit is just within reach.
        send_report(key, units[n], status, 39 + 0.78 * n / UNITS)

    def add_rule(n):
        # Only a condition's last test passes, so all of them are tried. The first few rules
        # require nearly the whole fleet, and the rest require kinds that it lacks.
        last = "hazmat" if n else 'hazmat or call_type = "alarm"'
        condition = 'address like "%a%b" or ' * 85 + last
        requires = {kind(k): count_of(k) for k in range(n * 20, n * 20 + 20)}
        body = {"name": f"R{n}", "condition": condition, "requires": requires}
        call(admin, "POST", "/rules", body, 201)

    def facts(call_type, hazmat=False):
        return {"call_type": call_type, "address": "a" * 300, "hazmat": hazmat, "latitude": 39, "longitude": -77}

    def enter(call_type, hazmat=False):
        return timed("POST", "/incidents", facts(call_type, hazmat), 201)

    def update(incident, **changes):
        body = {**facts(incident["call_type"], incident["hazmat"]), "version": incident["version"], **changes}
        return timed("PUT", f"/incidents/{incident['id']}", body)

    units = in_parallel(add_unit, range(UNITS))
    in_parallel(report, range(UNITS))
    in_parallel(add_rule, range(RULES))
    assert len(call(admin, "GET", "/units")["items"]) == 500
    assert len(call(admin, "GET", "/rules")["items"]) == 100

    # Incidents come in together, while the terminal goes on reporting.
    with concurrent.futures.ThreadPoolExecutor(1) as pool:
        reports = pool.submit(in_parallel, report, range(UNITS))
        alarms = in_parallel(enter, ["alarm"] * 4)
        reports.result()
    sent = [each["unit_id"] for alarm in alarms for each in alarm["assignments"]]
    assert len(sent) == len(set(sent)) == 4 * 20

    disaster = enter("disaster", hazmat=True)
    assert len(disaster["rules"]) == RULES and len(disaster["requirements"]) == RULES * 20
    filled = sum(each["required"] - each["unmet"] for each in disaster["requirements"])
    assert filled == len(disaster["assignments"]) == sum(map(count_of, range(KINDS)))
    assert not set(sent) & {each["unit_id"] for each in disaster["assignments"]}
    assert call(admin, "GET", f"/incidents/{disaster['id']}") == disaster
    search = urllib.parse.quote("requirements.unmet > 0")
    assert call(admin, "GET", f"/incidents?filter={search}")["total"] == 1

    # With the same facts, nothing is added. The longest list that fits in a body names no unit.
    same = update(disaster, without=[0] * 21000)
    assert same["total_travel_seconds"] == disaster["total_travel_seconds"]
    assert len(same["assignments"]) == filled and not any(each["added"] for each in same["assignments"])
    first = timed("GET", f"/incidents/{disaster['id']}/versions/1")
    assert first["assignments"] == disaster["assignments"]

    # Incidents close and move together, while the terminal goes on reporting.
    with concurrent.futures.ThreadPoolExecutor(2) as pool:
        reports = pool.submit(in_parallel, report, range(UNITS))
        moving = pool.submit(update, same, latitude=39.4)
        in_parallel(lambda alarm: timed("POST", f"/incidents/{alarm['id']}/close"), alarms)
        reports.result()
    assert len(moving.result()["assignments"]) == filled
    emptied = update(moving.result(), without=units)
    assert not emptied["assignments"] and sum(each["spare"] for each in emptied["committed"]) >= filled

    # Each of these is so large that it has a page of the open list to itself.
    expected = [emptied["id"]] + [enter("disaster", hazmat=True)["id"] for _ in range(2)]
    page = timed("GET", "/open-incidents")
    assert page["items"] == [emptied]
    listed = [each["id"] for each in page["items"]]
    while "next" in page:
        page = timed("GET", f"/open-incidents?after={page['next']}")
        listed += [each["id"] for each in page["items"]]
    assert listed == expected

    def close():
        assert not timed("POST", f"/incidents/{disaster['id']}/close")["committed"]

    def reopen():
        return timed("POST", f"/incidents/{disaster['id']}/reopen")

    close()
    assert reopen() == emptied

    # A tenth of the fleet breaks down while the incident is closed and reopened again.
    broken = range(0, UNITS, 10)
    with concurrent.futures.ThreadPoolExecutor(1) as pool:
        reports = pool.submit(in_parallel, lambda n: report(n, "out_of_service"), broken)
        close()
        reopen()
        reports.result()
    gone = {units[n] for n in broken}
    assert reopen()["committed"] == [each for each in emptied["committed"] if each["unit_id"] not in gone]


with running_server():
    run()
