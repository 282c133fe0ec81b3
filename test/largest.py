#!/usr/bin/env python3
"""Runs the built server with the largest fleet and the largest rules that it allows."""
import concurrent.futures
import datetime
import http.client
import json
import os
import random
import subprocess
import time
import urllib.parse

PASSWORD = "a password for this test"
UNITS, KINDS, RULES = 2000, 100, 1000


def call(token, method, path, body=None, status=200):
    connection = http.client.HTTPConnection("127.0.0.1", int(os.environ["PORT"]))
    headers = {"content-type": "application/json"}
    if token:
        headers["authorization"] = f"Bearer {token}"
    connection.request(method, path, None if body is None else json.dumps(body), headers)
    response = connection.getresponse()
    text = response.read()
    connection.close()
    assert response.status == status, (method, path, response.status, text[:300])
    return json.loads(text) if text else None


def in_parallel(work, items):
    with concurrent.futures.ThreadPoolExecutor(8) as pool:
        return list(pool.map(work, items))


def kind(n):
    return f"{n:040}"


def count_of(k):
    return 1 if k < 20 else 1000 if k == KINDS - 1 else 11


def run():
    admin = call(None, "POST", "/login", {"name": "admin", "password": PASSWORD})["token"]
    station = call(admin, "POST", "/stations", {"name": "North"}, 201)["id"]
    new_key = {"label": "desk", "password": PASSWORD}
    key = call(admin, "POST", f"/stations/{station}/keys", new_key, 201)["key"]

    # This is the matching's hardest case. The nearer half of the fleet fills every kind but the
    # last. Each of the others lists that one last, so it searches all the full kinds first.
    def add_unit(n):
        capabilities = [kind(k) for k in random.Random(n).sample(range(KINDS - 1), 20)]
        if n >= UNITS // 2:
            capabilities[-1] = kind(KINDS - 1)
        body = {"call_sign": f"U{n}", "station_id": station, "capabilities": capabilities}
        return call(admin, "POST", "/units", body, 201)["id"]

    def report(n, status="available"):
        now = datetime.datetime.now(datetime.timezone.utc).isoformat()
        latitude = 39 + 0.78 * n / UNITS  # The farthest unit is just within reach.
        body = {"status": status, "latitude": latitude, "longitude": -77, "as_of": now}
        call(key, "PUT", f"/terminal/units/{units[n]}", body)

    def add_rule(n):
        # Only a condition's last test passes, so all of them are tried. The first few rules
        # require nearly the whole fleet, and the rest require kinds that it lacks.
        last = "hazmat" if n else 'hazmat or call_type = "alarm"'
        condition = 'address like "%a%b" or ' * 85 + last
        requires = {kind(k): count_of(k) for k in range(n * 20, n * 20 + 20)}
        body = {"name": f"R{n}", "condition": condition, "requires": requires}
        call(admin, "POST", "/rules", body, 201)

    def timed(method, path, body=None, status=200):
        started = time.monotonic()
        reply = call(admin, method, path, body, status)
        print(f"{method} {path}: {time.monotonic() - started:.2f} s")
        return reply

    def facts(call_type, hazmat=False):
        return {"call_type": call_type, "address": "a" * 300, "hazmat": hazmat, "latitude": 39, "longitude": -77}

    def enter(call_type, hazmat=False):
        return timed("POST", "/incidents", facts(call_type, hazmat), 201)

    def update(incident, **changes):
        body = {**facts(incident["call_type"], incident["hazmat"]), "version": incident["version"], **changes}
        return timed("PUT", f"/incidents/{incident['id']}", body)

    units = in_parallel(add_unit, range(UNITS))
    in_parallel(report, range(UNITS))
    in_parallel(add_rule, range(RULES))
    assert len(call(admin, "GET", "/units")["items"]) == 500
    assert len(call(admin, "GET", "/rules")["items"]) == 100

    # Incidents come in together, while the terminal goes on reporting.
    with concurrent.futures.ThreadPoolExecutor(1) as pool:
        reports = pool.submit(in_parallel, report, range(UNITS))
        alarms = in_parallel(enter, ["alarm"] * 4)
        reports.result()
    sent = [each["unit_id"] for alarm in alarms for each in alarm["assignments"]]
    assert len(sent) == len(set(sent)) == 4 * 20

    disaster = enter("disaster", hazmat=True)
    assert len(disaster["rules"]) == RULES and len(disaster["requirements"]) == RULES * 20
    filled = sum(each["required"] - each["unmet"] for each in disaster["requirements"])
    assert filled == len(disaster["assignments"]) == sum(map(count_of, range(KINDS)))
    assert not set(sent) & {each["unit_id"] for each in disaster["assignments"]}
    assert call(admin, "GET", f"/incidents/{disaster['id']}") == disaster
    search = urllib.parse.quote("requirements.unmet > 0")
    assert call(admin, "GET", f"/incidents?filter={search}")["total"] == 1

    # With the same facts, nothing is added. The longest list that fits in a body names no unit.
    same = update(disaster, without=[0] * 21000)
    assert same["total_travel_seconds"] == disaster["total_travel_seconds"]
    assert len(same["assignments"]) == filled and not any(each["added"] for each in same["assignments"])
    first = timed("GET", f"/incidents/{disaster['id']}/versions/1")
    assert first["assignments"] == disaster["assignments"]

    # Incidents close and move together, while the terminal goes on reporting.
    with concurrent.futures.ThreadPoolExecutor(2) as pool:
        reports = pool.submit(in_parallel, report, range(UNITS))
        moving = pool.submit(update, same, latitude=39.4)
        in_parallel(lambda alarm: timed("POST", f"/incidents/{alarm['id']}/close"), alarms)
        reports.result()
    assert len(moving.result()["assignments"]) == filled
    emptied = update(moving.result(), without=units)
    assert not emptied["assignments"] and sum(each["spare"] for each in emptied["committed"]) >= filled

    # Each of these is so large that it has a page of the open list to itself.
    expected = [emptied["id"]] + [enter("disaster", hazmat=True)["id"] for _ in range(2)]
    page = timed("GET", "/open-incidents")
    assert page["items"] == [emptied]
    listed = [each["id"] for each in page["items"]]
    while "next" in page:
        page = timed("GET", f"/open-incidents?after={page['next']}")
        listed += [each["id"] for each in page["items"]]
    assert listed == expected

    def close():
        assert not timed("POST", f"/incidents/{disaster['id']}/close")["committed"]

    def reopen():
        return timed("POST", f"/incidents/{disaster['id']}/reopen")

    close()
    assert reopen() == emptied

    # A tenth of the fleet breaks down while the incident is closed and reopened again.
    broken = range(0, UNITS, 10)
    with concurrent.futures.ThreadPoolExecutor(1) as pool:
        reports = pool.submit(in_parallel, lambda n: report(n, "out_of_service"), broken)
        close()
        reopen()
        reports.result()
    gone = {units[n] for n in broken}
    assert reopen()["committed"] == [each for each in emptied["committed"] if each["unit_id"] not in gone]


settings = {**os.environ, "ADMIN_NAME": "admin", "ADMIN_PASSWORD": PASSWORD}
with open("server.log", "w") as log:
    server = subprocess.Popen([os.environ["PROGRAM"]], env=settings, stdout=subprocess.PIPE, stderr=log)
try:
    assert server.stdout.readline().startswith(b"ready"), "the server didn't start"
    run()
except Exception:
    print(*[line for line in open("server.log") if '"audit' not in line][-10:])
    raise
finally:
    server.terminate()
    server.wait()
