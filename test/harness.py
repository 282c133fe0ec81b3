"""What the scripts share, to run the built server and call it."""
import concurrent.futures
import contextlib
import datetime
import http.client
import json
import os
import subprocess
import time

PASSWORD = "a password for this test"


def call(token, method, path, body=None, status=200):
    connection = http.client.HTTPConnection("127.0.0.1", int(os.environ["PORT"]))
    headers = {"content-type": "application/json"}
    if token:
        headers["authorization"] = f"Bearer {token}"
    connection.request(method, path, None if body is None else json.dumps(body), headers)
    response = connection.getresponse()
    text = response.read()
    connection.close()
    assert response.status == status, (method, path, response.status, text[:300])
    return json.loads(text) if text else None


def in_parallel(work, items):
    with concurrent.futures.ThreadPoolExecutor(8) as pool:
        return list(pool.map(work, items))


def kind(n):
    return f"{n:040}"


def timed_call(token, method, path, body=None, status=200):
    started = time.monotonic()
    reply = call(token, method, path, body, status)
    print(f"{method} {path}: {time.monotonic() - started:.2f} s")
    return reply


def set_up_station():
    """Returns the admin's token, a station's id and its key."""
    admin = call(None, "POST", "/login", {"name": "admin", "password": PASSWORD})["token"]
    station = call(admin, "POST", "/stations", {"name": "North"}, 201)["id"]
    new_key = {"label": "desk", "password": PASSWORD}
    return admin, station, call(admin, "POST", f"/stations/{station}/keys", new_key, 201)["key"]


def send_report(key, unit, status, latitude):
    now = datetime.datetime.now(datetime.timezone.utc).isoformat()
    body = {"status": status, "latitude": latitude, "longitude": -77, "as_of": now}
    call(key, "PUT", f"/terminal/units/{unit}", body)


@contextlib.contextmanager
def running_server():
    settings = {**os.environ, "ADMIN_NAME": "admin", "ADMIN_PASSWORD": PASSWORD}
    with open("server.log", "w") as log:
        server = subprocess.Popen([os.environ["PROGRAM"]], env=settings, stdout=subprocess.PIPE, stderr=log)
    try:
        assert server.stdout.readline().startswith(b"ready"), "the server didn't start"
        yield server
    except Exception:
        print(*[line for line in open("server.log") if '"audit' not in line][-10:])
        raise
    finally:
        server.terminate()
        server.wait()
