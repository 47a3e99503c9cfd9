"""Loads a large district into the built server, and checks its results against arithmetic.

The district is a grid of 4,900 corners, with 20,000 pupils of 13 ages at 30 schools.
"""
import json
import os
import socket
import subprocess
import tempfile
import time
import urllib.error
import urllib.request
import uuid

SIDE, PUPILS, ACROSS, DOWN = 70, 20_000, 100, 70

# Only the first is on the top row.
SCHOOLS = [(0, 0)] + [(n * 17 % SIDE, 2 * n) for n in range(1, 30)]


class Client:
    def __init__(self, port):
        self.site = f"http://127.0.0.1:{port}"
        self.opener = urllib.request.build_opener(
            urllib.request.ProxyHandler({}), urllib.request.HTTPCookieProcessor()
        )

    def call(self, export, **arguments):
        headers = {
            "content-type": "application/json",
            "origin": self.site,
            "idempotency-key": str(uuid.uuid4()),
        }
        body = json.dumps(arguments).encode()
        request = urllib.request.Request(f"{self.site}/_calls/{export}", body, headers)
        try:
            with self.opener.open(request, timeout=30) as reply:
                return json.loads(reply.read() or "null")
        except urllib.error.HTTPError as refusal:
            raise SystemExit(f"{export}: {refusal.code} {refusal.read().decode()}")

    def timed(self, export, **arguments):
        started = time.monotonic()
        result = self.call(export, **arguments)
        print(f"{export}: {time.monotonic() - started:.2f} s")
        return result


def free_port():
    with socket.socket() as probe:
        probe.bind(("127.0.0.1", 0))
        return probe.getsockname()[1]


def wait_for(port):
    for _ in range(300):
        with socket.socket() as probe:
            if probe.connect_ex(("127.0.0.1", port)) == 0:
                return
        time.sleep(0.1)
    raise SystemExit("the server didn't start")


def add_grid(office):
    """Returns the id of the first stretch, which leads across from the first school."""
    corners, stretches = {}, []
    for y in range(SIDE):
        for x in range(SIDE):
            corner = {"name": f"{x} {y}", "x": x * 14, "y": y * 10}
            corners[x, y] = office.call("corners/add", corner=corner)
            for neighbor, meters in [((x - 1, y), ACROSS), ((x, y - 1), DOWN)]:
                if neighbor in corners:
                    ends = {"from": corners[neighbor], "to": corners[x, y]}
                    stretches.append(office.call("stretches/add", road="Road", meters=meters, **ends))
    for n, (x, y) in enumerate(SCHOOLS):
        office.call("schools/add", school={"name": f"School {n}", "corner": f"{x} {y}"})
    return stretches[0]


def check(office):
    first_stretch = add_grid(office)
    pupils = [(n % SIDE, n // SIDE % SIDE, 5 + n % 13, n // 13 % len(SCHOOLS)) for n in range(PUPILS)]
    rows = [f"Pupil {n},{age},{x} {y},School {school}" for n, (x, y, age, school) in enumerate(pupils)]
    assert office.timed("pasting/add_pupils", pasted="\n".join(rows)) == PUPILS

    results = {it["name"]: it["outcome"] for it in office.timed("results/everyone")}
    for n, (x, y, age, school) in enumerate(pupils):
        meters = abs(x - SCHOOLS[school][0]) * ACROSS + abs(y - SCHOOLS[school][1]) * DOWN
        verdict = "too_far" if meters > (1600 if age < 9 else 3200) else "walks"
        assert results[f"Pupil {n}"] == {verdict: meters}, n

    # Everyone else has another way that's just as short.
    case = office.timed("appeals/case_for", stretch_id=first_stretch)
    assert len(case["dependents"]) == sum(1 for x, y, _, school in pupils if x > 0 and y == school == 0)


def main():
    port = free_port()
    with tempfile.TemporaryDirectory() as folder:
        settings = {
            "PORT": str(port),
            "DATA": f"{folder}/data",
            "ADMIN_EMAIL": "admin@example.com",
            "ADMIN_PASSWORD": "a-long-password",
        }
        server = subprocess.Popen(
            [os.environ["PROGRAM"]], env=os.environ | settings, stderr=subprocess.DEVNULL
        )
        try:
            wait_for(port)
            office = Client(port)
            office.call("account/sign_in", email="admin@example.com", password="a-long-password")
            check(office)
        finally:
            server.terminate()
            server.wait()


main()
