"""Loads a large district into the built server, and checks its results against arithmetic.

The district is a grid of 900 corners, with 5,000 pupils and a school in one corner of it.
"""
import json
import os
import socket
import subprocess
import tempfile
import time
import urllib.error
import urllib.request
import uuid

SIDE, PUPILS, ACROSS, DOWN = 30, 5000, 100, 70


class Client:
    def __init__(self, port):
        self.site = f"http://127.0.0.1:{port}"
        self.opener = urllib.request.build_opener(
            urllib.request.ProxyHandler({}), urllib.request.HTTPCookieProcessor()
        )

    def call(self, export, **arguments):
        headers = {
            "content-type": "application/json",
            "origin": self.site,
            "idempotency-key": str(uuid.uuid4()),
        }
        body = json.dumps(arguments).encode()
        request = urllib.request.Request(f"{self.site}/_calls/{export}", body, headers)
        try:
            with self.opener.open(request, timeout=30) as reply:
                return json.loads(reply.read() or "null")
        except urllib.error.HTTPError as refusal:
            raise SystemExit(f"{export}: {refusal.code} {refusal.read().decode()}")

    def timed(self, export, **arguments):
        started = time.monotonic()
        result = self.call(export, **arguments)
        print(f"{export}: {time.monotonic() - started:.2f} s")
        return result


def free_port():
    with socket.socket() as probe:
        probe.bind(("127.0.0.1", 0))
        return probe.getsockname()[1]


def wait_for(port):
    for _ in range(300):
        with socket.socket() as probe:
            if probe.connect_ex(("127.0.0.1", port)) == 0:
                return
        time.sleep(0.1)
    raise SystemExit("the server didn't start")


def add_grid(office):
    """Returns the id of the first stretch, which leads across from the school."""
    corners, stretches = {}, []
    for y in range(SIDE):
        for x in range(SIDE):
            corner = {"name": f"{x} {y}", "x": x * 33, "y": y * 23}
            corners[x, y] = office.call("corners/add", corner=corner)
            for neighbor, meters in [((x - 1, y), ACROSS), ((x, y - 1), DOWN)]:
                if neighbor in corners:
                    ends = {"from": corners[neighbor], "to": corners[x, y]}
                    stretches.append(office.call("stretches/add", road="Road", meters=meters, **ends))
    office.call("schools/add", school={"name": "School", "corner": "0 0"})
    return stretches[0]


def check(office):
    first_stretch = add_grid(office)
    pupils = [(n % SIDE, n // SIDE % SIDE, 5 + n % 13) for n in range(PUPILS)]
    rows = [f"Pupil {n},{age},{x} {y},School" for n, (x, y, age) in enumerate(pupils)]
    assert office.timed("pasting/add_pupils", pasted="\n".join(rows)) == PUPILS

    results = {it["name"]: it["outcome"] for it in office.timed("results/everyone")}
    for n, (x, y, age) in enumerate(pupils):
        meters = x * ACROSS + y * DOWN
        verdict = "too_far" if meters > (1600 if age < 9 else 3200) else "walks"
        assert results[f"Pupil {n}"] == {verdict: meters}, n

    # Everyone else has another way that's just as short.
    case = office.timed("appeals/case_for", stretch_id=first_stretch)
    assert len(case["dependents"]) == sum(1 for x, y, _ in pupils if y == 0 and x > 0)


def main():
    port = free_port()
    with tempfile.TemporaryDirectory() as folder:
        settings = {
            "PORT": str(port),
            "DATA": f"{folder}/data",
            "ADMIN_EMAIL": "admin@example.com",
            "ADMIN_PASSWORD": "a-long-password",
        }
        server = subprocess.Popen(
            [os.environ["PROGRAM"]], env=os.environ | settings, stderr=subprocess.DEVNULL
        )
        try:
            wait_for(port)
            office = Client(port)
            office.call("account/sign_in", email="admin@example.com", password="a-long-password")
            check(office)
        finally:
            server.terminate()
            server.wait()


main()
