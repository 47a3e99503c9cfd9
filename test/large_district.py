"""Loads a large district into the built server, and checks its results against arithmetic.

The district is a grid of 4,900 corners, with 20,000 pupils of 13 ages at 30 schools.
"""
import json
import os
import re
import socket
import subprocess
import tempfile
import time
import urllib.error
import urllib.request
import uuid
from collections import namedtuple
from pathlib import Path

SIDE, PUPILS, ACROSS, DOWN = 70, 20_000, 100, 70

# Only the first is on the top row.
SCHOOLS = [(0, 0)] + [(n * 17 % SIDE, 2 * n) for n in range(1, 30)]

Pupil = namedtuple("Pupil", "x y age school")


class Client:
    def __init__(self, port):
        self.site = f"http://127.0.0.1:{port}"
        self.opener = urllib.request.build_opener(
            urllib.request.ProxyHandler({}), urllib.request.HTTPCookieProcessor()
        )

    def call(self, export, **arguments):
        headers = {
            "content-type": "application/json",
            "origin": self.site,
            "idempotency-key": str(uuid.uuid4()),
        }
        body = json.dumps(arguments).encode()
        request = urllib.request.Request(f"{self.site}/_calls/{export}", body, headers)
        try:
            with self.opener.open(request, timeout=30) as reply:
                return json.loads(reply.read() or "null")
        except urllib.error.HTTPError as refusal:
            raise SystemExit(f"{export}: {refusal.code} {refusal.read().decode()}")

    def timed(self, export, **arguments):
        started = time.monotonic()
        result = self.call(export, **arguments)
        print(f"{export}: {time.monotonic() - started:.2f} s")
        return result


def free_port():
    with socket.socket() as probe:
        probe.bind(("127.0.0.1", 0))
        return probe.getsockname()[1]


def wait_for(port):
    for _ in range(300):
        with socket.socket() as probe:
            if probe.connect_ex(("127.0.0.1", port)) == 0:
                return
        time.sleep(0.1)
    raise SystemExit("the server didn't start")


def add_grid(office):
    """Returns the id of the first stretch, which leads across from the first school."""
    corners, stretches = {}, []
    for y in range(SIDE):
        for x in range(SIDE):
            corner = {"name": f"{x} {y}", "x": x * 14, "y": y * 10}
            corners[x, y] = office.call("corners/add", corner=corner)
            for neighbor, meters in [((x - 1, y), ACROSS), ((x, y - 1), DOWN)]:
                if neighbor in corners:
                    ends = {"from": corners[neighbor], "to": corners[x, y]}
                    stretches.append(office.call("stretches/add", road="Road", meters=meters, **ends))
    for n, (x, y) in enumerate(SCHOOLS):
        office.call("schools/add", school={"name": f"School {n}", "corner": f"{x} {y}"})
    return stretches[0]


def invite_member(office, port, log):
    """The server prints its mail, so the link to choose a password is in its log."""
    office.call("people/invite", name="Mo", email="mo@example.com", role="committee")
    for _ in range(300):
        if link := re.search(r"/reset#(\w+)", log.read_text()):
            member = Client(port)
            member.call("reset/set_password", code=link[1], password="a-long-password")
            member.call("account/sign_in", email="mo@example.com", password="a-long-password")
            return member
        time.sleep(0.1)
    raise SystemExit("no invitation was mailed")


def needs_first_stretch(pupil):
    """Everyone else has another way that's just as short."""
    return pupil.x > 0 and pupil.y == pupil.school == 0


def due(pupil, is_barred=False, years=0):
    x, y = SCHOOLS[pupil.school]
    meters = abs(pupil.x - x) * ACROSS + abs(pupil.y - y) * DOWN
    if is_barred and needs_first_stretch(pupil):
        meters += 2 * DOWN
    limit = 1600 if pupil.age + years < 9 else 3200
    return {"too_far" if meters > limit else "walks": meters}


def check_register(office, expected):
    results = {it["name"]: it["outcome"] for it in office.timed("results/everyone")}
    for n, outcome in enumerate(expected):
        assert results[f"Pupil {n}"] == outcome, n


def split(office, stretch):
    """Splits the first stretch into pieces of 1 m, each of which has to keep its ruling."""
    for n in range(1, ACROSS):
        start = office.call("road_map/one_stretch", id=stretch)["from"]["id"]
        seen = office.call("stretches/details", id=stretch)
        call = office.timed if n == ACROSS - 1 else office.call
        _, stretch = call("splitting/split", id=stretch, seen=seen, name=f"Post {n}", end=start, distance=1)
    assert [it["walkers"] for it in office.timed("rulings/in_force")] == ["nobody"] * ACROSS


def confirm(office, proposal, export, **arguments):
    """Makes a change after looking at it, and returns the names of those whom it affects."""
    preview = office.timed("proposals/preview", proposal=proposal)
    office.timed(export, shown=preview.get("fingerprint"), **arguments)
    return {it["name"] for it in preview["effects"]["pupils"]}


def names_of(flags):
    return {f"Pupil {n}" for n, is_set in enumerate(flags) if is_set}


def check_notices(office, expected):
    """Every family has an address, so each is told once its letter has gone."""
    for _ in range(300):
        running = office.call("notice_list/running")
        assert {it["name"] for it in running} == expected
        if all("told" in it["standing"] for it in running):
            return office.timed("notice_list/running")
        time.sleep(1)
    raise SystemExit("the notices weren't all mailed")


def edit_records(office):
    """Makes one change of each other kind, none of which takes a ride."""
    roads = office.call("road_map/whole")
    last, far = roads["stretches"][-1]["id"], [it["id"] for it in roads["corners"][-3::2]]
    was = office.call("stretches/details", id=last)
    office.timed("stretches/update", id=last, change={"was": was, "now": was | {"road": "Lane"}})
    added = office.timed("stretches/add", road="Loop", meters=5000, to=far[0], **{"from": far[1]})
    office.timed("stretches/remove", id=added, seen=office.call("stretches/details", id=added))

    pupil = office.call("results/everyone")[0]["id"]
    was = office.call("pupils/details", id=pupil)
    change = {"was": was, "now": was | {"other_parent": "other@example.com"}}
    office.timed("pupils/update", id=pupil, change=change)

    school = office.call("schools/list")[0]
    change = {"was": school["details"], "now": school["details"] | {"name": "First School"}}
    office.timed("schools/update", id=school["id"], change=change)


def rows_for(pupils, first_school="School 0"):
    schools = [first_school] + [f"School {n}" for n in range(1, len(SCHOOLS))]
    return "\n".join(
        f"Pupil {n},{it.age},{it.x} {it.y},{schools[it.school]},{n}@example.com"
        for n, it in enumerate(pupils)
    )


def move_everyone(office, pupils, was, on_notice):
    """Pastes every pupil into the next school, twice. `was` has their results until then."""
    moved = [it._replace(age=it.age + 2, school=(it.school + 1) % len(SCHOOLS)) for it in pupils]
    now, pasted = [due(it, is_barred=True) for it in moved], rows_for(moved, "First School")
    shown = confirm(office, {"paste": pasted}, "pasting/save", pasted=pasted)
    assert shown == names_of(a.keys() != b.keys() for a, b in zip(was, now))
    tally = office.timed("pasting/save", pasted=pasted)
    assert tally == {"added": 0, "updated": 0, "unchanged": PUPILS}
    check_register(office, now)
    check_notices(office, (on_notice | shown) & names_of("walks" in it for it in now))
    return moved


def may_cross(pupil, x, y):
    """Whether a shortest walk could go across from this corner."""
    school_x, school_y = SCHOOLS[pupil.school]
    (left, right), (top, bottom) = sorted([pupil.x, school_x]), sorted([pupil.y, school_y])
    return left <= x < right and top <= y <= bottom


def close_by_school(office, pupils, log):
    """Closes the stretch across from the second school, and waits for its walkers' letters."""
    x, y = SCHOOLS[1]
    ends = [f"{x} {y}", f"{x + 1} {y}"]
    stretches = office.call("road_map/whole")["stretches"]
    stretch = next(it["id"] for it in stretches if [it["from"]["name"], it["to"]["name"]] == ends)
    ids = {it["name"]: it["id"] for it in office.call("results/everyone")}
    walkers = {
        n
        for n, it in enumerate(pupils)
        if "walks" in due(it) and may_cross(it, x, y)
        for step in office.call("directions/for_pupil", id=ids[f"Pupil {n}"])["steps"]
        if step["id"] == stretch
    }
    was = office.call("stretches/details", id=stretch)
    change = {"was": was, "now": was | {"is_closed": True}}
    proposal = {"edit_stretch": [stretch, change["now"]]}
    riders = confirm(office, proposal, "stretches/update", id=stretch, change=change)
    rerouted = {str(n) for n in walkers if f"Pupil {n}" not in riders}
    assert rerouted
    for _ in range(300):
        letters = log.read_text().split('not sent, to "')
        told = [it for it in letters if "has closed a stretch" in it and "a different route" in it]
        if {it.partition("@")[0] for it in told} == rerouted:
            return
        time.sleep(1)
    raise SystemExit("the new routes weren't mailed to just those who walked it")


def check(office, member, log):
    """Calls every export that plans the whole register."""
    first_stretch = add_grid(office)
    pupils = [
        Pupil(n % SIDE, n // SIDE % SIDE, 5 + n % 13, n // 13 % len(SCHOOLS)) for n in range(PUPILS)
    ]
    tally = office.timed("pasting/save", pasted=rows_for(pupils))
    assert tally == {"added": PUPILS, "updated": 0, "unchanged": 0}
    check_register(office, [due(it) for it in pupils])
    assert member.timed("appeals/waiting") == []

    case = member.timed("appeals/case_for", stretch_id=first_stretch)
    assert len(case["dependents"]) == sum(map(needs_first_stretch, pupils))
    ruling = {"seen": case["fingerprint"], "walkers": "nobody", "reason": "No verge."}
    member.timed("rulings/make", stretch_id=first_stretch, **ruling)
    edit_records(office)
    split(office, first_stretch)

    now, then = ([due(it, is_barred=True, years=years) for it in pupils] for years in (0, 1))
    year = office.timed("school_year/forecast")
    assert year["lose_rides"] == sum("too_far" in a and "walks" in b for a, b in zip(now, then))
    shown = confirm(office, "start_year", "school_year/start", seen=year.get("last_started"))
    outgrown = names_of(a.keys() != b.keys() for a, b in zip(now, then))
    assert shown == outgrown
    check_register(office, then)
    check_notices(office, outgrown)

    # The largest change of all puts everyone who still rides on notice.
    was = office.call("schools/walking_limits")
    limits = was | {"younger": 50_000, "older": 50_000}
    change = {"was": was, "now": limits}
    riders = names_of("too_far" in it for it in then)
    assert confirm(office, {"set_limits": limits}, "schools/set_limits", change=change) == riders
    started = time.monotonic()
    check_notices(office, outgrown | riders)
    print(f"mailing {len(riders)} notices: {time.monotonic() - started:.0f} s")

    confirm(office, {"set_limits": was}, "schools/set_limits", change={"was": limits, "now": was})
    close_by_school(office, move_everyone(office, pupils, then, outgrown), log)


def main():
    port = free_port()
    with tempfile.TemporaryDirectory() as folder:
        settings = {
            "PORT": str(port),
            "DATA": f"{folder}/data",
            "ADMIN_EMAIL": "admin@example.com",
            "ADMIN_PASSWORD": "a-long-password",
            "SMTP": "log",
        }
        log = Path(folder, "log")
        with log.open("w") as output:
            server = subprocess.Popen([os.environ["PROGRAM"]], env=os.environ | settings, stderr=output)
        try:
            wait_for(port)
            office = Client(port)
            office.call("account/sign_in", email="admin@example.com", password="a-long-password")
            check(office, invite_member(office, port, log), log)
        finally:
            server.terminate()
            server.wait()


main()
