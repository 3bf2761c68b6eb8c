#!/usr/bin/env python3
"""Runs a large building through the built server: 500 beams and 600 requests, some through 100 beams.
Then floods the board with waiting requests."""
import json, os, subprocess, tempfile, time, urllib.error, urllib.request, uuid

URL = os.environ["URL"].rstrip("/")
opener = urllib.request.build_opener(urllib.request.ProxyHandler({}))
headers = {"content-type": "application/json", "origin": URL}
slowest = {}


def call(route, **arguments):
    request = urllib.request.Request(
        f"{URL}/_calls/{route}",
        json.dumps(arguments).encode(),
        {**headers, "idempotency-key": str(uuid.uuid4())},
    )
    started = time.monotonic()
    try:
        reply = opener.open(request, timeout=60)
    except urllib.error.HTTPError as refusal:
        raise SystemExit(f"{route}: {refusal.code} {refusal.read().decode()}")
    body = reply.read()
    slowest[route] = max(slowest.get(route, 0), time.monotonic() - started)
    if cookies := reply.headers.get_all("set-cookie"):
        headers["cookie"] = "; ".join(cookie.split(";")[0] for cookie in cookies)
    return json.loads(body or "null")


def wait_for_server():
    for _ in range(300):
        try:
            return opener.open(f"{URL}/healthz", timeout=5)
        except OSError:
            time.sleep(0.1)
    raise SystemExit("The server didn't start.")


def add_building():
    project = call("projects/add", name="School")
    call("crew/add", project_id=project, person_id=call("people/list")[0]["id"], trade="plumbing")
    limits = {"max_diameter": 80, "end_distance": 300, "spacing": 200}
    for floor in range(10):
        beam = {"name": f"F{floor}-1", "assembly": f"Floor {floor}", "length": 30000, "height": 400}
        call("beams/add", project_id=project, beam={**beam, "limits": limits, "joints": []}, count=50)
    return project


def ask(project, beam_ids, position):
    plan = {"purpose": "Pipe", "hole": {"position": position, "width": 50}, "beam_ids": beam_ids}
    return call("requests/send", project_id=project, plan=plan)


def ask_twice_and_approve_once(project, beam_ids, position):
    for _ in range(2):
        number = ask(project, beam_ids, position)
    call("requests/approve", seen={"project_id": project, "number": number, "revision": 1})


def check_large_building():
    project = add_building()
    ids = [beam["id"] for beam in call("beams/list", project_id=project)]
    for first in range(0, 500, 10):
        for position in range(1000, 6000, 1000):
            ask_twice_and_approve_once(project, ids[first : first + 10], position)
    for first in range(0, 500, 100):
        for position in range(10000, 20000, 1000):
            ask_twice_and_approve_once(project, ids[first : first + 100], position)

    assert all(len(beam["holes"]) == 15 for beam in call("beams/list", project_id=project))
    cards = call("board/cards", project_id=project)
    assert sum("runs into" in json.dumps(card) for card in cards) == 300


def check_crowded_spot():
    project = add_building()
    beam_ids = [call("beams/list", project_id=project)[0]["id"]]
    for _ in range(8000):
        ask(project, beam_ids, 1000)
    assert len(call("board/cards", project_id=project)) == 8000


def run():
    wait_for_server()
    call("account/sign_in", email="lead@example.com", password="a-long-password")
    check_large_building()
    check_crowded_spot()
    for route, seconds in slowest.items():
        print(f"{route}: at most {seconds * 1000:.0f} ms")


with tempfile.TemporaryDirectory() as folder:
    settings = {"DATA": f"{folder}/data", "ADMIN_EMAIL": "lead@example.com", "ADMIN_PASSWORD": "a-long-password"}
    server = subprocess.Popen([os.environ["PROGRAM"]], env={**os.environ, **settings}, stderr=subprocess.DEVNULL)
    try:
        run()
    finally:
        server.terminate()
        server.wait()
