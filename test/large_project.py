#!/usr/bin/env python3
"""Runs a large building through the built server: 500 beams and 600 requests, some through 100 beams.
Then floods the board with waiting requests."""
import json, os, random, subprocess, tempfile, time, urllib.error, urllib.request, uuid

URL = os.environ["URL"].rstrip("/")
opener = urllib.request.build_opener(urllib.request.ProxyHandler({}))
headers = {"content-type": "application/json", "origin": URL}
slowest = {}


def post(route, **arguments):
    request = urllib.request.Request(
        f"{URL}/_calls/{route}",
        json.dumps(arguments).encode(),
        {**headers, "idempotency-key": str(uuid.uuid4())},
    )
    started = time.monotonic()
    try:
        reply = opener.open(request, timeout=60)
    except urllib.error.HTTPError as refusal:
        raise SystemExit(f"{route}: {refusal.code} {refusal.read().decode()}")
    body = reply.read()
    slowest[route] = max(slowest.get(route, 0), time.monotonic() - started)
    if cookies := reply.headers.get_all("set-cookie"):
        headers["cookie"] = "; ".join(cookie.split(";")[0] for cookie in cookies)
    return body


def call(route, **arguments):
    return json.loads(post(route, **arguments) or "null")


def wait_for_server():
    for _ in range(300):
        try:
            return opener.open(f"{URL}/healthz", timeout=5)
        except OSError:
            time.sleep(0.1)
    raise SystemExit("The server didn't start.")


def add_building():
    project = call("projects/add", name="School")
    call("crew/add", project_id=project, person_id=call("people/list")[0]["id"], trade="plumbing")
    limits = {"max_diameter": 80, "end_distance": 300, "spacing": 200, "edge_distance": 60}
    for floor in range(10):
        beam = {"name": f"F{floor}-1", "assembly": f"Floor {floor}", "length": 30000, "height": 600}
        beam = {**beam, "limits": limits, "joints": [], "across": 15000 * (floor % 2)}
        call("beams/add", project_id=project, beam=beam, count=50, step=300)
    return project


def ask(project, beam_ids, position, **more):
    plan = {"purpose": "Pipe", "hole": {"position": position, "width": 50}, "beam_ids": beam_ids, **more}
    return call("requests/send", project_id=project, plan=plan)


def ask_twice_and_approve_once(project, beam_ids, position):
    for _ in range(2):
        number = ask(project, beam_ids, position)
    call("requests/approve", seen={"project_id": project, "number": number, "revision": 1})


def check_large_building():
    project = add_building()
    ids = [beam["id"] for beam in call("beams/list", project_id=project)]
    for first in range(0, 500, 10):
        for position in range(1000, 6000, 1000):
            ask_twice_and_approve_once(project, ids[first : first + 10], position)
    for first in range(0, 500, 100):
        for position in range(10000, 20000, 1000):
            ask_twice_and_approve_once(project, ids[first : first + 100], position)

    assert all(len(beam["holes"]) == 15 for beam in call("beams/list", project_id=project))
    cards = call("board/cards", project_id=project)
    assert sum("runs into" in json.dumps(card) for card in cards) == 300
    check_settling(project)
    check_drains(project, ids[:100])


def check_settling(project):
    """Requests 502, 504 and so on to 520 are approved through the first 100 beams."""
    for number in range(502, 522, 2):
        call("requests/withdraw", seen={"project_id": project, "number": number, "revision": 2})
    beam = call("beams/list", project_id=project)[0]
    assert [hole["stage"] for hole in beam["holes"]] == ["approved"] * 5 + ["unsettled"] * 10
    recased = {**beam["spec"], "name": beam["spec"]["name"].lower()}
    call("beams/update", project_id=project, id=beam["id"], change={"was": beam["spec"], "now": recased})

    for number in range(502, 522, 2):
        step = "mark_cut" if number < 510 else "mark_not_drilled"
        call(f"requests/{step}", seen={"project_id": project, "number": number, "revision": 3})
    beam = call("beams/list", project_id=project)[0]
    assert [hole["stage"] for hole in beam["holes"]] == ["approved"] * 5 + ["cut"] * 4


def check_drains(project, beam_ids):
    """Thirty drains fall through two floors of 50 beams that lie side by side, and each has a rival that waits."""
    depth = {"upstream": 100, "fall": {"per_meter": 10, "toward": "higher"}}
    for position in range(20000, 29000, 300):
        for _ in range(2):
            number = ask(project, beam_ids, position, depth=depth)
        call("requests/approve", seen={"project_id": project, "number": number, "revision": 1})
    call("requests/move", seen={"project_id": project, "number": number - 1, "revision": 1}, position=29500, depth=101)

    beams = call("beams/list", project_id=project)[:100]
    assert [beam["holes"][-1]["level"] for beam in beams] == [{"at": 100 + 3 * i} for i in range(100)]
    cards = call("board/cards", project_id=project)[600:]
    assert sum("runs into" in json.dumps(card) for card in cards) == 29

    # This is too little to change a depth, so every drain is checked in all of its beams.
    beam = beams[1]
    nudged = {**beam["spec"], "across": 301}
    call("beams/update", project_id=project, id=beam["id"], change={"was": beam["spec"], "now": nudged})


def approve_all(project, numbers):
    shown = [{"project_id": project, "number": number, "revision": 1} for number in numbers]
    return call("requests/approve_all", project_id=project, shown=shown)


def check_approving_all():
    """One call approves 450 runs of 100 beams, and leaves the five that repeat the first ones."""
    project = add_building()
    ids = [beam["id"] for beam in call("beams/list", project_id=project)]
    positions = [*range(1000, 28000, 300), 1000]
    numbers = [ask(project, ids[first : first + 100], at) for at in positions for first in range(0, 500, 100)]
    assert approve_all(project, numbers) == {"approved": numbers[:450], "waiting": numbers[450:]}
    assert all(len(beam["holes"]) == 90 for beam in call("beams/list", project_id=project))


def check_crowded_spot():
    project = add_building()
    beam_ids = [call("beams/list", project_id=project)[0]["id"]]
    for _ in range(8000):
        ask(project, beam_ids, 1000)
    assert len(call("board/cards", project_id=project)) == 8000
    assert approve_all(project, range(1, 8001))["approved"] == [1]


def cost_of_board(project):
    """The least time of a few tries, and the reply's size."""
    seconds = []
    for _ in range(5):
        started = time.monotonic()
        reply = post("board/cards", project_id=project)
        seconds.append(time.monotonic() - started)
    return min(seconds), len(reply)


def check_cost_of_judging(groups, spots, is_blocked):
    """However waiting requests lie, their board costs about as much as it does once they're declined."""
    project = add_building()
    ids = [beam["id"] for beam in call("beams/list", project_id=project)]
    rng = random.Random(1)
    numbers = []
    for _ in range(1000):
        first = 20 * rng.randrange(groups)
        numbers.append(ask(project, ids[first : first + 20], 1000 + 300 * rng.randrange(spots)))
    if is_blocked:
        call("requests/approve", seen={"project_id": project, "number": numbers.pop(), "revision": 1})

    seconds, size = cost_of_board(project)
    for number in numbers:
        call("requests/decline", seen={"project_id": project, "number": number, "revision": 1}, reason="No")
    plain_seconds, plain_size = cost_of_board(project)
    costs = f"{seconds / plain_seconds:.1f} times as long, and {size / plain_size:.1f} times as large"
    print(f"{groups} groups of beams, {spots} spots, {'blocked' if is_blocked else 'passing'}: {costs}")
    assert seconds < 6 * plain_seconds and size < 1.5 * plain_size, costs


def run():
    wait_for_server()
    call("account/sign_in", email="lead@example.com", password="a-long-password")
    check_large_building()
    check_approving_all()
    for groups, spots, is_blocked in [(25, 1, False), (1, 90, False), (1, 1, False), (1, 1, True)]:
        check_cost_of_judging(groups, spots, is_blocked)
    check_crowded_spot()
    for route, seconds in slowest.items():
        print(f"{route}: at most {seconds * 1000:.0f} ms")


with tempfile.TemporaryDirectory() as folder:
    settings = {"DATA": f"{folder}/data", "ADMIN_EMAIL": "lead@example.com", "ADMIN_PASSWORD": "a-long-password"}
    server = subprocess.Popen([os.environ["PROGRAM"]], env={**os.environ, **settings}, stderr=subprocess.DEVNULL)
    try:
        run()
    finally:
        server.terminate()
        server.wait()
