#!/usr/bin/env python3
"""Runs the built server on real sockets and files: bad settings, the largest lot, races, a kill,
and 15,000 finished lots.

It starts in an empty folder, with the program's path in PROGRAM and a free port in PORT.
"""
import http.client
import json
import os
import subprocess
import time
from concurrent.futures import ThreadPoolExecutor
from contextlib import contextmanager
from decimal import Decimal

COLORIST, SUPERVISOR = "cora-0123456789abcdef", "sue-0123456789abcdef"
SETTINGS = dict(
    os.environ, COLORIST_TOKENS=f"cora:{COLORIST}", SUPERVISOR_TOKENS=f"sue:{SUPERVISOR}"
)
CODE = "X" * 40
PLAIN = "Z" * 40  # a shade with one dye
LOT = f"/lots/{CODE}"
DYES = [f"{number:02}".ljust(80, '"') for number in range(32)]  # JSON doubles each quote.
LARGEST_RECIPE = {"dyes": dict.fromkeys(DYES, 200_000_000)}
FIRST_DRAFT = {"version": 2, "shade_revision": 1}  # what a supervisor reads of a lot's first draft

idle_connections = []


@contextmanager
def running_server(**changes):
    settings = dict(SETTINGS, **changes)
    server = subprocess.Popen([os.environ["PROGRAM"]], env=settings, stdout=subprocess.PIPE)
    try:
        assert server.stdout.readline(), "the server didn't start"
        yield server
    finally:
        server.kill()
        server.wait()
        idle_connections.clear()


def send_for_bytes(token, method, path, body=None, key=None):
    try:
        connection = idle_connections.pop()
    except IndexError:
        connection = http.client.HTTPConnection("127.0.0.1", int(os.environ["PORT"]), timeout=60)
    headers = {"authorization": f"Bearer {token}", "content-type": "application/json"}
    if key is not None:
        headers["idempotency-key"] = key
    connection.request(method, path, None if body is None else json.dumps(body), headers)
    reply = connection.getresponse()
    result = reply.status, reply.read()
    idle_connections.append(connection)
    return result


def send(*request):
    status, body = send_for_bytes(*request)
    return status, json.loads(body, parse_float=Decimal)


def expect(wanted, *request):
    status, body = send(*request)
    assert status == wanted, (request[1:3], status, body)
    return body


def doses(grams):
    return {"dyes": {dye: grams for dye in DYES}}


def finish_form(outcome, topped_up_grams=0):
    return {"outcome": outcome, "topped_up_grams": topped_up_grams}


def list_codes(kind, query=""):
    """Follows `next` to the end of the "lots" or the "shades". A page of large shades may end
    before its limit, but one of lots may not."""
    codes, cursor = [], ""
    while cursor is not None:
        page = expect(200, COLORIST, "GET", f"/{kind}?limit=200&from={cursor}&{query}")
        codes += [line["code"] for line in page[kind]]
        cursor = page.get("next")
        assert kind == "shades" or cursor is None or len(page[kind]) == 200, "a page isn't full"
    return codes


def draft_lot(code, shade=CODE, fabric_kg=100_000, recipe=LARGEST_RECIPE):
    """Enters and drafts a lot, which by default is the largest, and returns its path."""
    path = f"/lots/{code}"
    expect(201, COLORIST, "POST", "/lots", {"code": code, "shade": shade, "fabric_kg": fabric_kg})
    expect(200, COLORIST, "PUT", f"{path}/recipe", recipe)
    return path


def release_lot(code, **entry):
    """Does the same, and releases it."""
    path = draft_lot(code, **entry)
    expect(200, SUPERVISOR, "POST", f"{path}/release", FIRST_DRAFT)
    return path


def check_that_nobody_holds_both_roles():
    for colorists, supervisors in [
        (f"cora:{COLORIST}", f"cora:{SUPERVISOR}"),
        (f"cora:{COLORIST}", f"sue:{COLORIST}"),
        (f"cora:{COLORIST}", f"Cora:{SUPERVISOR}"),
        (f"CORA:{COLORIST}", f"cora:{SUPERVISOR}"),
        (f"zo\u00eb:{COLORIST}", f"zoe\u0308:{SUPERVISOR}"),  # the two ways to type its accent
        (f"zoë:{COLORIST}", f"ZOË:{SUPERVISOR}"),
        (f"ipek:{COLORIST}", f"İPEK:{SUPERVISOR}"),
        (f"ipek:{COLORIST}", f"I\u0307pek:{SUPERVISOR}"),
        (f"Işık:{COLORIST}", f"IŞIK:{SUPERVISOR}"),
        (f"Sila:{COLORIST}", f"Sıla:{SUPERVISOR}"),
    ]:
        settings = dict(SETTINGS, COLORIST_TOKENS=colorists, SUPERVISOR_TOKENS=supervisors)
        run = subprocess.run([os.environ["PROGRAM"]], env=settings, capture_output=True, timeout=30)
        assert run.returncode == 2 and b"shares a name or a token" in run.stderr, run


def check_that_other_spellings_are_other_people():
    for colorist, supervisor in [("zoë", "zoe"), ("Νίκος", "ΝΙΚΟΣ"), ("cora", "cora.lee")]:
        with running_server(
            COLORIST_TOKENS=f"{colorist}:{COLORIST}", SUPERVISOR_TOKENS=f"{supervisor}:{SUPERVISOR}"
        ):
            for token in [COLORIST, SUPERVISOR]:
                expect(200, token, "GET", "/lots")


def release_the_largest_lot():
    widest = {"percent_of_fabric": 100, "tolerance_percent": 100}
    shade = {"dyes": {dye: widest for dye in DYES}, "cap_percent_of_fabric": 100}
    codes = [CODE] + [f"S-{number}" for number in range(200)]
    for code in codes:
        expect(201, SUPERVISOR, "PUT", f"/shades/{code}", shade)
    assert expect(409, SUPERVISOR, "PUT", f"/shades/{CODE}", shade)["error"] == "shade_exists"
    expect(200, SUPERVISOR, "PUT", "/shades/S-1", dict(shade, revision=1))
    assert list_codes("shades") == sorted(codes)

    all_wrong = {"dyes": {dye.replace('"', "\\"): 1 for dye in DYES}}
    draft_lot(CODE, recipe=all_wrong)
    assert len(expect(409, SUPERVISOR, "POST", f"{LOT}/release", FIRST_DRAFT)["dyes"]) == 64

    expect(200, COLORIST, "PUT", f"{LOT}/recipe", LARGEST_RECIPE)
    expect(200, SUPERVISOR, "POST", f"{LOT}/release", {"version": 3, "shade_revision": 1})


def top_up(number):
    """Each takes a fiftieth of the cap, and differs from the others only in its last two dyes."""
    body = doses(62_500)
    body["dyes"][DYES[-2]] -= number
    body["dyes"][DYES[-1]] += number
    return body


def race_to_propose():
    """Fills the lot with top-ups, and sends the last one twenty times at once."""
    for number in range(1, 100):
        expect(201, COLORIST, "POST", f"{LOT}/top-ups", top_up(number))

    with ThreadPoolExecutor(20) as pool:
        copies = [top_up(100)] * 20
        replies = pool.map(lambda body: send(COLORIST, "POST", f"{LOT}/top-ups", body), copies)

    answers = sorted((status, body.get("error"), body["number"]) for status, body in replies)
    assert answers == [(201, None, 100)] + [(409, "already_proposed", 100)] * 19, answers


def race_for_the_cap():
    """Returns the numbers of the top-ups that were signed."""
    with ThreadPoolExecutor(50) as pool:
        paths = [f"{LOT}/top-ups/{number}/sign" for number in range(1, 101)]
        replies = list(pool.map(lambda path: send(SUPERVISOR, "POST", path), paths))

    signed = [body["number"] for status, body in replies if status == 200]
    refused = [(status, body["error"]) for status, body in replies if status != 200]
    assert len(signed) == 50 and refused == [(409, "over_cap")] * 50, (signed, refused)
    return signed


def fill_with_declines():
    """Takes a second lot to 200 top-ups, each with every dye, and finishes it with 50 waiting."""
    code = "Y" * 40
    path = release_lot(code)
    for number in range(1, 201):
        expect(201, COLORIST, "POST", f"{path}/top-ups", top_up(number))
        if number <= 100:
            expect(200, COLORIST, "POST", f"{path}/top-ups/{number}/decline", {"reason": '"' * 200})
        elif number > 150:
            expect(200, SUPERVISOR, "POST", f"{path}/top-ups/{number}/sign")

    seen = finish_form("passed", 100_000_000)
    finish = SUPERVISOR, "POST", f"{path}/finish", seen, "key"
    lot = expect(200, *finish)
    assert expect(409, *finish)["error"] == "already_done"  # Its reply was too large to keep.
    assert expect(200, SUPERVISOR, "GET", path) == lot
    assert [each["status"] for each in lot["top_ups"]] == ["declined"] * 150 + ["signed"] * 50
    assert lot["bath_grams"] == {
        dye: 200_000_000 + sum(top_up(number)["dyes"][dye] for number in range(151, 201))
        for dye in DYES
    }
    return lot


def finish_with_padding(code, padding):
    """Finishes a lot whose reply is near 1 MiB, with that many more bytes in its declines' reasons.
    Returns the reply's size, and the error that its repeat gets, if any."""
    path = release_lot(code)
    for number in range(1, 181):
        expect(201, COLORIST, "POST", f"{path}/top-ups", doses(1))
        reason = "x" * (1 + (padding + number - 1) // 180)
        expect(200, COLORIST, "POST", f"{path}/top-ups/{number}/decline", {"reason": reason})

    finish = SUPERVISOR, "POST", f"{path}/finish", finish_form("passed"), code
    first = send_for_bytes(*finish)
    repeat = send_for_bytes(*finish)
    assert first[0] == 200
    return len(first[1]), None if repeat == first else json.loads(repeat[1])["error"]


def find_the_largest_reply_that_is_kept():
    size, _ = finish_with_padding("Y-0", 0)
    assert finish_with_padding("Y-1", 1_048_576 - size) == (1_048_576, None)
    assert finish_with_padding("Y-2", 1_048_577 - size) == (1_048_577, "already_done")


def race_to_cancel(pool, number):
    """Sends a release and a cancel of a largest lot at once, and returns the lot once finished."""
    code = f"Z{number:039}"
    path = draft_lot(code, shade="S-0")
    steps = [
        ("release", FIRST_DRAFT),
        ("finish", finish_form("cancelled")),
    ]
    sent = {
        step: pool.submit(send, SUPERVISOR, "POST", f"{path}/{step}", body)
        for step, body in (steps if number % 2 else reversed(steps))
    }
    replies = [sent[step].result() for step, _ in steps]
    answers = [(status, body.get("error")) for status, body in replies]
    lot = expect(200, COLORIST, "GET", path)
    if "released" in lot:
        assert answers == [(200, None), (409, "already_released")] and lot == replies[0][1], answers
        return expect(200, SUPERVISOR, "POST", f"{path}/finish", finish_form("failed"))

    assert answers == [(409, "lot_finished"), (200, None)] and lot == replies[1][1], answers
    return lot


def cancel_the_largest_lots():
    """Returns the lots as they were before their shade was revised."""
    with ThreadPoolExecutor(2) as pool:
        lots = [race_to_cancel(pool, number) for number in range(50)]

    assert any(lot["finished"]["outcome"] == "cancelled" for lot in lots)
    blue = {"percent_of_fabric": 1, "tolerance_percent": 0}
    revised = {"dyes": {"Blue": blue}, "cap_percent_of_fabric": 0, "revision": 1}
    expect(200, SUPERVISOR, "PUT", "/shades/S-0", revised)
    return lots


def add_lot(code, is_finished):
    small = {"shade": PLAIN, "fabric_kg": 100, "recipe": {"dyes": {"Blue": 2000}}}
    if is_finished:
        path = release_lot(code, **small)
        expect(200, SUPERVISOR, "POST", f"{path}/finish", finish_form("passed"))
    else:
        draft_lot(code, **small)


def find_the_few_that_wait():
    blue = {"percent_of_fabric": 2, "tolerance_percent": 2}
    shade = {"dyes": {"Blue": blue}, "cap_percent_of_fabric": 1}
    expect(201, SUPERVISOR, "PUT", f"/shades/{PLAIN}", shade)
    codes = [f"{number:040}" for number in range(15_003)]
    drafted = codes[::7_501]
    finished = [code for code in codes if code not in drafted]
    finished += list_codes("lots", "status=finished")
    with ThreadPoolExecutor(8) as pool:
        list(pool.map(lambda code: add_lot(code, code not in drafted), codes))

    started = time.monotonic()
    page = expect(200, SUPERVISOR, "GET", "/lots?waiting=true")
    seconds = time.monotonic() - started
    assert [lot["code"] for lot in page["lots"]] == drafted + [CODE] and "next" not in page, page
    assert seconds < 1, seconds
    for query in ["status=finished", "waiting=false", "status=finished&waiting=false"]:
        assert list_codes("lots", query) == finished, query


check_that_nobody_holds_both_roles()
check_that_other_spellings_are_other_people()

with running_server():
    release_the_largest_lot()
    race_to_propose()
    signed = race_for_the_cap()
    lot = expect(200, COLORIST, "GET", LOT)
    assert [each["number"] for each in lot["top_ups"] if "signed" in each] == signed
    assert lot["topped_up_grams"] == lot["cap_grams"] == 100_000_000
    finished_lots = [fill_with_declines()] + cancel_the_largest_lots()
    find_the_largest_reply_that_is_kept()

with running_server() as server:
    assert expect(200, COLORIST, "GET", LOT) == lot, "the kill changed the lot"
    assert expect(200, COLORIST, "GET", "/lots")["lots"][0]["unsigned_top_ups"] == 50
    for finished_lot in finished_lots:
        assert expect(200, COLORIST, "GET", f"/lots/{finished_lot['code']}") == finished_lot
    find_the_few_that_wait()
    server.terminate()
    assert server.wait(30) == 0, "the server didn't stop cleanly"
