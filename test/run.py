#!/usr/bin/env python3
"""Runs the built server on real sockets and files: bad settings, a backup, the largest lot, races,
kills and 15,000 finished lots. Each check has its own server and data, so any one can be run alone.

It starts in an empty folder, with the program's path in PROGRAM and a free port in PORT.
"""
import http.client
import json
import os
import shutil
import subprocess
import tempfile
import time
from concurrent.futures import ThreadPoolExecutor
from decimal import Decimal

PROGRAM = os.environ["PROGRAM"]
COLORIST, SUPERVISOR = "cora-0123456789abcdef", "sue-0123456789abcdef"
SETTINGS = dict(
    os.environ, COLORIST_TOKENS=f"cora:{COLORIST}", SUPERVISOR_TOKENS=f"sue:{SUPERVISOR}"
)
FIRST_DRAFT = {"version": 2, "shade_revision": 1}  # what a supervisor reads of a lot's first draft

DYES = [f"{number:02}".ljust(80, '"') for number in range(32)]  # JSON doubles each quote.
LARGEST_RECIPE = {"dyes": dict.fromkeys(DYES, 200_000_000)}
LARGEST_SHADE = {
    "dyes": dict.fromkeys(DYES, {"percent_of_fabric": 100, "tolerance_percent": 100}),
    "cap_percent_of_fabric": 100,
}
SMALL_SHADE = {
    "dyes": {"Blue": {"percent_of_fabric": 2, "tolerance_percent": 2}},
    "cap_percent_of_fabric": 1,
}


def longest_code(name):
    """Pads a name to the longest code, so that rows and replies are as large as they can be."""
    return name.rjust(40, "0")


LARGEST, SMALL = longest_code("LARGEST"), longest_code("SMALL")  # the codes of those two shades
LOT = longest_code("LOT")  # for a check that has only one

idle_connections = []


class Server:
    """Runs for a `with` block, with these changes to SETTINGS. Its data folder starts empty."""

    def __init__(self, **changes):
        self.settings = {**SETTINGS, "DATA": tempfile.mkdtemp(dir="."), **changes}

    def __enter__(self):
        self.start()
        return self

    def __exit__(self, *_):
        self.kill()

    def start(self):
        self.process = subprocess.Popen([PROGRAM], env=self.settings, stdout=subprocess.PIPE)
        assert self.process.stdout.readline(), "the server didn't start"

    def kill(self):
        self.process.kill()
        self.process.wait()
        idle_connections.clear()

    def kill_and_restart(self):
        self.kill()
        self.start()

    def stop(self):
        self.process.terminate()
        assert self.process.wait(30) == 0, "the server didn't stop cleanly"


def expect_no_start(complaint, **changes):
    run = subprocess.run([PROGRAM], env=dict(SETTINGS, **changes), capture_output=True, timeout=30)
    assert run.returncode == 2 and complaint.encode() in run.stderr, run


def send_for_bytes(token, method, path, body=None, key=None):
    try:
        connection = idle_connections.pop()
    except IndexError:
        connection = http.client.HTTPConnection("127.0.0.1", int(os.environ["PORT"]), timeout=60)
    headers = {"authorization": f"Bearer {token}", "content-type": "application/json"}
    if key is not None:
        headers["idempotency-key"] = key
    connection.request(method, path, None if body is None else json.dumps(body), headers)
    reply = connection.getresponse()
    result = reply.status, reply.read()
    idle_connections.append(connection)
    return result


def send(*request):
    status, body = send_for_bytes(*request)
    return status, json.loads(body, parse_float=Decimal)


def expect(wanted, *request):
    status, body = send(*request)
    assert status == wanted, (request[1:3], status, body)
    return body


def doses(grams):
    return {"dyes": {dye: grams for dye in DYES}}


def finish_form(outcome, topped_up_grams=0):
    return {"outcome": outcome, "topped_up_grams": topped_up_grams}


def list_codes(kind, query=""):
    """Follows `next` to the end of the "lots" or the "shades". A page of large shades may end
    before its limit, but one of lots may not."""
    codes, cursor = [], ""
    while cursor is not None:
        page = expect(200, COLORIST, "GET", f"/{kind}?limit=200&from={cursor}&{query}")
        codes += [line["code"] for line in page[kind]]
        cursor = page.get("next")
        assert kind == "shades" or cursor is None or len(page[kind]) == 200, "a page isn't full"
    return codes


def approve_shade(code=LARGEST, shade=LARGEST_SHADE):
    expect(201, SUPERVISOR, "PUT", f"/shades/{code}", shade)


def draft_lot(code, shade=LARGEST, fabric_kg=100_000, recipe=LARGEST_RECIPE):
    """Enters and drafts a lot, which by default is the largest, and returns its path."""
    path = f"/lots/{code}"
    expect(201, COLORIST, "POST", "/lots", {"code": code, "shade": shade, "fabric_kg": fabric_kg})
    expect(200, COLORIST, "PUT", f"{path}/recipe", recipe)
    return path


def release_lot(code, **entry):
    """Does the same, and releases it."""
    path = draft_lot(code, **entry)
    expect(200, SUPERVISOR, "POST", f"{path}/release", FIRST_DRAFT)
    return path


def top_up(number):
    """Each takes a fiftieth of the cap, and differs from the others only in its last two dyes."""
    body = doses(62_500)
    body["dyes"][DYES[-2]] -= number
    body["dyes"][DYES[-1]] += number
    return body


def fill_with_top_ups(path):
    """Gives a largest lot 200 top-ups with every dye: 100 declined, 50 waiting and 50 signed.
    Returns the request that would finish it."""
    for number in range(1, 201):
        expect(201, COLORIST, "POST", f"{path}/top-ups", top_up(number))
        if number <= 100:
            expect(200, COLORIST, "POST", f"{path}/top-ups/{number}/decline", {"reason": '"' * 200})
        elif number > 150:
            expect(200, SUPERVISOR, "POST", f"{path}/top-ups/{number}/sign")
    return SUPERVISOR, "POST", f"{path}/finish", finish_form("passed", 100_000_000)


def check_that_nobody_holds_both_roles():
    for colorists, supervisors in [
        (f"cora:{COLORIST}", f"cora:{SUPERVISOR}"),
        (f"cora:{COLORIST}", f"sue:{COLORIST}"),
        (f"cora:{COLORIST}", f"Cora:{SUPERVISOR}"),
        (f"CORA:{COLORIST}", f"cora:{SUPERVISOR}"),
        (f"zo\u00eb:{COLORIST}", f"zoe\u0308:{SUPERVISOR}"),  # the two ways to type its accent
        (f"zoë:{COLORIST}", f"ZOË:{SUPERVISOR}"),
        (f"ipek:{COLORIST}", f"İPEK:{SUPERVISOR}"),
        (f"ipek:{COLORIST}", f"I\u0307pek:{SUPERVISOR}"),
        (f"Işık:{COLORIST}", f"IŞIK:{SUPERVISOR}"),
        (f"Sila:{COLORIST}", f"Sıla:{SUPERVISOR}"),
    ]:
        expect_no_start(
            "shares a name or a token", COLORIST_TOKENS=colorists, SUPERVISOR_TOKENS=supervisors
        )


def check_that_other_spellings_are_other_people():
    for colorist, supervisor in [("zoë", "zoe"), ("Νίκος", "ΝΙΚΟΣ"), ("cora", "cora.lee")]:
        with Server(
            COLORIST_TOKENS=f"{colorist}:{COLORIST}", SUPERVISOR_TOKENS=f"{supervisor}:{SUPERVISOR}"
        ):
            for token in [COLORIST, SUPERVISOR]:
                expect(200, token, "GET", "/lots")


def check_that_a_backup_opens():
    with Server() as server:
        approve_shade()
        path = draft_lot(LOT)
        lot = expect(200, COLORIST, "GET", path)
        server.stop()

    shutil.copytree(server.settings["DATA"], "backup")
    with Server(DATA="backup", DATA_THERE="1"):
        assert expect(200, COLORIST, "GET", path) == lot


def check_a_mistyped_data_folder():
    expect_no_start("DATA_THERE", DATA="mistyped", DATA_THERE="1")
    with Server(DATA="mistyped"):
        assert list_codes("lots") == []


def check_paging_through_the_largest_shades():
    with Server():
        codes = [longest_code(f"S-{number}") for number in range(201)]
        for code in codes:
            approve_shade(code)
        assert list_codes("shades") == sorted(codes)


def check_revising_the_largest_shade():
    with Server():
        approve_shade()
        put = SUPERVISOR, "PUT", f"/shades/{LARGEST}"
        assert expect(409, *put, LARGEST_SHADE)["error"] == "shade_exists"
        expect(200, *put, dict(LARGEST_SHADE, revision=1))
        assert list_codes("shades") == [LARGEST]


def check_releasing_the_largest_lot():
    with Server():
        approve_shade()
        all_wrong = {"dyes": {dye.replace('"', "\\"): 1 for dye in DYES}}
        path = draft_lot(LOT, recipe=all_wrong)
        assert len(expect(409, SUPERVISOR, "POST", f"{path}/release", FIRST_DRAFT)["dyes"]) == 64

        expect(200, COLORIST, "PUT", f"{path}/recipe", LARGEST_RECIPE)
        expect(200, SUPERVISOR, "POST", f"{path}/release", {"version": 3, "shade_revision": 1})


def race_to_propose(path):
    """Fills the lot with top-ups, and sends the last one twenty times at once."""
    for number in range(1, 100):
        expect(201, COLORIST, "POST", f"{path}/top-ups", top_up(number))

    with ThreadPoolExecutor(20) as pool:
        copies = [top_up(100)] * 20
        replies = pool.map(lambda body: send(COLORIST, "POST", f"{path}/top-ups", body), copies)

    answers = sorted((status, body.get("error"), body["number"]) for status, body in replies)
    assert answers == [(201, None, 100)] + [(409, "already_proposed", 100)] * 19, answers


def race_for_the_cap(path):
    """Returns the numbers of the top-ups that were signed."""
    with ThreadPoolExecutor(50) as pool:
        sign_offs = [f"{path}/top-ups/{number}/sign" for number in range(1, 101)]
        replies = list(pool.map(lambda sign_off: send(SUPERVISOR, "POST", sign_off), sign_offs))

    signed = [body["number"] for status, body in replies if status == 200]
    refused = [(status, body["error"]) for status, body in replies if status != 200]
    assert len(signed) == 50 and refused == [(409, "over_cap")] * 50, (signed, refused)
    return signed


def check_that_racing_top_ups_stop_at_the_cap():
    with Server() as server:
        approve_shade()
        path = release_lot(LOT)
        race_to_propose(path)
        signed = race_for_the_cap(path)
        lot = expect(200, COLORIST, "GET", path)
        assert [each["number"] for each in lot["top_ups"] if "signed" in each] == signed
        assert lot["topped_up_grams"] == lot["cap_grams"] == 100_000_000

        server.kill_and_restart()
        assert expect(200, COLORIST, "GET", path) == lot, "the kill changed the lot"
        [line] = expect(200, COLORIST, "GET", "/lots")["lots"]
        assert line["unsigned_top_ups"] == 50


def check_finishing_the_fullest_lot():
    with Server() as server:
        approve_shade()
        path = release_lot(LOT)
        finish = fill_with_top_ups(path)
        lot = expect(200, *finish)
        assert expect(200, SUPERVISOR, "GET", path) == lot
        assert [each["status"] for each in lot["top_ups"]] == ["declined"] * 150 + ["signed"] * 50
        assert lot["bath_grams"] == {
            dye: 200_000_000 + sum(top_up(number)["dyes"][dye] for number in range(151, 201))
            for dye in DYES
        }

        server.kill_and_restart()
        assert expect(200, COLORIST, "GET", path) == lot, "the kill changed the lot"


def finish_with_padding(code, padding):
    """Finishes a lot whose reply is near 1 MiB, with that many more bytes in its declines' reasons.
    Returns the reply's size, and the error that its repeat gets, if any."""
    path = release_lot(code)
    for number in range(1, 181):
        expect(201, COLORIST, "POST", f"{path}/top-ups", doses(1))
        reason = "x" * (1 + (padding + number - 1) // 180)
        expect(200, COLORIST, "POST", f"{path}/top-ups/{number}/decline", {"reason": reason})

    finish = SUPERVISOR, "POST", f"{path}/finish", finish_form("passed"), code
    first = send_for_bytes(*finish)
    repeat = send_for_bytes(*finish)
    assert first[0] == 200 and send_for_bytes(SUPERVISOR, "GET", path) == first
    return len(first[1]), None if repeat == first else json.loads(repeat[1])["error"]


def check_the_largest_reply_that_a_repeat_gets():
    with Server():
        approve_shade()
        # A reply has its lot's code, so these three have to be equally long.
        size, _ = finish_with_padding("L-0", 0)
        assert finish_with_padding("L-1", 1_048_576 - size) == (1_048_576, None)
        assert finish_with_padding("L-2", 1_048_577 - size) == (1_048_577, "already_done")

        fullest_finish = fill_with_top_ups(release_lot("L-3"))
        expect(200, *fullest_finish, "key")
        assert expect(409, *fullest_finish, "key")["error"] == "already_done"


def race_to_cancel(pool, number):
    """Sends a release and a cancel of a largest lot at once, and returns the lot once finished."""
    path = draft_lot(longest_code(str(number)))
    steps = [
        ("release", FIRST_DRAFT),
        ("finish", finish_form("cancelled")),
    ]
    sent = {
        step: pool.submit(send, SUPERVISOR, "POST", f"{path}/{step}", body)
        for step, body in (steps if number % 2 else reversed(steps))
    }
    replies = [sent[step].result() for step, _ in steps]
    answers = [(status, body.get("error")) for status, body in replies]
    lot = expect(200, COLORIST, "GET", path)
    if "released" in lot:
        assert answers == [(200, None), (409, "already_released")] and lot == replies[0][1], answers
        return expect(200, SUPERVISOR, "POST", f"{path}/finish", finish_form("failed"))

    assert answers == [(409, "lot_finished"), (200, None)] and lot == replies[1][1], answers
    return lot


def check_cancelling_the_largest_lots():
    with Server() as server:
        approve_shade()
        with ThreadPoolExecutor(2) as pool:
            lots = [race_to_cancel(pool, number) for number in range(50)]
        assert any(lot["finished"]["outcome"] == "cancelled" for lot in lots)

        expect(200, SUPERVISOR, "PUT", f"/shades/{LARGEST}", dict(SMALL_SHADE, revision=1))
        server.kill_and_restart()
        for lot in lots:
            assert expect(200, COLORIST, "GET", f"/lots/{lot['code']}") == lot


def add_largest_lots():
    """Adds rows that are large enough to end a page early, if their size counted toward it.
    Returns the codes of those that wait, and of those that are finished."""
    approve_shade()
    topped_up = longest_code("TOPPED-UP")
    path = release_lot(topped_up)
    for number in range(1, 101):
        expect(201, COLORIST, "POST", f"{path}/top-ups", top_up(number))

    passed = longest_code("PASSED")
    finish = fill_with_top_ups(release_lot(passed))
    expect(200, *finish)

    cancelled = [longest_code(f"CANCELLED-{number}") for number in range(50)]
    for code in cancelled:
        path = draft_lot(code)
        expect(200, SUPERVISOR, "POST", f"{path}/finish", finish_form("cancelled"))
    return [topped_up], [passed] + cancelled


def add_small_lots():
    """Adds 15,000 finished lots, with a drafted one at the start, the middle and the end of their
    codes' order. Returns the codes of those that wait, and of those that are finished."""
    approve_shade(SMALL, SMALL_SHADE)
    small = {"shade": SMALL, "fabric_kg": 100, "recipe": {"dyes": {"Blue": 2000}}}
    codes = [longest_code(str(number)) for number in range(15_003)]
    drafted = codes[::7_501]

    def add(code):
        if code in drafted:
            draft_lot(code, **small)
        else:
            path = release_lot(code, **small)
            expect(200, SUPERVISOR, "POST", f"{path}/finish", finish_form("passed"))

    with ThreadPoolExecutor(8) as pool:
        list(pool.map(add, codes))
    return drafted, [code for code in codes if code not in drafted]


def check_finding_the_few_that_wait():
    with Server() as server:
        large_waiting, large_finished = add_largest_lots()
        server.kill_and_restart()  # so that the indexes have both loaded rows and new ones
        small_waiting, small_finished = add_small_lots()

        started = time.monotonic()
        page = expect(200, SUPERVISOR, "GET", "/lots?waiting=true")
        seconds = time.monotonic() - started
        assert [lot["code"] for lot in page["lots"]] == sorted(large_waiting + small_waiting), page
        assert "next" not in page, page
        assert seconds < 1, seconds
        for query in ["status=finished", "waiting=false", "status=finished&waiting=false"]:
            assert list_codes("lots", query) == sorted(large_finished + small_finished), query
        server.stop()


check_that_nobody_holds_both_roles()
check_that_other_spellings_are_other_people()
check_that_a_backup_opens()
check_a_mistyped_data_folder()
check_paging_through_the_largest_shades()
check_revising_the_largest_shade()
check_releasing_the_largest_lot()
check_that_racing_top_ups_stop_at_the_cap()
check_finishing_the_fullest_lot()
check_the_largest_reply_that_a_repeat_gets()
check_cancelling_the_largest_lots()
check_finding_the_few_that_wait()
