#!/usr/bin/env python3
"""Fills the built server with many years' matters, at the largest sizes that it accepts.

It then races two requests to finish each step, kills the server, and reads the lists back.
Last, it gives one matter a long run of finishes, and takes them all back, gives another a long
list of deadlines, which one finish meets, and races two undos of each of a third's many slips.
"""
import json
import os
import subprocess
import tempfile
import time
import urllib.error
import urllib.request
import uuid
from concurrent.futures import ThreadPoolExecutor
from datetime import date, timedelta

MATTERS = 1500
OPEN_MATTERS = 300
FINISHES_IN_A_ROW = 500
DEADLINES = 500
SLIPS = 300
URL = os.environ["URL"]
LOGIN = {"email": "lena@example.com", "password": "a-long-test-password"}

browser = urllib.request.build_opener(
    urllib.request.ProxyHandler({}), urllib.request.HTTPCookieProcessor()
)


def call(name, **arguments):
    headers = {"content-type": "application/json", "idempotency-key": str(uuid.uuid4())}
    body = json.dumps(arguments).encode()
    with browser.open(urllib.request.Request(f"{URL}/_calls/{name}", body, headers), timeout=60) as reply:
        return json.loads(reply.read() or "null")


def start(folder):
    settings = {"DATA": folder, "ADMIN_EMAIL": LOGIN["email"], "ADMIN_PASSWORD": LOGIN["password"]}
    server = subprocess.Popen(
        [os.environ["PROGRAM"]], env={**os.environ, **settings}, stderr=subprocess.DEVNULL
    )
    for _ in range(600):
        try:
            browser.open(f"{URL}/healthz").close()
            return server
        except OSError:
            time.sleep(0.1)
    server.kill()
    raise SystemExit("the server didn't start")


def plan(office, days_ahead):
    due = date.fromisoformat(office["today"]) + timedelta(days_ahead)
    return {"task": "é" * 200, "owner_id": office["my_id"], "due": str(due)}


def open_matter(office, number):
    details = {"label": f"{number:05}".ljust(80, "é"), "about": "é" * 2000, "limit": 14}
    opening = {"details": details, "last_worked_on": office["today"], "next": plan(office, 5)}
    return call("matters/open", opening=opening)


def first_step(office, revision=1):
    return {"number": 1, "plan": plan(office, 5), "postponements": 0, "revision": revision}


def try_to_finish(office, matter_id):
    report = {"done_on": office["today"], "note": "é" * 2000, "next": plan(office, 20)}
    try:
        call("steps/finish", id=matter_id, seen=first_step(office), report=report)
        return True
    except urllib.error.HTTPError as refusal:
        assert b"has already finished this step" in refusal.read(), refusal
        return False


def fill(pool):
    call("account/sign_in", **LOGIN)
    office = call("office/overview")
    ids = list(pool.map(lambda number: open_matter(office, number), range(MATTERS)))
    still_open, to_close = ids[:OPEN_MATTERS], ids[OPEN_MATTERS:]
    list(pool.map(lambda it: call("closing/close", id=it, seen=first_step(office), note=""), to_close))
    for matter_id in still_open:
        assert sum(pool.map(lambda it: try_to_finish(office, it), [matter_id] * 2)) == 1


def read_back():
    agenda = call("agenda/today")
    assert agenda["open_count"] == len(agenda["too_quiet"]) == OPEN_MATTERS
    assert all(it["step"]["number"] == 2 for it in call("matters/list_open"))
    assert len(call("matters/list_closed")) == MATTERS - OPEN_MATTERS


def go_all_the_way_back():
    office = call("office/overview")
    matter_id = open_matter(office, MATTERS)
    for number in range(1, FINISHES_IN_A_ROW + 1):
        report = {"done_on": office["today"], "note": "é" * 2000, "next": plan(office, 5)}
        seen = {**first_step(office, revision=number), "number": number}
        call("steps/finish", id=matter_id, seen=seen, report=report)
    for taken_back in range(FINISHES_IN_A_ROW):
        call("steps/take_back", id=matter_id, revision=1 + FINISHES_IN_A_ROW + taken_back)

    lines = call("history/of_matter", id=matter_id)["lines"]
    assert sum(it["is_taken_back"] for it in lines) == FINISHES_IN_A_ROW
    assert all(it["matter_id"] != matter_id for it in call("history/done_today"))
    call("matters/backdate", id=matter_id, last_worked_on={"was": office["today"], "now": "0001-01-01"})
    matter = call("matters/one", id=matter_id)
    assert matter["next"]["step"] == first_step(office, revision=1 + 2 * FINISHES_IN_A_ROW)
    assert matter["silent_since"] == "0001-01-01"


def meet_every_deadline():
    office = call("office/overview")
    matter_id = open_matter(office, MATTERS + 1)
    for number in range(DEADLINES):
        due = "0001-01-01" if number % 2 else "9999-12-31"
        call("deadlines/add", id=matter_id, terms={"words": "é" * 200, "due": due, "warning": 365})
    assert len(call("agenda/today")["deadlines"]) == DEADLINES // 2

    pending = call("matters/one", id=matter_id)["deadlines"]
    report = {"done_on": office["today"], "next": plan(office, 5), "meets": pending}
    call("steps/finish", id=matter_id, seen=first_step(office), report=report)
    assert call("docket/all") == []

    call("steps/take_back", id=matter_id, revision=DEADLINES + 2)
    first, second = call("matters/one", id=matter_id)["deadlines"][:2]
    moving = {"was": first["terms"], "now": {**first["terms"], "due": "9999-12-31"}}
    call("deadlines/change", id=matter_id, seen=first, terms=moving, reason="é" * 2000)
    call("undo/latest", id=matter_id, revision=DEADLINES + 4, reason="é" * 2000)
    first = call("matters/one", id=matter_id)["deadlines"][0]
    assert first["terms"] == moving["was"]
    call("deadlines/change", id=matter_id, seen=first, terms=moving, reason="é" * 2000)
    call("deadlines/strike_out", id=matter_id, seen=second, reason="é" * 2000)
    assert len(call("docket/all")) == DEADLINES - 1
    assert len(call("agenda/today")["deadlines"]) == DEADLINES // 2 - 2


def try_to_undo(matter_id, revision):
    try:
        call("undo/latest", id=matter_id, revision=revision)
        return True
    except urllib.error.HTTPError as refusal:
        assert b"The matter has changed since then" in refusal.read(), refusal
        return False


def undo_every_slip(pool):
    office = call("office/overview")
    matter_id = open_matter(office, MATTERS + 2)
    slip = {"was": plan(office, 5), "now": {**plan(office, 5), "due": "9999-12-31"}}
    for undone in range(SLIPS):
        call("steps/replan", id=matter_id, seen=first_step(office, revision=1 + 2 * undone), next=slip)
        assert sum(pool.map(lambda it: try_to_undo(matter_id, it), [2 + 2 * undone] * 2)) == 1

    lines = call("history/of_matter", id=matter_id)["lines"]
    assert [it["is_undone"] for it in lines] == [False, True] * SLIPS + [False]
    assert call("matters/one", id=matter_id)["next"]["step"] == first_step(office, revision=1 + 2 * SLIPS)


with tempfile.TemporaryDirectory() as data, ThreadPoolExecutor(4) as workers:
    for stage in [
        lambda: fill(workers),
        read_back,
        go_all_the_way_back,
        meet_every_deadline,
        lambda: undo_every_slip(workers),
    ]:
        running = start(data)
        try:
            stage()
        finally:
            running.kill()
            running.wait()
