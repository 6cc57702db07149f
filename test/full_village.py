#!/usr/bin/env python3
# Runs the largest poll through the built server, from eight threads at once. It then kills the
# server, and checks that the draws, the reserves and the appointments come back as they were.
import json
import os
import subprocess
import time
import urllib.error
import urllib.request
import uuid
from collections import Counter
from concurrent.futures import ThreadPoolExecutor
from contextlib import contextmanager

SAMPLED, RESERVES, REFUSALS = 1400, 600, 500
ADULTS = ["Ida", "Joel", "Kit", "Lena"]
EMAIL, PASSWORD = "admin@example.com", str(uuid.uuid4())
AGREED = {"date": time.strftime("%Y-%m-%d", time.gmtime(time.time() + 7 * 86400)), "time": "18:00:00"}
URL = os.environ["URL"]
client = urllib.request.build_opener(
    urllib.request.ProxyHandler({}), urllib.request.HTTPCookieProcessor()
)


@contextmanager
def running_server():
    settings = {**os.environ, "ADMIN_EMAIL": EMAIL, "ADMIN_PASSWORD": PASSWORD}
    with open("server.log", "a") as log:
        server = subprocess.Popen([os.environ["PROGRAM"]], env=settings, stdout=log, stderr=log)
    try:
        wait_until_serving()
        yield
    finally:
        server.kill()
        server.wait()


def wait_until_serving():
    for _ in range(300):
        try:
            return client.open(f"{URL}/healthz", timeout=5).close()
        except OSError:
            time.sleep(0.1)
    raise SystemExit("The server didn't start:\n" + open("server.log").read())


def call(route, **arguments):
    headers = {"content-type": "application/json", "origin": URL, "idempotency-key": uuid.uuid4().hex}
    body = json.dumps(arguments, ensure_ascii=False).encode()
    request = urllib.request.Request(f"{URL}/_calls/{route}", body, headers)
    with client.open(request, timeout=60) as reply:
        return json.loads(reply.read() or "null")


def start_poll():
    hours = {"start": 9, "end": 21}
    settings = {"name": "Census", "zone": "UTC", "required_attempts": 3, "hours": hours}
    poll = call("polls/create", settings=settings)
    for kind, count in [("sampled", SAMPLED), ("reserve", RESERVES)]:
        # Each of these Bengali letters takes three bytes.
        lines = [f"{kind} {n} ".ljust(100, "গ") + ";" + "ঘ" * 300 for n in range(count)]
        call("sample/add", poll_id=poll, kind=kind, lines="\n".join(lines))
    plan = call("sample/plan", poll_id=poll)
    call("stages/start", poll_id=poll, seen=plan)
    return poll, [house["id"] for house in plan["sample"]]


def list_adults(poll, house):
    return call("draws/list_adults", poll_id=poll, house_id=house, names=ADULTS) == "drawn"


def refuse(poll, house):
    report = {"outcome": "refused", "note": ""}
    try:
        call("visits/record", poll_id=poll, house_id=house, seen=[], report=report, may_give_up=True)
        return True
    except urllib.error.HTTPError as refusal:
        assert b"This house has refused" in refusal.read()
        return False


def interview(poll, house, seconds_ago):
    then = time.gmtime(time.time() - seconds_ago)
    typed = {"date": time.strftime("%Y-%m-%d", then), "time": time.strftime("%H:%M:00", then)}
    report = {"outcome": "completed", "note": "", "earlier": typed}
    try:
        call("visits/record", poll_id=poll, house_id=house, seen=[], report=report, may_give_up=False)
        return True
    except urllib.error.HTTPError as refusal:
        assert b"Only an interview made after the draw counts" in refusal.read()
        return False


def appoint(poll, house):
    report = {"outcome": "appointment", "note": "", "agreed": AGREED}
    try:
        call("visits/record", poll_id=poll, house_id=house, seen=[], report=report, may_give_up=False)
        return True
    except urllib.error.HTTPError as refusal:
        assert b"Someone has just changed this house" in refusal.read()
        return False


def visits_at(poll, house):
    return call("doors/one", poll_id=poll, house_id=house)["visits"]


def start_over(poll, house):
    try:
        call("visits/start_over", poll_id=poll, house_id=house, seen=visits_at(poll, house))
        return True
    except urllib.error.HTTPError as refusal:
        reason = refusal.read()
        assert b"Someone has just changed this house" in reason or b"no visits to remove" in reason
        return False


# JSON writes each character of this note in six bytes.
def fill_with_knocks(poll, house):
    report = {"outcome": "nobody", "note": "\x01" * 300}
    for _ in range(100):
        seen = visits_at(poll, house)
        call("visits/record", poll_id=poll, house_id=house, seen=seen, report=report, may_give_up=False)


def successes_when_tried_twice(act, poll, houses):
    with ThreadPoolExecutor(8) as threads:
        return sum(threads.map(lambda house: act(poll, house), sorted(houses * 2)))


with running_server():
    call("account/sign_in", email=EMAIL, password=PASSWORD)
    poll, sample = start_poll()
    assert successes_when_tried_twice(list_adults, poll, sample) == SAMPLED
    assert successes_when_tried_twice(refuse, poll, sample[:REFUSALS]) == REFUSALS
    for house in sample[REFUSALS:]:
        assert not interview(poll, house, seconds_ago=3600)
        assert interview(poll, house, seconds_ago=0)
    opened = [house["id"] for house in call("doors/round", poll_id=poll)["houses"][SAMPLED:]]
    assert successes_when_tried_twice(appoint, poll, opened) == REFUSALS
    assert successes_when_tried_twice(start_over, poll, opened) == REFUSALS
    fill_with_knocks(poll, opened[0])
    assert start_over(poll, opened[0])
    assert successes_when_tried_twice(appoint, poll, opened) == REFUSALS
    houses = call("doors/round", poll_id=poll)["houses"]

assert all(house["appointment"]["agreed"] == AGREED for house in houses[SAMPLED:])
assert [house["code"] for house in houses[SAMPLED:]] == [f"R{n + 1}" for n in range(REFUSALS)]

# Each adult should be drawn about 350 times. A fair draw is off by 110 less than once in a billion.
draws = Counter(house["resident"] for house in houses[:SAMPLED])
assert all(abs(draws[name] - SAMPLED / len(ADULTS)) < 110 for name in ADULTS), draws

with running_server():
    assert call("doors/round", poll_id=poll)["houses"] == houses
    tally = call("progress/overview", poll_id=poll)["tally"]
    assert tally["reserves_left"] == RESERVES - REFUSALS
    assert tally["overall"]["completed"] == SAMPLED - REFUSALS
    assert tally["to_visit"] == REFUSALS
