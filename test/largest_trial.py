#!/usr/bin/env python3
"""Takes a trial of the largest size through the built server, from planning to closing, and
compares its warnings, notes and flags, and its ranking up to each picking, with those that are
worked out here."""
import csv
import http.client
import json
import os
import random
import re
import statistics
import subprocess
import time
from concurrent.futures import ThreadPoolExecutor
from fractions import Fraction

PORT = int(os.environ["PORT"])
PASSWORD = "a-long-password"
VARIETIES, ROWS, ROW_SIZE, PICKINGS = 60, 30, 60, 8
LONG_NOTE = "Bag torn. " * 20

def wait_for_log(pattern):
    for _ in range(600):
        with open("server.log") as log:
            if found := re.search(pattern, log.read()):
                return found
        time.sleep(0.1)
    raise TimeoutError(f"the server never logged {pattern}")

class Person:
    cookie = ""

    def call(self, export, **arguments):
        connection = http.client.HTTPConnection("127.0.0.1", PORT, timeout=60)
        headers = {"content-type": "application/json", "origin": os.environ["URL"], "cookie": self.cookie}
        connection.request("POST", f"/_calls/{export}", json.dumps(arguments), headers)
        reply = connection.getresponse()
        body = reply.read()
        assert reply.status == 200, (export, reply.status, body)
        self.cookie = reply.getheader("set-cookie", self.cookie).split(";")[0]
        return json.loads(body, parse_float=Fraction)

def signed_in(email):
    person = Person()
    person.call("account/sign_in", email=email, password=PASSWORD)
    return person

def expected_middles(rows):
    """Each row is a list of (variety or None for the standard, grams or None if lost)."""
    gains = {}
    for row in rows:
        kept = [plot for plot in row if plot[1] is not None]
        for at, (variety, grams) in enumerate(kept):
            left = [weight for other, weight in kept[:at] if other is None]
            right = [weight for other, weight in kept[at:] if other is None]
            if variety and left and right:
                gains.setdefault(variety, []).append(grams - Fraction(left[-1] + right[0], 2))
    return {variety: statistics.median(own) for variety, own in gains.items()}

def expected_flags(plots):
    """Each plot is (variety, grams or None if lost). No variety here has too few plots to compare."""
    for at, (variety, grams) in enumerate(plots):
        others = [weight for i, (other, weight) in enumerate(plots) if other == variety and weight and i != at]
        assert len(others) >= 2
        if grams is None or min(others) / 2 <= grams <= max(others) * 2:
            yield None
        else:
            spread = {"lightest": min(others), "heaviest": max(others)}
            yield {"for_variety": ["heavy" if grams > max(others) else "light", spread]}

def expected_stranded(rows):
    for index, row in enumerate(rows):
        standards = [at for at, (variety, _) in enumerate(row) if variety is None]
        yield from (index * 100 + 101 + at for at in range(len(row)) if not standards[0] <= at <= standards[-1])

def random_plot(chance):
    """Returns a variety, and each picking's grams or None for a loss."""
    variety = None if chance.random() < 0.2 else chance.randint(1, VARIETIES)
    return variety, [None if chance.random() < 0.03 else chance.randint(0, 100_000) for _ in range(PICKINGS)]

def total(picked):
    return None if None in picked else sum(picked)

def plant(breeder, rows):
    trial = breeder.call("trials/create", details={"name": "Largest"}, standard="Provider")
    for variety in range(1, VARIETIES + 1):
        breeder.call("varieties/add", trial_id=trial, details={"name": f"Bean {variety}"})
    for index, row in enumerate(rows):
        first, *rest = [{"variety": variety} if variety else "standard" for variety, _ in row]
        breeder.call("layout/add_row", trial_id=trial)
        breeder.call("layout/replant", trial_id=trial, numbering=0, number=index * 100 + 101, seen="standard", seed=first)
        for seed in rest:
            breeder.call("layout/add_plot", trial_id=trial, numbering=0, row=index, seed=seed)
    return trial

def harvest(breeder, assistant, trial, rows):
    """Nothing is approved until the end, so a lost plot's later pickings have entries too. Each of
    picking 1's corrects a slip that has a note."""
    def enter(plot, grams):
        entry = {"trial_id": trial, "seen": plot["version"], "note": ""}
        if grams is None:
            assistant.call("weighing/report_lost", loss="pests", **entry)
        else:
            assistant.call("weighing/weigh", grams=grams, **entry)

    warnings = breeder.call("layout/rows", trial_id=trial)["warnings"]
    assert warnings == {"stranded": list(expected_stranded(rows)), "unplanted": []}
    breeder.call("stages/start_harvest", id=trial, warned_of=warnings)
    for at in range(PICKINGS):
        if at > 0:
            breeder.call("pickings/open", trial_id=trial, seen=breeder.call("trials/one", id=trial)["newest"])
        else:
            for plot in assistant.call("sheet/plots", trial_id=trial)["plots"]:
                assistant.call("weighing/weigh", trial_id=trial, seen=plot["version"], grams=1, note=LONG_NOTE)
        plots = assistant.call("sheet/plots", trial_id=trial)["plots"]
        with ThreadPoolExecutor(4) as pool:
            list(pool.map(enter, plots, [picked[at] for row in rows for _, picked in row]))
    waiting = breeder.call("sheet/unsettled", trial_id=trial)
    noted = [{"reading": {"weighed": 1}, "note": LONG_NOTE}]
    assert all(plot["earlier_notes"] == (noted if plot["picking"] == 1 else []) for plot in waiting)
    for at in range(PICKINGS):  # A flag is sent as "oddity", as src/sheet.stet explains.
        expected = list(expected_flags([(variety, picked[at]) for row in rows for variety, picked in row]))
        assert any(expected) and [plot.get("oddity") for plot in waiting if plot["picking"] == at + 1] == expected
    versions = [plot["version"] for plot in waiting]
    assert len(versions) == ROWS * ROW_SIZE * PICKINGS
    breeder.call("review/approve", trial_id=trial, seen=versions)
    breeder.call("stages/close", id=trial, warned_of=[])

def run():
    wait_for_log("ready")
    breeder = signed_in("breeder@example.com")
    breeder.call("people/invite", name="Ada", email="ada@example.com", role="assistant")
    Person().call("reset/set_password", code=wait_for_log(r"/reset#([\w-]+)")[1], password=PASSWORD)
    assistant = signed_in("ada@example.com")

    chance = random.Random(1)
    rows = [[random_plot(chance) for _ in range(ROW_SIZE)] for _ in range(ROWS)]
    trial = plant(breeder, rows)
    harvest(breeder, assistant, trial, rows)

    for up_to in range(1, PICKINGS + 1):
        ranking = assistant.call("results/of_trial", trial_id=trial, up_to=up_to)["ranking"]
        totals = [[(variety, total(picked[:up_to])) for variety, picked in row] for row in rows]
        expected = sorted(expected_middles(totals).items(), key=lambda pair: -pair[1])
        assert [(it["id"], Fraction(it["middle"])) for it in ranking] == expected
        assert [it["rank"] for it in ranking] == list(range(1, VARIETIES + 1))

    lines = csv.reader(assistant.call("spreadsheet/plots_csv", trial_id=trial).splitlines()[1:])
    for line, (_, picked) in zip(lines, [plot for row in rows for plot in row], strict=True):
        counted = [None if None in picked[:at] else grams for at, grams in enumerate(picked)]
        assert [int(cell) if cell else None for cell in [line[3], *line[8:]]] == [total(picked), *counted]

settings = {"SMTP": "log", "ADMIN_EMAIL": "breeder@example.com", "ADMIN_PASSWORD": PASSWORD}
with open("server.log", "w") as output:
    server = subprocess.Popen([os.environ["PROGRAM"]], env=os.environ | settings, stdout=output, stderr=output)
try:
    run()
finally:
    server.terminate()
    server.wait()
