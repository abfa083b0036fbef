#!/usr/bin/env python3
"""Corrects visits on the built program, in a yard whose attendant has a year's backlog."""
import json
import os
import subprocess
import time
from pathlib import Path

YARD = [os.environ["PROGRAM"], "-f", "yard"]
VISITS = 50_000
THEN = "2020-01-01T00:00:00Z"


def held(number):
    """The odd visits only arrived, and the even ones only departed."""
    stage, kg, problem = (
        ({"arrival": "dump"}, 30_000, "no_departure") if number % 2 else ("departure", 12_000, "no_arrival")
    )
    weighing = {"stage": stage, "kg": kg, "at": THEN, "number": number}
    visit = {"number": number, "truck": f"T{number}", "weighings": [weighing], "first_outage": "not_yet"}
    return {"visit": visit, "problem": problem}


def correct(visits, *options, truck="AB12"):
    words = ["correct", *map(str, visits), "--truck", truck, "--note", "n" * 100_000, *options]
    began = time.monotonic()
    answer = subprocess.run(YARD + words, text=True, capture_output=True, timeout=60)
    print(f"{len(visits)} visits {' '.join(options)}: {time.monotonic() - began:.2f} s")
    return answer.stdout + answer.stderr


os.mkdir("yard")
state = {"max_stay": 14400, "held": [held(number) for number in range(1, VISITS + 1)]}
inside = held(VISITS + 1)["visit"] | {"truck": "CD43"}
inside["weighings"][0]["at"] = time.strftime("%Y-%m-%dT%H:%M:%SZ", time.gmtime())
state |= {"inside": {"CD43": inside}, "next_visit": VISITS + 2, "next_weighing": VISITS + 2}
Path("yard/yard.json").write_text(json.dumps(state))

with open("log", "w") as log:
    recorder = subprocess.Popen(YARD + ["run", "--scale", "unplugged"], stderr=log)
try:
    deadline = time.monotonic() + 30
    while "trucks still in the yard" not in Path("log").read_text():
        assert time.monotonic() < deadline, Path("log").read_text()
        time.sleep(0.05)

    assert "before an arrival or after a departure" in correct(range(1, VISITS + 1))
    ticket = "Visit 3: AB12 corrected. Ticket 1: 18,000 kg of rubble.\n"
    assert correct([3, 4], "--preview") == "Preview. " + ticket
    assert correct([3, 4]) == ticket
    assert "AB12 was weighed in between" in correct([1, VISITS])

    fixed = f"Visit {VISITS + 1}: CD43 corrected to CD34. Still in the yard.\n"
    assert correct([VISITS + 1], "--preview", truck="CD34") == "Preview. " + fixed
    assert correct([VISITS + 1], truck="CD34") == fixed
finally:
    recorder.kill()
