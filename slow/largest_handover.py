#!/usr/bin/env python3
"""Hands over 13,000 cases that each have 50 agencies of 1,000 working days. That takes more CPU time
than a request usually gets, so this fails if the route loses its `cpu` option. Setting up takes minutes.

    stet build && PROGRAM=$PWD/tmp/main PORT=8099 slow/largest_handover.py
"""
import json
import os
import sys
import tempfile
import time
from concurrent.futures import ThreadPoolExecutor
from pathlib import Path

sys.path.insert(0, str(Path(__file__).resolve().parent.parent / "test"))
from client import add_agency, add_person, call, file, send, start

APPLICANTS, CASES_EACH = 13, 1000


def load_fay(clerk):
    """Fay, who is officer-a0, takes every case for her agency. One is then withdrawn."""
    officers = {f"a{i}": add_agency(f"a{i}", 1000) for i in range(50)}
    applicants = [add_person(f"applicant-{i}", "applicant") for i in range(APPLICANTS)]

    def open_case(applicant):
        case = file(applicant, 1, "Bistro", "Forty seats")
        call(clerk, "POST", f"{case}/referrals", {"agencies": list(officers)})
        call(officers["a0"], "POST", f"{case}/referrals/a0/take")
        return case

    with ThreadPoolExecutor(16) as pool:
        cases = list(pool.map(open_case, applicants * CASES_EACH))
    call(applicants[0], "POST", f"{cases[0]}/withdrawal", {"reason": "Plans have changed"})


def expect_handed_over(clerk):
    began = time.monotonic()
    status, text = send(clerk, "POST", "/people/officer-a0/handover", {"officer": "finn"},
                        key="a-key-that-cleo-has-kept", timeout=600)
    assert (status, json.loads(text)) == (200, {"moved": 12999}), (status, text)
    print(f"moved 12999, in {time.monotonic() - began:.1f} s")


with tempfile.TemporaryDirectory() as folder:
    os.chdir(folder)
    server = start()
    try:
        clerk = add_person("cleo", "clerk")
        load_fay(clerk)
        add_person("finn", "officer", agency="a0")
        expect_handed_over(clerk)
        expect_handed_over(clerk)
        server.kill()
        server.wait()
        server = start()
        expect_handed_over(clerk)
    finally:
        server.kill()
        server.wait()
