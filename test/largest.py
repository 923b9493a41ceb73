#!/usr/bin/env python3
"""Runs the built server on the largest case that it allows, a busy desk and heavy caseloads, then
kills it and checks that nothing was lost. CASES sets how many ordinary cases are open at once."""
import json
import os
from concurrent.futures import ThreadPoolExecutor

from client import NAME, PROSE, add_agency, add_person, call, file, send, slowest, start

CASES = int(os.environ.get("CASES", 300))
HEAVY_CASES = 700


def hand_over(clerk, officer, colleague):
    return call(clerk, "POST", f"/people/{officer}/handover", {"officer": colleague})["moved"]


def hand_over_and_back(clerk, agency, count):
    add_person(f"deputy-{agency}", "officer", agency=agency)
    assert hand_over(clerk, f"officer-{agency}", f"deputy-{agency}") == count
    assert hand_over(clerk, f"deputy-{agency}", f"officer-{agency}") == count


def appeal_and_set_aside(clerk, ann, case, officers):
    """Each agency refuses, and approves on appeal by an officer who turns out to have a tie."""
    def decide(officer, agency, verdict):
        call(officer, "POST", f"{case}/referrals/{agency}/take")
        call(officer, "POST", f"{case}/referrals/{agency}/decision", {"verdict": verdict, "reason": PROSE})

    for agency in officers:
        decide(add_person(f"refuser-{agency}", "officer", agency=agency), agency, "refused")
    assert call(ann, "GET", "/queue?task=appeal")["total"] == 50
    for agency in officers:
        call(ann, "POST", f"{case}/referrals/{agency}/appeal", {"grounds": PROSE})
        decide(add_person(f"cousin-{agency}", "officer", agency=agency), agency, "approved")
        call(clerk, "POST", f"/people/cousin-{agency}/ties", {"party": "X899", "reason": PROSE}, 201)
    assert call(clerk, "GET", "/queue?task=set_aside")["total"] == 50
    assert call(clerk, "POST", f"{case}/license", status=409)["error"] == "decided_with_tie"
    for agency in officers:
        call(clerk, "POST", f"{case}/referrals/{agency}/set-aside", {"reason": PROSE})


def largest_case(clerk):
    ann = add_person("ann", "applicant")
    officers = {f"a{i}": add_agency(f"a{i}", 1000) for i in range(50)}
    case = file(ann, 100, NAME, PROSE)
    for i in range(901):
        call(clerk, "POST", f"{case}/owners", {"id": f"X{i}", "name": NAME}, 200 if i < 900 else 409)
    call(clerk, "POST", f"{case}/referrals", {"agencies": list(officers)})
    appeal_and_set_aside(clerk, ann, case, officers)
    for agency, officer in officers.items():
        call(officer, "POST", f"{case}/referrals/{agency}/take")
        call(officer, "POST", f"{case}/referrals/{agency}/request", {"question": PROSE})
    assert call(ann, "GET", "/queue")["total"] == 50
    hand_over_and_back(clerk, "a0", 1)
    for agency, officer in officers.items():
        call(ann, "POST", f"{case}/referrals/{agency}/answer", {"answer": PROSE})
        call(officer, "POST", f"{case}/referrals/{agency}/decision", {"verdict": "approved", "reason": PROSE})
    assert call(clerk, "POST", f"{case}/license")["status"] == "licensed"

    events, cursor = 0, ""
    while cursor is not None:
        page = call(clerk, "GET", f"{case}/history?limit=200&from={cursor}")
        events, cursor = events + len(page["items"]), page["next"]
    assert events == 1 + 900 + 50 * 11 + 2 + 1, events
    return case


def busy_desk(clerk):
    officers = {f"b{i}": add_agency(f"b{i}", 60) for i in range(3)}
    applicants = [add_person(f"applicant-{i}", "applicant") for i in range(CASES // 1000 + 1)]

    def open_case(i):
        case = file(applicants[i // 1000], 2, "Bistro", "Forty seats")
        call(clerk, "POST", f"{case}/referrals", {"agencies": list(officers)})
        for agency in ["b0", "b1"]:
            call(officers[agency], "POST", f"{case}/referrals/{agency}/take")

    with ThreadPoolExecutor(16) as pool:
        list(pool.map(open_case, range(CASES)))
    assert call(officers["b0"], "GET", "/queue")["total"] == CASES
    assert call(clerk, "GET", "/queue")["total"] == CASES
    assert call(clerk, "GET", "/cases?status=refused")["items"] == []
    hand_over_and_back(clerk, "b0", CASES)

    # This starts a sweep that takes the officer off every one of the cases.
    call(clerk, "POST", "/people/officer-b0/ties", {"party": "B1", "reason": PROSE}, 201)

    # So does a new owner on one of them. The business has 1,000 known owners from the largest case.
    for i in range(100):
        call(clerk, "POST", "/people/officer-b1/ties", {"party": f"T{i}", "reason": PROSE}, 201)
    assert call(officers["b1"], "GET", "/queue")["total"] == CASES
    case = call(clerk, "GET", "/cases?limit=1")["items"][0]["id"]
    call(clerk, "POST", f"/cases/{case}/owners", {"id": "T0", "name": NAME})
    assert call(officers["b1"], "GET", "/queue")["total"] == 0


def heavy_caseload(clerk):
    """The officer's cases come to more than the 64 MiB that the store saves in one change."""
    officer, applicant = add_agency("c0", 60), add_person("bo", "applicant")

    def open_case(_):
        case = file(applicant, 100, NAME, PROSE)
        call(clerk, "POST", f"{case}/referrals", {"agencies": ["c0"]})
        call(officer, "POST", f"{case}/referrals/c0/take")
        return case

    with ThreadPoolExecutor(16) as pool:
        cases = list(pool.map(open_case, range(HEAVY_CASES)))
    hand_over_and_back(clerk, "c0", HEAVY_CASES)
    call(clerk, "POST", "/people/officer-c0/ties", {"party": "B1", "reason": PROSE}, 201)
    call(officer, "POST", f"{cases[-1]}/referrals/c0/decision", {"verdict": "approved"}, 403)
    assert call(clerk, "GET", "/queue?task=assign")["total"] == CASES * 3 + HEAVY_CASES


def handed_caseload(clerk):
    """Fay hands Finn three ordinary cases and 900 long ones. Returns their tokens."""
    fay, applicant = add_agency("d0", 10), add_person("cy", "applicant")
    finn = add_person("finn", "officer", agency="d0")

    def open_case(i):
        case = file(applicant, 1, "Bistro", "Forty seats") if i < 3 else file(applicant, 100, "n" * 200, "d" * 4000)
        call(clerk, "POST", f"{case}/referrals", {"agencies": ["d0"]})
        call(fay, "POST", f"{case}/referrals/d0/take")

    with ThreadPoolExecutor(16) as pool:
        list(pool.map(open_case, range(903)))
    assert hand_over(clerk, "officer-d0", "finn") == 903
    return fay, finn


def overlapping_handovers(clerk):
    """Finn's 903 are handed to Flo and to Fred at once, twice each and with one key, and then back."""
    tokens = {id: add_person(id, "officer", agency="d0") for id in ["flo", "fred"]}

    def hand_to(colleague):
        status, text = send(clerk, "POST", "/people/finn/handover", {"officer": colleague}, "a-key-that-cleo-has-kept")
        return json.loads(text)["moved" if status == 200 else "error"]

    with ThreadPoolExecutor(4) as pool:
        sent = {id: pool.map(hand_to, [id, id]) for id in tokens}
    replies = {id: set(pair) for id, pair in sent.items()}
    winner, loser = ("flo", "fred") if 903 in replies["flo"] else ("fred", "flo")
    assert replies[winner] - {"still_running"} == {903} and replies[loser] == {"key_reused"}, replies
    assert (hand_to(winner), hand_to(loser)) == (903, "key_reused")
    assert call(tokens[loser], "GET", "/queue")["total"] == 0
    assert hand_over(clerk, winner, "finn") == 903


server = start()
try:
    clerk = add_person("cleo", "clerk")
    case = largest_case(clerk)
    busy_desk(clerk)
    heavy_caseload(clerk)
    fay, finn = handed_caseload(clerk)
    overlapping_handovers(clerk)
    server.kill()
    server.wait()
    server = start()
    shown = call(clerk, "GET", case)
    assert shown["status"] == "licensed"
    assert [len(referral["earlier_decisions"]) for referral in shown["referrals"].values()] == [2] * 50
    assert call(clerk, "GET", "/queue?task=assign")["total"] == CASES * 3 + HEAVY_CASES
    assert call(finn, "GET", "/queue?task=review")["total"] == 903
    assert call(fay, "GET", "/queue")["total"] == 0
finally:
    server.kill()
    server.wait()

for route, seconds in sorted(slowest.items()):
    print(f"{seconds * 1000:6.0f} ms  {route}")
