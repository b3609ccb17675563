#!/usr/bin/env python3
"""Runs the built program, $PROGRAM, on far more pupils than any school has."""
import collections
import json
import os
import subprocess
import sys

PUPILS = int(sys.argv[1]) if len(sys.argv) > 1 else 10_000
ACTIVITIES = [f"activity {n}" for n in range(10)]


def plan(name, issued, place):
    return {"id": name, "issued": issued, "activities": [
        {"id": activity, "kinds": ["walk"], "date": "2027-03-20", "details": {"place": place}}
        for activity in ACTIVITIES]}


def pupil(n):
    """In turn, pupils have a current slip, an outdated slip, and a slip that's opposed.

    Every other pupil's slip has a condition, which the plan that it answers met."""
    says = [("Ann", {"type": "slip", "plan": "old" if n % 3 == 1 else "new", "yes": ACTIVITIES})]
    if n % 2 == 1:
        place = {"is": "park" if n % 3 == 1 else "wood"}
        says[0][1]["only_if"] = {activity: {"place": place} for activity in ACTIVITIES}
    if n % 3 == 2:
        says.append(("Bob", {"type": "refusal", "of": "everything"}))
    return {
        "id": f"pupil {n}",
        "family": f"family {n // 6}",
        "signers": [{"name": name, "authority": [{"from": "2020-01-01"}]} for name in ["Ann", "Bob"]],
        "papers": [{"id": signer, "signer": signer, "signed": "2027-03-11", "says": statement}
                   for signer, statement in says]}


records = {
    "trip": {"name": "Everyone", "rules": {"kinds": {"walk": "yearly"}},
             "earlier": [plan("old", "2027-03-01", "park")],
             "current": plan("new", "2027-03-10", "wood")},
    "pupils": [pupil(n) for n in range(PUPILS)]}
with open("records.json", "w") as file:
    json.dump(records, file)

command = [os.environ["PROGRAM"], "records.json", "--today", "2027-03-19"]
outcome = json.loads(subprocess.check_output(command + ["--json"]))
expected = [(f"pupil {n}", ["cleared", "awaiting", "refused"][n % 3]) for n in range(PUPILS)]
assert [roster["activity"]["id"] for roster in outcome["rosters"]] == ACTIVITIES
for roster in outcome["rosters"]:
    assert [(entry["pupil"], entry["status"]["type"]) for entry in roster["entries"]] == expected

families = {n // 6 for n in range(1, PUPILS, 3)}
assert len(outcome["requests"]) == len(families)

report = subprocess.check_output(command, text=True)
first_words = collections.Counter(line.split()[0] for line in report.splitlines() if line)
for status, word in [("cleared", "cleared"), ("awaiting", "AWAITING"), ("refused", "REFUSED")]:
    assert first_words[word] == len(ACTIVITIES) * sum(each == status for _, each in expected)
assert first_words["REQUEST"] == len(families)

# A lapsed condition is on the roster and in the request, and a met one only on a cleared line.
lapsed, met = len(range(1, PUPILS, 6)), len(range(3, PUPILS, 6))
assert report.count('only if place is "park" (now "wood")') == len(ACTIVITIES) * 2 * lapsed
assert report.count('only if place is "wood"\n') == len(ACTIVITIES) * met

# Every fifth pupil's last paper is misdated. A slip then clears nobody, but a no still stands, and
# so does a condition that has lapsed.
mistyped = range(0, PUPILS, 5)
for n in mistyped:
    records["pupils"][n]["papers"][-1]["signed"] = "2027-04-11"
    expected[n] = (f"pupil {n}", "refused" if n % 3 == 2 or n % 6 == 1 else "awaiting")
with open("records.json", "w") as file:
    json.dump(records, file)

outcome = json.loads(subprocess.check_output(command + ["--json", "--keep-going"]))
assert [item["pupil"] for item in outcome["to_mend"]] == [f"pupil {n}" for n in mistyped]
assert len(outcome["rosters"]) == len(ACTIVITIES)
for roster in outcome["rosters"]:
    assert [(entry["pupil"], entry["status"]["type"]) for entry in roster["entries"]] == expected
