#!/usr/bin/env python3
"""Runs the built program, $PROGRAM, on a large book of claims and on very large single claims."""
import json
import os
import subprocess
from decimal import Decimal
from pathlib import Path

EXAMPLES = Path(__file__).resolve().parent.parent / "examples"
STANDARD = EXAMPLES / "standard.json"
DECIDE = ["decide", "--wording", STANDARD]
COMPARE = ["compare", "--old-wording", STANDARD, "--new-wording", STANDARD,
           "--new-endorsement", EXAMPLES / "plus.json"]
HOME = EXAMPLES / "home.json"
PAY = ["pay", "--wording", HOME]
PRICE = ["price", "--old-wording", HOME, "--new-wording", HOME,
         "--new-endorsement", EXAMPLES / "home-plus.json"]
WAIVER = EXAMPLES / "home-waiver.json"
SIZE = 20_000


def run(command, claims):
    finished = subprocess.run(
        [os.environ["PROGRAM"], *command, "-", "--rule", "proximate", "--json"],
        input="\n".join(map(json.dumps, claims)),
        stdout=subprocess.PIPE, text=True, check=True, timeout=120)
    return json.loads(finished.stdout, parse_float=Decimal)


def cause(number, peril, caused_by=()):
    return {"id": f"c{number}", "peril": peril, "caused_by": [f"c{n}" for n in caused_by]}


def item(number):
    return {"id": f"i{number}", "property": ["dwelling"], "amount": 1, "caused_by": [f"c{number}"]}


def test_many_claims():
    samples = [json.loads(line) for line in (EXAMPLES / "claims.jsonl").read_text().splitlines()]
    claims = [{**claim, "id": f"{claim['id']}-{n}"} for n in range(SIZE) for claim in samples]
    assert run(DECIDE, claims)["summary"]["totals"]["covered"] == Decimal("21250.75") * SIZE
    report = run(COMPARE, claims)
    assert report["after"]["totals"]["covered"] == Decimal("32350.75") * SIZE
    assert len(report["changes"]) == 3 * SIZE


def test_too_many_chains_to_list():
    causes = [cause(0, "earthquake"), cause(1, "collapse", [0])]
    causes += [cause(n, "collapse", [n - 1, n - 2]) for n in range(2, SIZE)]
    causes.append(cause(SIZE, "fire", [SIZE - 1]))
    claim = {"id": "deep", "causes": causes[::-1], "items": [item(SIZE), item(SIZE - 1)]}
    parts = run(DECIDE, [claim])["claims"][0]["parts"]
    assert [part["verdict"] for part in parts] == ["covered", "excluded"]
    assert [ground["status"] for ground in parts[0]["grounds"]] == ["set_aside"] * SIZE + ["covered"]
    assert run(PAY, [claim])["summary"]["totals"]["deductible"] == 2


def test_many_items():
    causes = [cause(n, ["wind", "flood"][n % 2]) for n in range(SIZE)]
    claim = {"id": "wide", "causes": causes, "items": [item(n) for n in range(SIZE)]}
    totals = run(DECIDE, [claim])["summary"]["totals"]
    assert totals["covered"] == totals["excluded"] == SIZE // 2


def test_many_payments():
    samples = [json.loads(line) for line in (EXAMPLES / "home-claims.jsonl").read_text().splitlines()]
    samples = [claim for claim in samples if claim["id"] in ("ring", "haul", "drain", "porch")]
    claims = [{**claim, "id": f"{claim['id']}-{n}"} for n in range(SIZE) for claim in samples]
    totals = run(PAY, claims)["summary"]["totals"]
    assert (totals["paid"], totals["at_stake"]) == (9_500 * SIZE, 2_500 * SIZE)
    report = run(PRICE, claims)
    assert report["after"]["totals"]["paid"] == 17_500 * SIZE
    assert len(report["changes"]) == 3 * SIZE


def test_a_limit_for_each_of_many_items():
    items = [{**item(n), "property": ["art"], "amount": 2_000 + 1_000 * (n % 2)} for n in range(SIZE)]
    claim = {"id": "gallery", "causes": [cause(n, "fire") for n in range(SIZE)], "items": items}
    payment = run(PAY, [claim])["claims"][0]
    assert payment["totals"]["paid"] == 2_250 * SIZE and payment["limits"] == ["article"]


def test_a_waiver_that_takes_many_items_to_reach():
    causes = [cause(n, "fire") for n in range(SIZE)]
    claims = [{"id": f"of-{count}", "causes": causes, "items": [item(n) for n in range(count)]}
              for count in (10_000, 10_001)]
    payments = run([*PAY, "--endorsement", WAIVER], claims)["claims"]
    assert [(each["totals"]["paid"], each["waived"]) for each in payments] == [
        (9_500, []), (10_001, ["excess"])]
    report = run(["price", "--old-wording", HOME, "--new-wording", HOME,
                  "--new-endorsement", WAIVER], claims)
    assert [change["claim_id"] for change in report["changes"]] == ["of-10001"]


def test_many_items_over_their_limits_absorb_no_other_deductible():
    pictures = [{**item(0), "id": f"i{n}", "property": ["art"], "amount": 3_000} for n in range(SIZE)]
    roof = {**item(1), "id": "roof", "amount": 5_000, "caused_by": ["c1", "c0"], "dominant": "c1"}
    wall = {**item(0), "id": "wall", "amount": 1_000, "caused_by": ["c1", "c0"], "dominant": "c0"}
    claim = {"id": "gallery", "causes": [cause(0, "fire"), cause(1, "wind")],
             "items": [*pictures, roof, wall]}
    payment = run(PAY, [claim])["claims"][0]
    assert payment["totals"]["paid"] == 2_500 * SIZE + 4_000 and payment["deductibles"] == ["storm"]


test_many_claims()
test_too_many_chains_to_list()
test_many_items()
test_many_payments()
test_a_limit_for_each_of_many_items()
test_a_waiver_that_takes_many_items_to_reach()
test_many_items_over_their_limits_absorb_no_other_deductible()
