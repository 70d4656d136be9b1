#!/usr/bin/env python3
"""Runs large districts in drought through the built program, and audits their books.

Usage: PROGRAM=... large.py [RIGHTS [JUNCTIONS [SCALE]]]
"""
import json
import math
import os
import random
import subprocess
import sys
import time
from collections import Counter
from fractions import Fraction

SAME_DATES = ["as_listed", "shared"]

# The percentages that ditches may return, and the seconds that a river with those may take.
LOW_RETURNS = [0, 20, 40, 60]
HIGH_RETURNS = [0, 0, 20, 40, 60, 80, 95, 100]
RETURNS_AND_TIMEOUTS = [(LOW_RETURNS, 10), (HIGH_RETURNS, 30)]


def make_basin(right_count=3000, junction_count=1000, scale=1000):
    rng = random.Random(1)
    below = [None] + [max(0, i - rng.randint(1, 12)) for i in range(1, junction_count)]
    junctions = [{"name": "j0", "minimum_flow": scale}]
    for i in range(1, junction_count):
        junctions.append({
            "name": f"j{i}",
            "flows_to": f"j{below[i]}",
            "inflow": rng.randint(0, scale * right_count // junction_count // 2),
            "minimum_flow": rng.randint(0, scale // 4) if i % 20 == 0 else 0,
            "loss_percent": rng.choice([0, 0, 0, 0.5, 1, 1, 2, 3, 5, 25]),
        })

    rights = []
    for i in range(right_count):
        at = to = rng.randrange(1, junction_count)
        for _ in range(rng.randint(1, 3)):
            to = below[to] or 0
        rights.append({
            "name": f"r{i}",
            "date": f"{rng.randint(1860, 2020)}-{rng.randint(1, 12):02}-01",
            "at": f"j{at}",
            "amount": rng.randint(1, scale),
            "returns": {"at": f"j{to}", "percent": rng.choice([0, 0, 20, 30, 40, 50, 60, 100])},
        })
    return {"junctions": junctions, "rights": rights}


def make_stem(seed, right_count, junction_count, scale):
    """One losing river, with ditches that go around a few of its reaches."""
    rng = random.Random(seed)
    junctions = [{"name": "j0", "minimum_flow": scale}]
    for i in range(1, junction_count):
        junctions.append({
            "name": f"j{i}",
            "flows_to": f"j{i - 1}",
            "inflow": rng.randint(0, scale) if rng.random() < 0.3 else 0,
            "minimum_flow": rng.randint(0, scale) if rng.random() < 0.1 else 0,
            "loss_percent": rng.choice([0, 1, 2, 3, 5, 5, 10, 10, 15, 20]),
        })
    junctions[-1]["inflow"] = scale * right_count // 8

    rights = []
    for i in range(right_count):
        at = rng.randrange(1, junction_count)
        rights.append({
            "name": f"r{i}",
            "date": f"{rng.randint(1860, 2020)}-{rng.randint(1, 12):02}-01",
            "at": f"j{at}",
            "amount": rng.randint(1, scale),
            "returns": {
                "at": f"j{max(0, at - rng.randint(1, 4))}",
                "percent": rng.choice([0, 0, 0, 20, 30, 40, 50, 50, 60, 70, 80, 90, 95, 100, 100]),
            },
        })
    return {"junctions": junctions, "rights": rights}


def make_shared_stem(seed, scale, percents):
    """200 rights that share on five dates, along 40 reaches that lose up to 3% each."""
    rng = random.Random(seed)
    basin = make_stem(seed, 200, 41, scale)
    for junction in basin["junctions"][1:]:
        junction["loss_percent"] = rng.randint(0, 300) / 100
    for right in basin["rights"]:
        right["date"] = f"{1880 + rng.randrange(5)}-01-01"
        right["returns"]["percent"] = rng.choice(percents)
    return {**basin, "same_date": "shared"}


def make_hatcheries(unit, same_date, loss=1, reaches=2, percent=98):
    """200 rights on five dates, along 40 like reaches. Every third returns nearly all it takes."""
    junctions = [{"name": f"j{i}", "flows_to": f"j{i + 1}", "loss_percent": loss} for i in range(40)]
    junctions.append({"name": "j40"})
    junctions[0]["inflow"] = 500 * unit
    rights = [{
        "name": f"r{i}",
        "date": f"{1880 + i % 5}-01-01",
        "at": f"j{i * 7 % 38}",
        "amount": (1 + i * 37 % 100) * unit,
    } for i in range(200)]
    for i in range(0, 200, 3):
        rights[i]["returns"] = {"at": f"j{i * 7 % 38 + reaches}", "percent": percent}
    return {"same_date": same_date, "junctions": junctions, "rights": rights}


def make_one_date(unit, inflow, percent, part):
    """200 rights that share one date and need a part of their amount, along 40 lossless reaches."""
    junctions = [{"name": f"j{i}", "flows_to": f"j{i + 1}"} for i in range(40)] + [{"name": "j40"}]
    junctions[0]["inflow"] = inflow
    rights = [{
        "name": f"r{i}",
        "date": "1880-01-01",
        "at": f"j{i // 5}",
        "amount": (1 + i * 37 % 100) * unit,
        "minimum_draw": (1 + i * 37 % 100) * unit // part,
        "returns": {"at": f"j{min(40, i // 5 + 1 + i % 3)}", "percent": percent},
    } for i in range(200)]
    return {"same_date": "shared", "junctions": junctions, "rights": rights}


def with_near_ties(basin, seed):
    """Each ditch returns just what the river would have brought, rounded down to its last digit."""
    rng = random.Random(seed)
    junctions = {junction["name"]: junction for junction in basin["junctions"]}
    for right in basin["rights"]:
        if not right.get("returns", {}).get("percent"):
            continue
        at, passed = right["at"], Fraction(100)
        while at != right["returns"]["at"]:
            passed *= 1 - Fraction(str(junctions[at]["loss_percent"])) / 100
            at = junctions[at]["flows_to"]
        steps = rng.choice([1, 1, 10])
        right["returns"]["percent"] = math.floor(passed * steps) / steps
    return basin


def with_whole_losses(basin, seed):
    rng = random.Random(seed)
    for junction in basin["junctions"]:
        if "flows_to" in junction:
            junction["loss_percent"] = rng.randint(1, 3)
    return basin


def with_minimum_draws(basin, seed, same_date):
    """Some rights need a few units, some a part of their amount and some all of it."""
    rng = random.Random(seed)
    for right in basin["rights"]:
        amount = right["amount"]
        right["minimum_draw"] = rng.choice([min(amount, 4), rng.randint(0, amount), amount])
    return {**basin, "same_date": same_date}


def on_one_date(basin):
    return {**basin, "rights": [{**right, "date": "1880-01-01"} for right in basin["rights"]]}


def share(amount, percent):
    return (amount * round(percent * 100) + 5000) // 10000


def audit(basin, allocation, may_cut_all):
    permits = {permit["right"]: permit for permit in allocation["permits"]}
    gain = Counter()
    for right in basin["rights"]:
        permit = permits[right["name"]]
        assert 0 <= permit["permitted"] <= right["amount"], permit
        assert ("cut" in permit) == (permit["permitted"] < right["amount"]), permit
        least = right.get("minimum_draw", 0)
        assert not 0 < permit["permitted"] < least, permit
        if "too_little" in permit:
            assert permit["permitted"] == 0 < permit["too_little"] < least, permit
        if isinstance(permit.get("cut"), dict):
            [named] = permit["cut"].values()
            assert "too_little" not in permits.get(named.get("right"), {}), permit
        gain[right["at"]] -= permit["permitted"]
        if "returns" in right:
            gain[right["returns"]["at"]] += share(permit["permitted"], right["returns"]["percent"])

    junctions = {junction["name"]: junction for junction in basin["junctions"]}
    for balance in allocation["balances"]:
        junction = junctions.pop(balance["junction"])
        leaving = junction.get("inflow", 0) + gain[junction["name"]]
        assert balance["natural"]["leaving"] == leaving >= 0, junction
        if "flows_to" in junction:
            gain[junction["flows_to"]] += leaving - share(leaving, junction.get("loss_percent", 0))
    assert not junctions

    cut_count = sum("cut" in permit for permit in permits.values())
    assert cut_count > 0 and any(permit["permitted"] for permit in permits.values())
    assert cut_count < len(permits) or may_cut_all, "no right is served in full"
    return cut_count


def run(name, basin, timeout, may_cut_all=False):
    """Some right has to be served in full, unless even the oldest date shares a shortage."""
    print(f"{name}: ", end="", flush=True)
    start = time.monotonic()
    output = subprocess.check_output(
        [os.environ["PROGRAM"], "--json"], input=json.dumps(basin).encode(), timeout=timeout
    )
    seconds = time.monotonic() - start
    cut_count = audit(basin, json.loads(output), may_cut_all)
    print(f"{cut_count} of {len(basin['rights'])} rights cut, in {seconds:.1f} s")


def run_bushy_river():
    run("bushy river", make_basin(*map(int, sys.argv[1:])), timeout=None)


def run_losing_stems():
    run("long losing stem", make_stem(1, 400, 100, 10**6), timeout=60)
    for seed in range(6):
        scale = 1000 ** (1 + seed % 3)
        run(f"losing stem {seed}, up to {scale:,}", make_stem(seed, 200, 60, scale), timeout=30)


def run_shared_stems():
    for seed in range(3):
        for scale in [900, 5 * 10**9]:
            for percents, timeout in RETURNS_AND_TIMEOUTS:
                name = f"shared stem {seed}, up to {scale:,}, returns to {max(percents)}%"
                run(name, make_shared_stem(seed, scale, percents), timeout)


def run_minimum_draws():
    for seed, scale in enumerate([900, 5 * 10**9]):
        for same_date in SAME_DATES:
            for percents, timeout in RETURNS_AND_TIMEOUTS:
                name = f"minimum draws, {same_date}, up to {scale:,}, returns to {max(percents)}%"
                basin = make_shared_stem(seed, scale, percents)
                run(name, with_minimum_draws(basin, seed, same_date), timeout)
    basin = with_minimum_draws(on_one_date(make_shared_stem(3, 900, LOW_RETURNS)), 0, "shared")
    run("minimum draws, one date on a losing stem", basin, timeout=30)


def run_hatcheries():
    for same_date in SAME_DATES:
        is_shared = same_date == "shared"
        basin = make_hatcheries(10**4, same_date)
        run(f"98% around two of 1%, {same_date}", basin, timeout=10, may_cut_all=is_shared)
        basin = make_hatcheries(10**7, same_date, reaches=3, percent=97)
        run(f"97% around three of 1%, {same_date}", basin, timeout=10)
        basin = make_hatcheries(10**7, same_date, loss=2, percent=96)
        run(f"96% around two of 2%, {same_date}", basin, timeout=10, may_cut_all=is_shared)


def run_near_ties():
    for same_date in SAME_DATES:
        for seed, scale in enumerate([10**6, 10**9]):
            basin = with_whole_losses(make_shared_stem(seed, scale, [0, 0, 100]), seed)
            basin = {**with_near_ties(basin, seed), "same_date": same_date}
            run(f"near ties, {same_date}, up to {scale:,}", basin, timeout=10)


def run_lossless_dates():
    rivers = [(100, 50_000, 50, 4), (10**7, 10**10, 50, 4)]
    rng = random.Random(0)
    for unit in [10, 10**4, 10**7]:
        rivers.append((unit, rng.randint(200, 800) * unit, rng.randint(20, 60), rng.randint(2, 5)))
    for unit, inflow, percent, part in rivers:
        name = f"one date without losses, inflow {inflow:,}"
        run(name, make_one_date(unit, inflow, percent, part), timeout=10, may_cut_all=True)


if __name__ == "__main__":
    run_bushy_river()
    run_losing_stems()
    run_shared_stems()
    run_minimum_draws()
    run_hatcheries()
    run_near_ties()
    run_lossless_dates()
