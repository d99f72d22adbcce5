#!/usr/bin/env python3
"""Sends ordinary orders with limits on their draws, and compares each offer with every set of tanks.

The comparison lets liters be split, so no recipe in whole liters is cheaper than what it finds.
An argument gives the number of cellars, each of which gets ten orders.
"""
import random
import statistics
import sys
import time
from collections import Counter

sys.dont_write_bytecode = True
from support.checks import ask
from support.protocol import hundredths
from support.samples import scattered_lots
from support.server import Client, server
from support.split_liters import least_cost


def ordinary_order(rng):
    acidity, fruitiness = hundredths(rng.randrange(20, 70)), hundredths(rng.randrange(300, 700))
    target = {
        "liters": rng.choice([rng.randint(500, 5_000), rng.randint(5_000, 60_000)]),
        "acidity": {"max": acidity},
        "fruitiness": {"min": fruitiness},
        "min_draw": rng.randint(50, 200),
        "max_tanks": rng.randint(2, 4),
    }
    if rng.random() < 0.3:
        target["acidity"]["min"] = acidity - hundredths(rng.randrange(2, 10))
    if rng.random() < 0.5:
        target["fruitiness"]["max"] = fruitiness + hundredths(rng.randrange(10, 100))
    if rng.random() < 0.5:
        target["harvest"] = {"min": hundredths(rng.randrange(202_450, 202_590))}
    if rng.random() < 0.25:
        target["each_tank"] = {"harvest": {"min": 2025}}
    return target


def main(cellars):
    rng, outcomes, seconds, excesses = random.Random(5), Counter(), [], []
    with server("ordinary"):
        client = Client()
        for i in range(cellars):
            tanks = scattered_lots(rng, lots=8, tanks_each=5) if i % 2 else scattered_lots(rng, lots=40, tanks_each=1)
            client.set_tanks(tanks)
            for _ in range(10):
                target, started = ordinary_order(rng), time.monotonic()
                params = ask(client, tanks, target)["params"]
                seconds.append(time.monotonic() - started)
                outcomes[params.get("reason", "confirm")] += 1
                if params.get("reason") == "impossible":
                    assert least_cost(tanks, target) is None, target
                if recipe := params.get("recipe"):
                    # Starting above the recipe's cost tests the comparison too, which has to reach it.
                    least = least_cost(tanks, target, at_most=float(recipe["total_cost"] + 1))
                    assert least is not None, target
                    excesses.append(recipe["total_cost"] / least - 1)
                    assert -1e-9 <= excesses[-1] <= 0.01, target

    print(dict(outcomes), f"at most {max(excesses):.3%} dearer than with split liters")
    print(f"median {1000 * statistics.median(seconds):.1f} ms, slowest {1000 * max(seconds):.0f} ms")
    assert outcomes["search_limit"] <= len(seconds) / 100


if __name__ == "__main__":
    main(int(sys.argv[1]) if len(sys.argv) > 1 else 4)
