#!/usr/bin/env python3
"""Sends ordinary orders with limits on their draws, and compares each offer with every set of tanks.

The comparison lets liters be split, so no recipe in whole liters is cheaper than what it finds.
An argument gives the number of cellars, each of which gets ten orders.
"""
import random
import statistics
import sys
import time
from collections import Counter
from itertools import combinations

sys.dont_write_bytecode = True
from support.checks import ask, qualifies
from support.protocol import PROPERTIES, hundredths
from support.samples import scattered_lots
from support.server import Client, server


def ordinary_order(rng):
    acidity, fruitiness = hundredths(rng.randrange(20, 70)), hundredths(rng.randrange(300, 700))
    target = {
        "liters": rng.choice([rng.randint(500, 5_000), rng.randint(5_000, 60_000)]),
        "acidity": {"max": acidity},
        "fruitiness": {"min": fruitiness},
        "min_draw": rng.randint(50, 200),
        "max_tanks": rng.randint(2, 4),
    }
    if rng.random() < 0.3:
        target["acidity"]["min"] = acidity - hundredths(rng.randrange(2, 10))
    if rng.random() < 0.5:
        target["fruitiness"]["max"] = fruitiness + hundredths(rng.randrange(10, 100))
    if rng.random() < 0.5:
        target["harvest"] = {"min": hundredths(rng.randrange(202_450, 202_590))}
    if rng.random() < 0.25:
        target["each_tank"] = {"harvest": {"min": 2025}}
    return target


def corners(liters, least, stocks, cuts):
    """The corners of the draws whose weighted sum is at most 0 for each cut, and that fit the stocks."""
    size = len(stocks)
    spare = liters - size * least
    points = [([least + spare * (i == j) for j in range(size)], set(range(size)) - {i}) for i in range(size)]
    tops = [[(i == j) - stock / liters for j in range(size)] for i, stock in enumerate(stocks) if stock < liters]
    for side, weights in enumerate(cuts + tops, size):
        sums = [sum(map(float.__mul__, weights, point)) - 1e-6 for point, _ in points]
        inside = [(at, *point) for at, point in zip(sums, points) if at <= 0]
        outside = [(at, *point) for at, point in zip(sums, points) if at > 0]
        points = [(point, sides) for _, point, sides in inside] + [
            ([x + (y - x) * at / (at - other_at) for x, y in zip(point, other)], sides & other_sides | {side})
            for at, point, sides in inside
            for other_at, other, other_sides in outside
            if len(sides & other_sides) >= size - 2
        ]
        if not points:
            break
    return [point for point, _ in points]


def least_cost(tanks, target, known=10**12):
    """The least that the target could cost with split liters, or `known` if nothing is cheaper."""
    liters, least, best = target["liters"], float(target["min_draw"]), float(known)
    ends = [(name, sign, end[key]) for name, end in target.items() if name in PROPERTIES
            for key, sign in [("min", -1), ("max", 1)] if key in end]
    usable = [
        (tank["liters"], float(tank["oil"]["cost"]), *(float(sign * (tank["oil"][name] - end)) for name, sign, end in ends))
        for tank in tanks.values()
        if qualifies(tank["liters"], tank["oil"], target)
    ]
    for size in range(1, min(target["max_tanks"], liters // target["min_draw"]) + 1):
        for chosen in combinations(usable, size):
            stocks, costs, *cuts = zip(*chosen)
            if sum(stocks) < liters or min(costs) * liters >= best or any(min(cut) > 0 for cut in cuts):
                continue
            for point in corners(liters, least, stocks, [[cost - best / liters for cost in costs]] + cuts):
                best = min(best, sum(map(float.__mul__, costs, point)))
    return best


def main(cellars):
    rng, outcomes, seconds, excesses = random.Random(5), Counter(), [], []
    with server("ordinary"):
        client = Client()
        for i in range(cellars):
            tanks = scattered_lots(rng, lots=8, tanks_each=5) if i % 2 else scattered_lots(rng, lots=40, tanks_each=1)
            client.set_tanks(tanks)
            for _ in range(10):
                target, started = ordinary_order(rng), time.monotonic()
                params = ask(client, tanks, target)["params"]
                seconds.append(time.monotonic() - started)
                outcomes[params.get("reason", "confirm")] += 1
                if params.get("reason") == "impossible":
                    assert least_cost(tanks, target) == 10**12, target
                if recipe := params.get("recipe"):
                    # Starting above the recipe's cost tests the comparison too, which has to reach it.
                    excesses.append(recipe["total_cost"] / least_cost(tanks, target, recipe["total_cost"] + 1) - 1)
                    assert -1e-9 <= excesses[-1] <= 0.01, target

    print(dict(outcomes), f"at most {max(excesses):.3%} dearer than with split liters")
    print(f"median {1000 * statistics.median(seconds):.1f} ms, slowest {1000 * max(seconds):.0f} ms")
    assert outcomes["search_limit"] <= len(seconds) / 100


if __name__ == "__main__":
    main(int(sys.argv[1]) if len(sys.argv) > 1 else 4)
