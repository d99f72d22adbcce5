#!/usr/bin/env python3
"""Sends the hardest and the largest orders with limits on their draws to a full cellar."""
import random
import sys
import time

sys.dont_write_bytecode = True
from load import MAX_LITERS, MAX_TANKS, PROPERTIES, Client, ask, average, extreme_oil, fill_cellar, server, usual_oil


def hardest_orders_with_limits_get_an_offer():
    """Each pins all four averages of a mix, and has limits that the mix only just meets or misses."""
    rng, slowest = random.Random(6), 0
    for i, (make_oil, most_liters) in enumerate([(usual_oil, MAX_LITERS), (extreme_oil, 300), (extreme_oil, 50_000)]):
        with server(f"limits{i}"):
            tanks, client = fill_cellar(rng, make_oil, most_liters), Client()
            for size in [4, 8, 60]:
                names = rng.sample(sorted(tanks), size)
                mix = [{"tank": name, "liters": min(tanks[name]["liters"], MAX_LITERS // size)} for name in names]
                levels = {name: round(average(tanks, mix, name), 2) for name in PROPERTIES}
                target = {
                    "liters": sum(draw["liters"] for draw in mix),
                    "min_draw": min(draw["liters"] for draw in mix),
                    "max_tanks": size - rng.randrange(2),
                    **{name: {"min": level, "max": level} for name, level in levels.items()},
                }
                started = time.monotonic()
                ask(client, tanks, target)
                slowest = max(slowest, time.monotonic() - started)
    print(f"the slowest order with limits took {slowest:.1f} s")


def largest_limits_are_met():
    rng = random.Random(7)
    tanks = {f"t{i}": {"liters": MAX_LITERS // MAX_TANKS, "oil": extreme_oil(rng)} for i in range(MAX_TANKS)}
    with server("limits"):
        client = Client()
        for name, tank in tanks.items():
            client.call("set_tank", tank=name, **tank)
        target = {"liters": MAX_LITERS, "min_draw": MAX_LITERS // MAX_TANKS, "max_tanks": MAX_TANKS}
        assert ask(client, tanks, target)["method"] == "confirm"
        for allowed in [1, MAX_TANKS - 1]:
            recipes = ask(client, tanks, {**target, "max_tanks": allowed})["params"]["alternatives"]
            assert [len(recipe["draws"]) for recipe in recipes] == [allowed, MAX_TANKS]


hardest_orders_with_limits_get_an_offer()
largest_limits_are_met()
