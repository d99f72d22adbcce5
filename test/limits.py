#!/usr/bin/env python3
"""Sends the hardest and the largest orders with limits on their draws to a full cellar."""
import random
import sys
import time

sys.dont_write_bytecode = True
from support.checks import ask
from support.protocol import MAX_LITERS, MAX_TANKS
from support.samples import extreme_oil, for_the_largest_order, hardest_target, unlike, usual_oil, whole_tanks
from support.server import Client, server


def hardest_orders_with_limits_get_an_offer():
    rng, slowest = random.Random(6), 0
    for i, (make_oil, most_liters) in enumerate([(usual_oil, MAX_LITERS), (extreme_oil, 300), (extreme_oil, 50_000)]):
        tanks = unlike(rng, MAX_TANKS, make_oil, most_liters)
        with server(f"limits{i}", tanks):
            client = Client()
            for size in [4, 8, 60]:
                target = hardest_target(rng, tanks, whole_tanks(rng, tanks, size))
                started = time.monotonic()
                ask(client, tanks, target)
                slowest = max(slowest, time.monotonic() - started)
    print(f"the slowest order with limits took {slowest:.1f} s")


def largest_limits_are_met():
    tanks = for_the_largest_order(random.Random(7), [f"t{i}" for i in range(MAX_TANKS)])
    with server("limits", tanks):
        client = Client()
        target = {"liters": MAX_LITERS, "min_draw": MAX_LITERS // MAX_TANKS, "max_tanks": MAX_TANKS}
        assert ask(client, tanks, target)["method"] == "confirm"
        for allowed in [1, MAX_TANKS - 1]:
            recipes = ask(client, tanks, {**target, "max_tanks": allowed})["params"]["alternatives"]
            assert [len(recipe["draws"]) for recipe in recipes] == [allowed, MAX_TANKS]


if __name__ == "__main__":
    hardest_orders_with_limits_get_an_offer()
    largest_limits_are_met()
