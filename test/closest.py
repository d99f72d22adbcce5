#!/usr/bin/env python3
"""Looks for a better offer than the server made, as a caller could: by ordering one.

That's a recipe 1% cheaper, a range a hundredth tighter, a tank fewer, more liters, or an alternative
that was left out. If the server confirms it, the first offer fell short. If it's `impossible`, the
first offer was right, and with `search_limit` it stays unknown. Only some volumes are tried.

An argument multiplies the number of orders, to measure how often offers fall short. Then that's
reported, and isn't a failure. From 4 up, it adds the hardest orders, which are slow.
"""
import math
import random
import statistics
import sys
import time
from collections import Counter
from concurrent.futures import ThreadPoolExecutor

sys.dont_write_bytecode = True
from support.checks import ask, average, qualifies
from support.protocol import MAX_TANKS, PROPERTIES, hundredths
from support.samples import drifting_lots, extreme_oil, hardest_target, unlike, usual_oil, whole_tanks
from support.server import Client, server


def cellar_in_lots(rng):
    return drifting_lots(rng, *rng.choice([(5, 8), (6, 10), (5, 20), (10, 10), (10, 20)]))


def unlike_cellar(*sizes):
    def cellar(rng):
        most_liters = rng.choice([300, 10_000, 10_000, 200_000])
        return unlike(rng, rng.choice(sizes), usual_oil, most_liters)

    return cellar


def fullest_cellar(rng):
    return unlike(rng, MAX_TANKS, rng.choice([usual_oil, extreme_oil]), rng.choice([300, 50_000, 150_000]))


def narrow_order(rng, tanks):
    liters, fruitiness = rng.randint(3_000, 20_000), hundredths(rng.randrange(300, 650))
    target = {
        "liters": liters,
        "acidity": {"max": hundredths(rng.randrange(15, 65))},
        "fruitiness": {"min": fruitiness, "max": fruitiness + hundredths(rng.randrange(5, 50))},
        "harvest": {"min": hundredths(rng.randrange(202_450, 202_590))},
        "min_draw": rng.choice([100, liters // 10, liters // 5, liters // 4]),
        "max_tanks": rng.choice([2, 2, 3, 3, 4, 6]),
    }
    if rng.random() < 0.4:
        target["cost"] = {"max": hundredths(rng.randrange(550, 800))}
    return target


def exact_order(rng, tanks):
    """It pins one to three averages of some mix, and may have a min for the others."""
    names = rng.sample(sorted(tanks), rng.randint(2, min(len(tanks), 8)))
    mix = [{"tank": name, "liters": rng.randint(1, tanks[name]["liters"])} for name in names]
    target = {"liters": sum(draw["liters"] for draw in mix)}
    exact = rng.sample(PROPERTIES[:3], rng.choice([1, 1, 1, 2, 2, 3]))
    for name in PROPERTIES[:3]:
        level = round(average(tanks, mix, name), 2)
        if name in exact:
            target[name] = {"min": level, "max": level}
        elif rng.random() < 0.5:
            target[name] = {"min": level - hundredths(rng.randrange(10))}
    if rng.random() < 0.3:
        target["min_draw"] = min(draw["liters"] for draw in mix)
    if rng.random() < 0.3:
        target["max_tanks"] = rng.randint(2, 5)
    return target


def hardest_order(rng, tanks):
    mix = whole_tanks(rng, tanks, rng.choice([4, 8, 25, 60]))
    return hardest_target(rng, tanks, mix, exact=rng.sample(PROPERTIES, rng.randint(2, 4)))


def widened(ends, by):
    return {key: min(max(level + hundredths(by if key == "max" else -by), 0), 10_000) for key, level in ends.items()}


def widening(asked, offered):
    return int(100 * sum(abs(offered[key] - level) for key, level in asked.items()))


class Audit:
    """One order's offer, and each way in which it's found to fall short."""

    def __init__(self, tanks, wanted):
        self.client, self.tanks, self.wanted = Client(), tanks, wanted
        self.shortfalls, self.is_unknown, started = [], False, time.monotonic()
        offer = ask(self.client, tanks, wanted)["params"]
        self.seconds, self.outcome = time.monotonic() - started, offer.get("reason", "confirm")
        if "recipe" in offer:
            self.check_cost(offer["recipe"])
        else:
            self.check_alternatives([recipe["target"] for recipe in offer["alternatives"]])
        self.client.close()

    def recipe_for(self, target):
        offer = ask(self.client, self.tanks, target)["params"]
        self.is_unknown |= offer.get("reason") == "search_limit"
        return offer.get("recipe")

    def least_that_will_do(self, too_little, offered, target_for):
        """Tries one less than was offered, and bisects if that's confirmed."""
        enough, guess = offered, offered - 1
        while guess > too_little:
            too_little, enough = (too_little, guess) if self.recipe_for(target_for(guess)) else (guess, enough)
            guess = (too_little + enough) // 2
        return enough

    def check_cost(self, recipe):
        if "min" in self.wanted.get("cost", {}):
            return  # It's an exact value.
        most = hundredths(math.ceil(100 * recipe["total_cost"] / self.wanted["liters"] * 100 / 101))
        if cheaper := self.recipe_for({**self.wanted, "cost": {"max": most}}):
            if 100 * recipe["total_cost"] > 101 * cheaper["total_cost"]:
                self.shortfalls.append(f"{float(recipe['total_cost'] / cheaper['total_cost'] - 1):.1%} too dear")

    def check_alternatives(self, targets):
        wanted, least = self.wanted, self.wanted.get("min_draw", 1)
        limited = [name for name in PROPERTIES if name in wanted]
        loosened = [([name for name in limited if target[name] != wanted[name]], target) for target in targets]
        smaller = [target["liters"] for names, target in loosened if not names and target["liters"] < wanted["liters"]]
        self.check_volume(max(smaller, default=least - 1))
        if "max_tanks" in wanted:
            self.check_tanks(targets[-1]["max_tanks"])

        stocks = [tank["liters"] for tank in self.tanks.values() if qualifies(tank["liters"], tank["oil"], wanted)]
        usable = min(wanted.get("max_tanks", MAX_TANKS), wanted["liters"] // least)
        fullest = {**wanted, "liters": min(wanted["liters"], sum(sorted(stocks)[-usable:]))}
        if fullest["liters"] in smaller:
            return
        for name in limited:
            if all(names != [name] for names, _ in loosened) and self.recipe_for({**fullest, name: {}}):
                self.shortfalls.append(f"no looser {name}")
        for names, target in loosened:
            if names:
                self.check_ranges(fullest, target, names if len(names) == 1 else limited)

    def check_ranges(self, fullest, offered, names):
        """Each range has to be as close as the earlier ones allow."""
        target = {**fullest, **{name: {} for name in names}}
        for name in names:
            asked, by = fullest[name], widening(fullest[name], offered[name])
            least = self.least_that_will_do(-1 if len(names) > 1 else 0, by, lambda n: {**target, name: widened(asked, n)})
            if least < by:
                return self.shortfalls.append(f"{name} loosened by {by / 100} for {least / 100}")
            target[name] = widened(asked, by)

    def check_tanks(self, offered):
        allowed = self.wanted["max_tanks"]
        if offered == allowed:
            if self.recipe_for({**self.wanted, "max_tanks": MAX_TANKS}):
                self.shortfalls.append("no more tanks")
        elif (least := self.least_that_will_do(allowed, offered, lambda n: {**self.wanted, "max_tanks": n})) < offered:
            self.shortfalls.append(f"{offered} tanks for {least}")

    def check_volume(self, offered):
        """An order for a volume in between may be confirmed, or get a smaller one of its own."""
        for liters in {offered + 1, (offered + self.wanted["liters"] + 1) // 2} - {self.wanted["liters"]}:
            offer = ask(self.client, self.tanks, {**self.wanted, "liters": liters})["params"]
            target = (offer.get("recipe") or offer["alternatives"][0])["target"]
            if target["liters"] > offered and all(target[key] == self.wanted[key] for key in self.wanted.keys() - {"liters"}):
                given = offered if offered >= self.wanted.get("min_draw", 1) else "no"
                return self.shortfalls.append(f"{given} liters for {target['liters']}")


def audit(title, make_cellar, make_order, cellars):
    """Prints what fell short, and returns how many offers did."""
    rng, audits = random.Random(8), []
    for i in range(cellars):
        tanks = make_cellar(rng)
        with server(f"{title} {i}", tanks), ThreadPoolExecutor(4) as pool:
            orders = [make_order(rng, tanks) for _ in range(10)]
            orders = [order for order in orders if any(qualifies(**tank, target=order) for tank in tanks.values())]
            audits += pool.map(lambda order: Audit(tanks, order), orders)

    short, seconds = [each.shortfalls for each in audits if each.shortfalls], [each.seconds for each in audits]
    print(f"{title}: {len(audits)} orders, {dict(Counter(each.outcome for each in audits))}")
    print(f"  median {1000 * statistics.median(seconds):.0f} ms, slowest {1000 * max(seconds):.0f} ms")
    print(f"  {sum(each.is_unknown for each in audits)} unknown, {len(short)} fell short: {short}", flush=True)
    return len(short)


if __name__ == "__main__":
    kinds = [
        ("exact values, 3 to 8 tanks", unlike_cellar(3, 4, 5, 6, 7, 8), exact_order, 6),
        ("exact values, 12 to 200 tanks", unlike_cellar(12, 40, 200), exact_order, 1),
        ("narrow ranges, lots", cellar_in_lots, narrow_order, 2),
        ("narrow ranges, unlike tanks", unlike_cellar(40, 100, 200), narrow_order, 1),
    ]
    times = int(sys.argv[1]) if len(sys.argv) > 1 else 1
    if times >= 4:
        audit("hardest orders", fullest_cellar, hardest_order, times // 4)
    short = sum(audit(title, cellar, order, times * cellars) for title, cellar, order, cellars in kinds)
    assert short == 0 or times > 1
