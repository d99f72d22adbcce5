"""Oils, cellars and the hardest orders. A cellar maps each tank's name to its `liters` and `oil`.

The measurements in README.md come from fixed seeds, so they change if a number is drawn differently.
"""
from .checks import average
from .protocol import MAX_LITERS, PROPERTIES, hundredths

MILD = {"acidity": 0.2, "fruitiness": 3, "harvest": 2026, "cost": 8}


def usual_oil(rng):
    acidity, fruitiness, age = rng.randrange(10, 100), rng.randrange(100, 800), rng.randrange(3)
    cost = 700 - 3 * acidity + fruitiness // 3 - 50 * age + rng.randrange(100)
    return dict(zip(PROPERTIES, map(hundredths, [acidity, fruitiness, 100 * (2026 - age), cost])))


def extreme_oil(rng):
    ends = [(0, 10_000), (0, 1_000), (190_000, 220_000), (0, 1_000_000)]
    levels = [rng.choice([low, low + 1, high - 1, high, rng.randrange(low, high)]) for low, high in ends]
    return dict(zip(PROPERTIES, map(hundredths, levels)))


def unlike(rng, count, make_oil, most_liters):
    """Each tank has an oil of its own."""
    return {f"t{i}": {"liters": rng.randint(1, most_liters), "oil": make_oil(rng)} for i in range(count)}


def for_the_largest_order(rng, names):
    """The largest order empties all of these tanks."""
    return {name: {"liters": MAX_LITERS // len(names), "oil": extreme_oil(rng)} for name in names}


def tank_of_lot(oil, acidity, fruitiness, liters):
    """A lot fills several tanks, and each measures some hundredths above the lot's own oil."""
    measured = {"acidity": oil["acidity"] + hundredths(acidity), "fruitiness": oil["fruitiness"] + hundredths(fruitiness)}
    return {"liters": liters, "oil": {**oil, **measured}}


def drifting_lots(rng, lots, tanks_each):
    """Each of a lot's tanks is a hundredth fruitier than the last, and every other one is more acid."""
    tanks, liters = {}, rng.choice([10_000, 20_000, None])
    for lot in range(lots):
        oil = usual_oil(rng)
        for i in range(tanks_each):
            tanks[f"t{lot}-{i}"] = tank_of_lot(oil, i % 2, i, liters or rng.randint(500, 20_000))
    return tanks


def scattered_lots(rng, lots, tanks_each):
    """A lot's tanks differ at random, by up to 0.01 in acidity and 0.09 in fruitiness."""
    oils, most_liters = [usual_oil(rng) for _ in range(lots)], rng.choice([15_000, 30_000, 60_000])
    return {
        f"t{i}": tank_of_lot(oil, rng.randrange(2), rng.randrange(10), rng.randint(100, most_liters))
        for i, oil in enumerate(oils * tanks_each)
    }


def whole_tanks(rng, tanks, count):
    """Draws that empty some of the tanks, as far as the largest order allows."""
    names = rng.sample(sorted(tanks), count)
    return [{"tank": name, "liters": min(tanks[name]["liters"], MAX_LITERS // count)} for name in names]


def exact_target(tanks, mix, exact=PROPERTIES):
    """It has the mix's liters, and pins these of its averages, to the nearest hundredth."""
    levels = {name: round(average(tanks, mix, name), 2) for name in exact}
    return {
        "liters": sum(draw["liters"] for draw in mix),
        **{name: {"min": level, "max": level} for name, level in levels.items()},
    }


def hardest_target(rng, tanks, mix, exact=PROPERTIES):
    """It also has limits on the draws that the mix only just meets or misses."""
    limits = {"min_draw": min(draw["liters"] for draw in mix), "max_tanks": len(mix) - rng.randrange(2)}
    return {**exact_target(tanks, mix, exact), **limits}
