"""A slow model: the least that a target could cost if liters could be split. It tries every set of tanks.

For one set, the draws that add up to the order form a convex shape, and each limit cuts that with a
flat wall. Cost is linear, so the cheapest draws are at a corner of what's left.
"""
from collections import namedtuple
from itertools import combinations
from operator import mul

from .checks import qualifies
from .protocol import PROPERTIES

ROUNDING_ERROR = 1e-6

# `misses` has how far the tank's oil is outside each end of the target's ranges, or below 0 if it's inside.
Tank = namedtuple("Tank", "liters cost misses")

# The liters from each tank of a set, and the numbers of the walls that meet there.
Corner = namedtuple("Corner", "draws walls")


def least_cost(tanks, target, at_most=None):
    """Returns None if no draws meet the target, or none that cost `at_most` or less."""
    liters, min_draw = target["liters"], target["min_draw"]
    usable = [
        Tank(tank["liters"], float(tank["oil"]["cost"]), misses(tank["oil"], target))
        for tank in tanks.values()
        if qualifies(tank["liters"], tank["oil"], target)
    ]
    best = None
    for size in range(1, min(target["max_tanks"], liters // min_draw) + 1):
        for chosen in combinations(usable, size):
            cost = least_cost_from(chosen, liters, min_draw, at_most)
            if cost is not None and (best is None or cost < best):
                best = at_most = cost
    return best


def misses(oil, target):
    ranges = [(oil[name], target[name]) for name in PROPERTIES if name in target]
    below = [ends["min"] - level for level, ends in ranges if "min" in ends]
    above = [level - ends["max"] for level, ends in ranges if "max" in ends]
    return [float(miss) for miss in below + above]


def least_cost_from(tanks, liters, min_draw, at_most):
    """The same, for draws that use every one of these tanks."""
    stocks, costs, tanks_misses = zip(*tanks)
    if sum(stocks) < liters or (at_most is not None and min(costs) * liters > at_most):
        return None

    # A limit has a weight for each tank, and holds if the draws' weighted sum is at most 0.
    limits = list(zip(*tanks_misses))
    if any(min(weights) > 0 for weights in limits):
        return None  # Every tank misses the same end of a range.
    if at_most is not None:
        limits.insert(0, [cost - at_most / liters for cost in costs])
    for i, stock in enumerate(stocks):
        if stock < liters:
            limits.append([(1 if j == i else 0) - stock / liters for j in range(len(tanks))])

    corners = first_corners(len(tanks), liters, min_draw)
    for wall, weights in enumerate(limits, start=len(tanks)):
        corners = cut(corners, weights, wall)
        if not corners:
            return None
    return min(weigh(costs, corner.draws) for corner in corners)


def first_corners(size, liters, min_draw):
    """At each, one tank gives all that the others' `min_draw` leaves. On wall i, tank i gives just that least."""
    corners = []
    for largest in range(size):
        draws = [min_draw] * size
        draws[largest] = liters - (size - 1) * min_draw
        corners.append(Corner(draws, set(range(size)) - {largest}))
    return corners


def cut(corners, weights, wall):
    """Keeps the corners that meet the limit, and adds one wherever an edge crosses its wall."""
    inside, outside = [], []
    for corner in corners:
        excess = weigh(weights, corner.draws) - ROUNDING_ERROR
        (inside if excess <= 0 else outside).append((corner, excess))

    kept = [corner for corner, _ in inside]
    for start, start_excess in inside:
        for end, end_excess in outside:
            # With n tanks the shape has n - 1 dimensions, so an edge lies on at least n - 2 walls.
            shared = start.walls & end.walls
            if len(shared) >= len(weights) - 2:
                part = start_excess / (start_excess - end_excess)
                draws = [a + (b - a) * part for a, b in zip(start.draws, end.draws)]
                kept.append(Corner(draws, shared | {wall}))
    return kept


def weigh(weights, draws):
    return sum(map(mul, weights, draws))
