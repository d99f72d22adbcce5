"""The protocol's names and limits, as README.md gives them."""
from fractions import Fraction

PROPERTIES = ["acidity", "fruitiness", "harvest", "cost"]
MAX_TANKS, MAX_LITERS, MAX_OPEN_CALLS, MAX_NAME, MAX_POURED = 200, 10_000_000, 256, 64, 10_000


def hundredths(count):
    return Fraction(count, 100)
