"""Checks each recipe that the server offers, in exact arithmetic."""
from .protocol import MAX_TANKS, PROPERTIES


def average(tanks, draws, name):
    total = sum(draw["liters"] * tanks[draw["tank"]]["oil"][name] for draw in draws)
    return total / sum(draw["liters"] for draw in draws)


def check_recipe(tanks, recipe):
    draws, target = recipe["draws"], recipe["target"]
    assert all(type(draw["liters"]) is int and draw["liters"] > 0 for draw in draws)
    assert len({draw["tank"] for draw in draws}) == len(draws)
    assert sum(draw["liters"] for draw in draws) == target["liters"]
    assert recipe["total_cost"] == average(tanks, draws, "cost") * target["liters"]
    for name in PROPERTIES:
        for level in [average(tanks, draws, name), recipe["blend"][name]]:
            assert target[name].get("min", level) <= level <= target[name].get("max", level), recipe
    assert len(draws) <= target.get("max_tanks", MAX_TANKS), recipe
    assert all(qualifies(draw["liters"], tanks[draw["tank"]]["oil"], target) for draw in draws), recipe


def qualifies(liters, oil, target):
    return liters >= target.get("min_draw", 1) and all(
        ends.get("min", oil[name]) <= oil[name] <= ends.get("max", oil[name])
        for name, ends in target.get("each_tank", {}).items()
    )


def offered_recipes(tanks, wanted, callback):
    """Checks a callback's recipes, and returns them."""
    wanted = {**{name: {} for name in PROPERTIES}, **wanted}
    if "each_tank" in wanted:
        wanted["each_tank"] = {**{name: {} for name in PROPERTIES[:3]}, **wanted["each_tank"]}
    is_relaxed = callback["method"] == "relax"
    recipes = callback["params"]["alternatives"] if is_relaxed else [callback["params"]["recipe"]]
    for recipe in recipes:
        check_recipe(tanks, recipe)
        assert (recipe["target"] != wanted) == is_relaxed
        assert recipe["target"]["liters"] <= wanted["liters"]
        assert all(recipe["target"].get(limit) == wanted.get(limit) for limit in ["min_draw", "each_tank"])
        if recipe["target"].get("max_tanks") != wanted.get("max_tanks"):
            assert recipe is recipes[-1] and recipe["target"] == {**wanted, "max_tanks": len(recipe["draws"])}
    return recipes


def ask(client, tanks, target):
    """Returns an order's checked callback, which it declines."""
    client.send(id=0, method="blend", params={"order": "a", "target": target})
    callback = client.receive()
    assert offered_recipes(tanks, target, callback)
    client.send(id=callback["id"], result={"accept": False})
    assert client.receive()["error"]["code"] == 10
    return callback
