#!/usr/bin/env python3
"""Runs the built server at its largest sizes, and checks every recipe in exact arithmetic."""
import math
import random
import sys
import time
from collections import Counter
from concurrent.futures import ThreadPoolExecutor

sys.dont_write_bytecode = True
from support.checks import ask, average, offered_recipes
from support.protocol import MAX_LITERS, MAX_NAME, MAX_OPEN_CALLS, MAX_POURED, MAX_TANKS, PROPERTIES, hundredths
from support.samples import MILD, exact_target, extreme_oil, for_the_largest_order, unlike, usual_oil, whole_tanks
from support.server import Client, server

LONGEST_NAMES = [f"{i:0{MAX_NAME}}" for i in range(MAX_TANKS)]


def buy_all(tanks, buyer, count):
    """Opens all of its orders at once, and takes every offer. Returns the reserved recipes."""
    rng, client = random.Random(buyer), Client()
    orders, agreed, reserved = {}, {}, {}
    for i in range(count):
        order = f"order-{buyer}-{i}"
        orders[order] = {
            "liters": rng.randint(1, 4_000),
            "acidity": {"max": hundredths(rng.randrange(15, 80))},
            "fruitiness": {"min": hundredths(rng.randrange(200, 700))},
            "harvest": {"min": hundredths(rng.randrange(202_400, 202_600))},
        }
        client.send(id=order, method="blend", params={"order": order, "target": orders[order]})

    while orders:
        message = client.receive()
        if message.get("method") in ("confirm", "relax"):
            order = message["params"]["order"]
            recipes = offered_recipes(tanks, orders[order], message)
            choice = rng.randrange(len(recipes))
            agreed[order] = recipes[choice]
            answer = {"choice": choice} if message["method"] == "relax" else {"accept": True}
            client.send(id=message["id"], result=answer)
        elif message.get("method") != "withdrawn":
            order = message["id"]
            del orders[order]
            if "result" in message:
                assert message["result"]["recipe"] == agreed[order]
                reserved[order] = agreed[order]
            else:
                assert message["error"]["code"] == 9, message  # There's no free oil.
    return reserved


def competing_buyers_empty_the_cellar():
    tanks = unlike(random.Random(1), MAX_TANKS, usual_oil, 6_000)
    with server("busy", tanks), ThreadPoolExecutor() as pool:
        bought = list(pool.map(lambda job: buy_all(tanks, *job), enumerate([MAX_OPEN_CALLS, 40, 40])))

    # The server was killed, so this is what it had saved.
    with server("busy") as process:
        client, taken = Client(), Counter()
        for order, recipe in (entry for each in bought for entry in each.items()):
            assert client.call("reservation", order=order)["recipe"] == recipe
            taken.update({draw["tank"]: draw["liters"] for draw in recipe["draws"]})
        for tank in client.call("tanks"):
            assert taken[tank["tank"]] == tank["reserved"] == tanks[tank["tank"]]["liters"]
        process.terminate()
        assert process.wait(10) == 0


def largest_numbers_hide_no_recipe():
    rng = random.Random(2)
    tanks = unlike(rng, MAX_TANKS, extreme_oil, MAX_LITERS)
    with server("large", tanks):
        client = Client()
        for _ in range(40):
            planted = whole_tanks(rng, tanks, rng.randint(1, 5))
            target = {"liters": sum(draw["liters"] for draw in planted)}
            for name in PROPERTIES:
                level = 100 * average(tanks, planted, name)
                target[name] = {"min": hundredths(math.floor(level)), "max": hundredths(math.ceil(level))}
            callback = ask(client, tanks, target)

            # Only a mix that has to hit an exact value may be too hard, and it's never "impossible".
            if callback["method"] == "relax":
                assert callback["params"]["reason"] == "search_limit", target
                assert len(planted) > 1 and any(target[name]["min"] == target[name]["max"] for name in PROPERTIES)


def hardest_orders_get_an_offer():
    rng = random.Random(3)
    tanks = unlike(rng, MAX_TANKS, usual_oil, MAX_LITERS)
    with server("hard", tanks):
        client = Client()
        for _ in range(6):
            sample = [{"tank": name, "liters": 1} for name in rng.sample(sorted(tanks), 3)]
            ask(client, tanks, {**exact_target(tanks, sample), "liters": MAX_LITERS})


def widest_recipe_is_kept_and_poured():
    """Its draws name every tank, and each name is as long as it can be."""
    tanks, order = for_the_largest_order(random.Random(4), LONGEST_NAMES), "o" * MAX_NAME
    with server("wide", tanks):
        client, target = Client(), {"liters": MAX_LITERS}
        client.send(id=0, method="blend", params={"order": order, "target": target})
        callback = client.receive()
        [recipe] = offered_recipes(tanks, target, callback)
        assert len(recipe["draws"]) == MAX_TANKS
        client.send(id=callback["id"], result={"accept": True})
        assert client.receive()["result"]["recipe"] == recipe

        repriced = [{**tank, "oil": {**tank["oil"], "cost": 10_000}} for tank in client.call("tanks")]
        for name in tanks:
            assert client.call("set_price", tank=name, cost=10_000)
        assert client.call("tanks") == repriced

    with server("wide"):
        client = Client()
        assert client.call("reservation", order=order)["recipe"] == recipe
        assert client.call("pour", order=order)
        assert [(tank["liters"], tank["reserved"]) for tank in client.call("tanks")] == [(0, 0)] * MAX_TANKS


def order_liters(client, order, liters):
    """Returns the order's callback, or its response if there's none."""
    client.send(id="first", method="blend", params={"order": order, "target": {"liters": liters}})
    return client.receive()


def reserve_a_liter(client, order):
    callback = order_liters(client, order, 1)
    assert callback["method"] == "confirm"
    client.send(id=callback["id"], result={"accept": True})
    assert client.receive()["result"]["order"] == order


def latest_pours_are_remembered():
    orders = [f"P{i}" for i in range(MAX_POURED + 1, 0, -1)]
    with server("poured"):
        Client().call("set_tank", tank="mild", liters=20_000, oil=MILD)

    for half in [orders[: MAX_POURED // 2], orders[MAX_POURED // 2 :]]:
        with server("poured"):
            client = Client()
            for order in half:
                reserve_a_liter(client, order)
                assert client.call("pour", order=order) is True

    with server("poured"):
        client = Client()
        for order in orders[1:]:
            assert order_liters(client, order, 1)["error"]["code"] == 12
        reserve_a_liter(client, orders[0])
        assert client.call("reservations") == orders[:1]


def repeat_racing_its_pour_reserves_nothing():
    """Here, unlike in a scene, planning takes time and can end on either side of the pour."""
    with server("race"):
        client = Client()
        for i in range(200):
            order = f"A-{i}"
            client.call("set_tank", tank="mild", liters=1_000, oil=MILD)
            callback = order_liters(client, order, 400)
            client.send_in_one_write(
                dict(id="repeat", method="blend", params={"order": order, "target": {"liters": 400}}),
                dict(id=callback["id"], result={"accept": True}),
                dict(id="pour", method="pour", params={"order": order}),
            )
            replies = {}
            while len(replies) < 3:
                message = client.receive()
                if message.get("method") == "confirm":
                    client.send(id=message["id"], result={"accept": True})
                elif "method" not in message:
                    assert message["id"] not in replies
                    replies[message["id"]] = message

            assert replies["pour"]["result"] is True
            repeat = replies["repeat"]
            assert repeat.get("result") == replies["first"]["result"] or repeat["error"]["code"] == 12
            assert [(tank["liters"], tank["reserved"]) for tank in client.call("tanks")] == [(600, 0)]


def draw_off(client, tank, liters):
    """Returns the call's result, or its error's code."""
    client.send(id=0, method="draw_off", params={"tank": tank, "liters": liters})
    response = client.receive()
    return response["result"] if "result" in response else response["error"]["code"]


def racing_draws_empty_the_fullest_cellar():
    """Four clients each try to empty one tank by 30 small draws, and every other by a single one."""
    names = LONGEST_NAMES
    draws = [(names[0], MAX_LITERS // 100)] * 30 + [(name, MAX_LITERS) for name in names[1:]]

    def draw_all(client):
        return Counter((name, draw_off(client, name, liters)) for name, liters in draws)

    with server("drawn", {name: {"liters": MAX_LITERS, "oil": MILD} for name in names}):
        clients = [Client() for _ in range(4)]
        with ThreadPoolExecutor(len(clients)) as pool:
            replies = sum(pool.map(draw_all, clients), Counter())
        assert (replies[names[0], True], replies[names[0], 14]) == (100, 20)
        assert all((replies[name, True], replies[name, 14]) == (1, 3) for name in names[1:])

    with server("drawn"):
        assert [tank["liters"] for tank in Client().call("tanks")] == [0] * MAX_TANKS


if __name__ == "__main__":
    for check in [
        competing_buyers_empty_the_cellar,
        largest_numbers_hide_no_recipe,
        hardest_orders_get_an_offer,
        widest_recipe_is_kept_and_poured,
        latest_pours_are_remembered,
        repeat_racing_its_pour_reserves_nothing,
        racing_draws_empty_the_fullest_cellar,
    ]:
        started = time.monotonic()
        check()
        print(f"{check.__name__}: {time.monotonic() - started:.1f} s", flush=True)
