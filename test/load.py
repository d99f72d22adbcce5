#!/usr/bin/env python3
"""Runs the built server at its largest sizes, and checks every recipe in exact arithmetic.

The test runner sets PROGRAM and PORT.
"""
import json
import math
import os
import random
import socket
import subprocess
import time
from collections import Counter
from concurrent.futures import ThreadPoolExecutor
from contextlib import contextmanager
from fractions import Fraction

PORT = int(os.environ["PORT"])
PROPERTIES = ["acidity", "fruitiness", "harvest", "cost"]
MAX_TANKS, MAX_LITERS, MAX_OPEN_CALLS, MAX_NAME = 200, 10_000_000, 256, 64
MAX_POURED = 10_000
MILD = {"acidity": 0.2, "fruitiness": 3, "harvest": 2026, "cost": 8}


@contextmanager
def server(folder):
    command = [os.environ["PROGRAM"], "--listen", f"127.0.0.1:{PORT}", "--data", folder]
    process = subprocess.Popen(command, stdout=subprocess.PIPE)
    try:
        assert process.stdout.readline().startswith(b"listening")
        yield process
    finally:
        process.kill()
        process.wait()


class Client:
    def __init__(self):
        self.socket = socket.create_connection(("127.0.0.1", PORT), timeout=120)
        self.socket.setsockopt(socket.IPPROTO_TCP, socket.TCP_NODELAY, 1)
        self.lines = self.socket.makefile()

    def close(self):
        self.lines.close()
        self.socket.close()

    def send(self, **message):
        self.send_in_one_write(message)

    def send_in_one_write(self, *messages):
        lines = [json.dumps({"jsonrpc": "2.0", **message}, default=float) + "\n" for message in messages]
        self.socket.sendall("".join(lines).encode())

    def receive(self):
        return json.loads(self.lines.readline(), parse_float=Fraction)

    def call(self, method, **params):
        self.send(id=0, method=method, params=params)
        return self.receive()["result"]


def hundredths(count):
    return Fraction(count, 100)


def usual_oil(rng):
    acidity, fruitiness, age = rng.randrange(10, 100), rng.randrange(100, 800), rng.randrange(3)
    cost = 700 - 3 * acidity + fruitiness // 3 - 50 * age + rng.randrange(100)
    return dict(zip(PROPERTIES, map(hundredths, [acidity, fruitiness, 100 * (2026 - age), cost])))


def extreme_oil(rng):
    ends = [(0, 10_000), (0, 1_000), (190_000, 220_000), (0, 1_000_000)]
    levels = [rng.choice([low, low + 1, high - 1, high, rng.randrange(low, high)]) for low, high in ends]
    return dict(zip(PROPERTIES, map(hundredths, levels)))


def fill_cellar(rng, make_oil, most_liters):
    client = Client()
    tanks = {}
    for i in range(MAX_TANKS):
        tanks[f"t{i}"] = {"liters": rng.randint(1, most_liters), "oil": make_oil(rng)}
        client.call("set_tank", tank=f"t{i}", **tanks[f"t{i}"])
    return tanks


def average(tanks, draws, name):
    total = sum(draw["liters"] * tanks[draw["tank"]]["oil"][name] for draw in draws)
    return total / sum(draw["liters"] for draw in draws)


def check_recipe(tanks, recipe):
    draws, target = recipe["draws"], recipe["target"]
    assert all(type(draw["liters"]) is int and draw["liters"] > 0 for draw in draws)
    assert len({draw["tank"] for draw in draws}) == len(draws)
    assert sum(draw["liters"] for draw in draws) == target["liters"]
    assert recipe["total_cost"] == average(tanks, draws, "cost") * target["liters"]
    for name in PROPERTIES:
        for level in [average(tanks, draws, name), recipe["blend"][name]]:
            assert target[name].get("min", level) <= level <= target[name].get("max", level), recipe
    assert len(draws) <= target.get("max_tanks", MAX_TANKS), recipe
    assert all(qualifies(draw["liters"], tanks[draw["tank"]]["oil"], target) for draw in draws), recipe


def qualifies(liters, oil, target):
    return liters >= target.get("min_draw", 1) and all(
        ends.get("min", oil[name]) <= oil[name] <= ends.get("max", oil[name])
        for name, ends in target.get("each_tank", {}).items()
    )


def offered_recipes(tanks, wanted, callback):
    """Checks a callback's recipes, and returns them."""
    wanted = {**{name: {} for name in PROPERTIES}, **wanted}
    if "each_tank" in wanted:
        wanted["each_tank"] = {**{name: {} for name in PROPERTIES[:3]}, **wanted["each_tank"]}
    is_relaxed = callback["method"] == "relax"
    recipes = callback["params"]["alternatives"] if is_relaxed else [callback["params"]["recipe"]]
    for recipe in recipes:
        check_recipe(tanks, recipe)
        assert (recipe["target"] != wanted) == is_relaxed
        assert recipe["target"]["liters"] <= wanted["liters"]
        assert all(recipe["target"].get(limit) == wanted.get(limit) for limit in ["min_draw", "each_tank"])
        if recipe["target"].get("max_tanks") != wanted.get("max_tanks"):
            assert recipe is recipes[-1] and recipe["target"] == {**wanted, "max_tanks": len(recipe["draws"])}
    return recipes


def buy_all(tanks, buyer, count):
    """Opens all of its orders at once, and takes every offer. Returns the reserved recipes."""
    rng, client = random.Random(buyer), Client()
    orders, agreed, reserved = {}, {}, {}
    for i in range(count):
        order = f"order-{buyer}-{i}"
        orders[order] = {
            "liters": rng.randint(1, 4_000),
            "acidity": {"max": hundredths(rng.randrange(15, 80))},
            "fruitiness": {"min": hundredths(rng.randrange(200, 700))},
            "harvest": {"min": hundredths(rng.randrange(202_400, 202_600))},
        }
        client.send(id=order, method="blend", params={"order": order, "target": orders[order]})

    while orders:
        message = client.receive()
        if message.get("method") in ("confirm", "relax"):
            order = message["params"]["order"]
            recipes = offered_recipes(tanks, orders[order], message)
            choice = rng.randrange(len(recipes))
            agreed[order] = recipes[choice]
            answer = {"choice": choice} if message["method"] == "relax" else {"accept": True}
            client.send(id=message["id"], result=answer)
        elif message.get("method") != "withdrawn":
            order = message["id"]
            del orders[order]
            if "result" in message:
                assert message["result"]["recipe"] == agreed[order]
                reserved[order] = agreed[order]
            else:
                assert message["error"]["code"] == 9, message  # There's no free oil.
    return reserved


def competing_buyers_empty_the_cellar():
    with server("busy"):
        tanks = fill_cellar(random.Random(1), usual_oil, 6_000)
        with ThreadPoolExecutor() as pool:
            bought = list(pool.map(lambda job: buy_all(tanks, *job), enumerate([MAX_OPEN_CALLS, 40, 40])))

    # The server was killed, so this is what it had saved.
    with server("busy") as process:
        client, taken = Client(), Counter()
        for order, recipe in (entry for each in bought for entry in each.items()):
            assert client.call("reservation", order=order)["recipe"] == recipe
            taken.update({draw["tank"]: draw["liters"] for draw in recipe["draws"]})
        for tank in client.call("tanks"):
            assert taken[tank["tank"]] == tank["reserved"] == tanks[tank["tank"]]["liters"]
        process.terminate()
        assert process.wait(10) == 0


def ask(client, tanks, target):
    """Returns an order's checked callback, which it declines."""
    client.send(id=0, method="blend", params={"order": "a", "target": target})
    callback = client.receive()
    assert offered_recipes(tanks, target, callback)
    client.send(id=callback["id"], result={"accept": False})
    assert client.receive()["error"]["code"] == 10
    return callback


def largest_numbers_hide_no_recipe():
    rng = random.Random(2)
    with server("large"):
        tanks, client = fill_cellar(rng, extreme_oil, MAX_LITERS), Client()
        for _ in range(40):
            names = rng.sample(sorted(tanks), rng.randint(1, 5))
            most = MAX_LITERS // len(names)
            planted = [{"tank": name, "liters": min(tanks[name]["liters"], most)} for name in names]
            target = {"liters": sum(draw["liters"] for draw in planted)}
            for name in PROPERTIES:
                level = 100 * average(tanks, planted, name)
                target[name] = {"min": hundredths(math.floor(level)), "max": hundredths(math.ceil(level))}
            callback = ask(client, tanks, target)

            # Only a mix that has to hit an exact value may be too hard, and it's never "impossible".
            if callback["method"] == "relax":
                assert callback["params"]["reason"] == "search_limit", target
                assert len(names) > 1 and any(target[name]["min"] == target[name]["max"] for name in PROPERTIES)


def hardest_orders_get_an_offer():
    rng = random.Random(3)
    with server("hard"):
        tanks, client = fill_cellar(rng, usual_oil, MAX_LITERS), Client()
        for _ in range(6):
            sample = [{"tank": name, "liters": 1} for name in rng.sample(sorted(tanks), 3)]
            levels = {name: round(average(tanks, sample, name), 2) for name in PROPERTIES}
            pinned = {name: {"min": level, "max": level} for name, level in levels.items()}
            ask(client, tanks, {"liters": MAX_LITERS, **pinned})


def widest_recipe_is_kept_and_poured():
    """Its draws name every tank, and each name is as long as it can be."""
    rng, order = random.Random(4), "o" * MAX_NAME
    tanks = {f"{i:0{MAX_NAME}}": {"liters": MAX_LITERS // MAX_TANKS, "oil": extreme_oil(rng)} for i in range(MAX_TANKS)}
    with server("wide"):
        client, target = Client(), {"liters": MAX_LITERS}
        for name, tank in tanks.items():
            client.call("set_tank", tank=name, **tank)
        client.send(id=0, method="blend", params={"order": order, "target": target})
        callback = client.receive()
        [recipe] = offered_recipes(tanks, target, callback)
        assert len(recipe["draws"]) == MAX_TANKS
        client.send(id=callback["id"], result={"accept": True})
        assert client.receive()["result"]["recipe"] == recipe

        repriced = [{**tank, "oil": {**tank["oil"], "cost": 10_000}} for tank in client.call("tanks")]
        for name in tanks:
            assert client.call("set_price", tank=name, cost=10_000)
        assert client.call("tanks") == repriced

    with server("wide"):
        client = Client()
        assert client.call("reservation", order=order)["recipe"] == recipe
        assert client.call("pour", order=order)
        assert [(tank["liters"], tank["reserved"]) for tank in client.call("tanks")] == [(0, 0)] * MAX_TANKS


def order_liters(client, order, liters):
    """Returns the order's callback, or its response if there's none."""
    client.send(id="first", method="blend", params={"order": order, "target": {"liters": liters}})
    return client.receive()


def reserve_a_liter(client, order):
    callback = order_liters(client, order, 1)
    assert callback["method"] == "confirm"
    client.send(id=callback["id"], result={"accept": True})
    assert client.receive()["result"]["order"] == order


def latest_pours_are_remembered():
    orders = [f"P{i}" for i in range(MAX_POURED + 1, 0, -1)]
    with server("poured"):
        Client().call("set_tank", tank="mild", liters=20_000, oil=MILD)

    for half in [orders[: MAX_POURED // 2], orders[MAX_POURED // 2 :]]:
        with server("poured"):
            client = Client()
            for order in half:
                reserve_a_liter(client, order)
                assert client.call("pour", order=order) is True

    with server("poured"):
        client = Client()
        for order in orders[1:]:
            assert order_liters(client, order, 1)["error"]["code"] == 12
        reserve_a_liter(client, orders[0])
        assert client.call("reservations") == orders[:1]


def repeat_racing_its_pour_reserves_nothing():
    """Here, unlike in a scene, planning takes time and can end on either side of the pour."""
    with server("race"):
        client = Client()
        for i in range(200):
            order = f"A-{i}"
            client.call("set_tank", tank="mild", liters=1_000, oil=MILD)
            callback = order_liters(client, order, 400)
            client.send_in_one_write(
                dict(id="repeat", method="blend", params={"order": order, "target": {"liters": 400}}),
                dict(id=callback["id"], result={"accept": True}),
                dict(id="pour", method="pour", params={"order": order}),
            )
            replies = {}
            while len(replies) < 3:
                message = client.receive()
                if message.get("method") == "confirm":
                    client.send(id=message["id"], result={"accept": True})
                elif "method" not in message:
                    assert message["id"] not in replies
                    replies[message["id"]] = message

            assert replies["pour"]["result"] is True
            repeat = replies["repeat"]
            assert repeat.get("result") == replies["first"]["result"] or repeat["error"]["code"] == 12
            assert [(tank["liters"], tank["reserved"]) for tank in client.call("tanks")] == [(600, 0)]


def draw_off(client, tank, liters):
    """Returns the call's result, or its error's code."""
    client.send(id=0, method="draw_off", params={"tank": tank, "liters": liters})
    response = client.receive()
    return response["result"] if "result" in response else response["error"]["code"]


def racing_draws_empty_the_fullest_cellar():
    """Four clients each try to empty one tank by 30 small draws, and every other by a single one."""
    names = [f"{i:0{MAX_NAME}}" for i in range(MAX_TANKS)]
    draws = [(names[0], MAX_LITERS // 100)] * 30 + [(name, MAX_LITERS) for name in names[1:]]

    def draw_all(client):
        return Counter((name, draw_off(client, name, liters)) for name, liters in draws)

    with server("drawn"):
        clients = [Client() for _ in range(4)]
        for name in names:
            clients[0].call("set_tank", tank=name, liters=MAX_LITERS, oil=MILD)
        with ThreadPoolExecutor(len(clients)) as pool:
            replies = sum(pool.map(draw_all, clients), Counter())
        assert (replies[names[0], True], replies[names[0], 14]) == (100, 20)
        assert all((replies[name, True], replies[name, 14]) == (1, 3) for name in names[1:])

    with server("drawn"):
        assert [tank["liters"] for tank in Client().call("tanks")] == [0] * MAX_TANKS


if __name__ == "__main__":
    for check in [
        competing_buyers_empty_the_cellar,
        largest_numbers_hide_no_recipe,
        hardest_orders_get_an_offer,
        widest_recipe_is_kept_and_poured,
        latest_pours_are_remembered,
        repeat_racing_its_pour_reserves_nothing,
        racing_draws_empty_the_fullest_cellar,
    ]:
        started = time.monotonic()
        check()
        print(f"{check.__name__}: {time.monotonic() - started:.1f} s", flush=True)
