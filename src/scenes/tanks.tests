// Adding, changing and removing tanks.
import server/scenarios { power_loss, set_disk_fault, start }
import ../cellar { mild, set_tank, sharp, Tank, tanks, with_tanks }
import ../client { ask, blend, call, call_for, field, only, request, send }
import ../main { with_server }

with scenarios

test "clients share the tanks, which survive a power failure" {
  with_server(() => {
    expect set_tank(mild.holding(500)) == "true"
    expect set_tank(Tank { ..mild, liters: 400, acidity: "0.2", harvest: "2026", cost: "6.5" })
      == "true"
    power_loss()
    start([])
    expect tanks() == [mild.holding(400).costing("6.50")]
  })
}

test "a tank with a bad name or number is refused, and nothing is rounded" {
  with_server(() => {
    for tank in [
      Tank { ..mild, name: "" },
      Tank { ..mild, name: "a b" },
      mild.holding(-1),
      mild.holding(10_000_001),
      Tank { ..mild, acidity: "0.205" },
      Tank { ..mild, acidity: "100.01" },
      mild.costing("-6"),
    ] {
      expect set_tank(tank) == "error -32602"
    }

    expect tanks() == []
  })
}

test "a name has at most 64 characters, all of them ASCII, for a tank or an order" {
  with_tanks([mild, sharp], () => {
    expect set_tank(Tank { ..mild, name: "a".repeat(64) }) == "true"
    for name in ["a".repeat(65), "é"] {
      expect set_tank(Tank { ..mild, name }) == "error -32602"
      expect ask("sales", blend(1, name, 10)) == "error -32602"
    }
  })
}

test "empty tanks count toward the 200" {
  with_tanks([mild, sharp], () => {
    for i in 0..198 {
      expect set_tank(Tank { ..mild, name: "empty{i}", liters: 0 }) == "true"
    }

    extra = Tank { ..mild, name: "extra", liters: 0 }
    expect field(only(send("cellar", request(1, "set_tank", extra.params()))), "error")
      == `{"code":2,"message":"there's no room for another tank"}`
    expect call("cellar", "remove_tank", `{"tank":"empty0"}`) == "true"
    expect set_tank(extra) == "true"
  })
}

test "a tank that can't be saved isn't listed" {
  with_server(() => {
    set_disk_fault(:full)
    expect set_tank(mild) == "error 1"
    expect tanks() == []
  })
}

test "a tank can be removed, and what isn't there is reported" {
  with_server(() => {
    expect set_tank(mild) == "true"
    expect call("cellar", "remove_tank", `{"tank":"mild"}`) == "true"
    expect call("cellar", "remove_tank", `{"tank":"mild"}`) == "error 3"
    expect call("sales", "reservations") == "[]"
    for method in ["reservation", "release", "pour"] {
      expect call_for("sales", method, "a") == "error 5"
    }
  })
}
