// The tanks that the scenes start with, and what the server then says of them.
import ./client { call, field, items, unquoted }
import ./main { with_server }

// The levels are text, so that a test sees just what's sent.
pub data Tank {
  name: Text,
  acidity: Text,
  fruitiness: Text,
  harvest: Text,
  cost: Text,
  liters: Int = 100,
  reserved: Int = 0,
}

pub const mild = Tank {
  name: "mild",
  acidity: "0.20",
  fruitiness: "3.00",
  harvest: "2026.00",
  cost: "8.00",
}

pub const sharp = Tank {
  name: "sharp",
  acidity: "0.80",
  fruitiness: "6.00",
  harvest: "2025.00",
  cost: "5.00",
}

pub const aged = Tank {
  name: "old",
  acidity: "0.50",
  fruitiness: "2.00",
  harvest: "2024.00",
  cost: "4.00",
}

pub fn Tank.holding(self, liters: Int) -> Tank { Tank { ..self, liters } }

pub fn Tank.reserving(self, reserved: Int) -> Tank { Tank { ..self, reserved } }

pub fn Tank.costing(self, cost: Str) -> Tank { Tank { ..self, cost } }

// The params of the `set_tank` that fills it.
pub fn Tank.params(self) -> Text {
  "\{\"tank\":\"{@name}\",\"liters\":{@liters},\"oil\":{@oil()}}"
}

fn Tank.listed(self) -> Text {
  "\{\"tank\":\"{@name}\",\"liters\":{@liters},\"reserved\":{@reserved},\"oil\":{@oil()}}"
}

fn Tank.oil(self) -> Text {
  "\{\"acidity\":{@acidity},\"fruitiness\":{@fruitiness},\"harvest\":{@harvest},\"cost\":{@cost}}"
}

pub fn set_tank(tank: Tank) -> Text { call("cellar", "set_tank", tank.params()) }

pub fn with_tanks(first_tanks: [Tank], scene: fn()) {
  with_server(() => {
    for tank in first_tanks { expect set_tank(tank) == "true" }
    scene()
  })
}

// The tanks in order of name, as the connection "audit" is told. The reply may hold nothing else.
pub fn tanks() -> List<Tank> {
  reply = call("audit", "tanks")
  found = items(reply).map(tank => Tank {
    name: unquoted(field(tank, "tank")),
    acidity: field(tank, "oil.acidity"),
    fruitiness: field(tank, "oil.fruitiness"),
    harvest: field(tank, "oil.harvest"),
    cost: field(tank, "oil.cost"),
    liters: field(tank, "liters").to_int() else panic("a tank holds whole liters"),
    reserved: field(tank, "reserved").to_int() else panic("whole liters are reserved"),
  })

  expect reply == "[{found.map(tank => tank.listed()).join(",")}]"
  found
}
