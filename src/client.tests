// A sales program for the tests that run the real main on a simulated network, disk and clock.
import json { RawJson }
import server/scenarios { write_bytes }

// ## Lines to send

pub const yes = `{"accept":true}`
pub const no = `{"accept":false}`

pub fn choice(index: Int) -> Text { "\{\"choice\":{index}}" }

pub fn request(id: Int, method: Str, params: Str) -> Text {
  `{"jsonrpc":"2.0","id":` + "{id}" + `,"method":"` + method + `","params":` + params + "}\n"
}

// `limits` are the target's other members, such as `"acidity":{"max":0.5},"max_tanks":2`.
pub fn blend(id: Int, order: Str, liters: Int, limits: Str = "") -> Text {
  members = if limits.is_empty() { "\"liters\":{liters}" } else { "\"liters\":{liters},{limits}" }
  request(id, "blend", `{"order":"` + order + `","target":{` + members + "}}")
}

// The liters here and the cost below are text, so that a test can send a wrong one.
pub fn draw_off_params(tank: Str, liters: Str) -> Text {
  `{"tank":"` + tank + `","liters":` + liters + "}"
}

pub fn price_params(tank: Str, cost: Str) -> Text { `{"tank":"` + tank + `","cost":` + cost + "}" }

pub fn answer_line(callback: Str, result: Str) -> Text {
  `{"jsonrpc":"2.0","id":` + field(callback, "id") + `,"result":` + result + "}\n"
}

// ## Lines that arrive

pub fn only(lines: [Text]) -> Text {
  [line] = lines else panic("expected one line, but got {lines.size}")
  line
}

// Returns the JSON at a path such as "params.recipe.liters", or "" if there's nothing there.
pub fn field(message: Str, path: Str) -> Text {
  var value = "{message}"
  for step in path.split('.') {
    value = if step.to_int() is some(index) {
      items(value).get(index) else return ""
    } else {
      json.try_decode<Map<Text, RawJson>>(value)?.get(step)?.json() else return ""
    }
  }

  value
}

// The items of a JSON list. Anything else has none.
pub fn items(list: Str) -> List<Text> {
  (json.try_decode<List<RawJson>>(list) else []).map(item => item.json())
}

pub fn unquoted(text: Str) -> Text { text.replace(`"`, "") }

// A recipe's draws, as in "mild 50, sharp 50".
pub fn draws(recipe: Str) -> Text {
  items(field(recipe, "draws"))
    .map(draw => "{unquoted(field(draw, "tank"))} {field(draw, "liters")}")
    .join(", ")
}

// A recipe's target, less its empty ranges and its quotes, and then its draws and its cost.
pub fn brief(recipe: Str) -> Text {
  var target = unquoted(field(recipe, "target"))
  for name in ["acidity", "fruitiness", "harvest", "cost"] {
    target = target.replace(",{name}:\{}", "").replace("{name}:\{},", "").replace("{name}:\{}", "")
  }

  "{target} {draws(recipe)} at {field(recipe, "total_cost")}"
}

// A `confirm`'s recipe, or a `relax`'s reason and then its alternatives.
pub fn terms(callback: Str) -> List<Text> {
  if field(callback, "method") == `"confirm"` { return [brief(field(callback, "params.recipe"))] }
  [unquoted(field(callback, "params.reason"))]
    + items(field(callback, "params.alternatives")).map(recipe => brief(recipe))
}

// ## Exchanges

// Sends text on the named connection, which stays open, and returns the lines that then arrive.
pub fn send(connection: Str, text: Str) -> List<Text> {
  write_bytes(connection, text, 2s).bytes().utf8_lossy().lines().map(line => "{line}")
}

// Answers a callback, and returns the lines that then arrive.
pub fn answer(connection: Str, callback: Str, result: Str) -> List<Text> {
  send(connection, answer_line(callback, result))
}

// Sends a request that's answered at once. Returns its result, or "error" and a code.
pub fn ask(connection: Str, line: Str) -> Text {
  [response] = send(connection, line) else return "no single response"
  code = field(response, "error.code")
  if code.is_empty() { field(response, "result") } else { "error {code}" }
}

pub fn call(connection: Str, method: Str, params: Str = `{}`) -> Text {
  ask(connection, request(1, method, params))
}

// Calls `reservation`, `release` or `pour`.
pub fn call_for(connection: Str, method: Str, order: Str) -> Text {
  call(connection, method, `{"order":"` + order + `"}`)
}

pub fn draw_off(tank: Str, liters: Int, connection: Str = "cellar") -> Text {
  call(connection, "draw_off", draw_off_params(tank, "{liters}"))
}

pub fn set_price(tank: Str, cost: Str, connection: Str = "cellar") -> Text {
  call(connection, "set_price", price_params(tank, cost))
}

// Sends an order on "sales", and accepts the recipe, which has to be reserved.
pub fn reserve(order: Str) {
  response = only(answer("sales", only(send("sales", order)), yes))
  expect field(response, "result.order") == field(order, "params.order")
}

// Sends an order on "sales", declines its offer, and returns that offer's terms.
pub fn quote(order: Str) -> List<Text> {
  callback = only(send("sales", order))
  expect field(only(answer("sales", callback, no)), "error.code") == "10"
  terms(callback)
}

// Accepts each recipe as ordered, and declines the rest. Returns the call's response.
pub fn buy(connection: Str, order: Str) -> Text {
  var lines = send(connection, order)
  for _ in 0..10 {
    last = lines.last() else ""
    lines = match field(last, "method") {
      `"confirm"` => answer(connection, last, yes)
      `"relax"` => answer(connection, last, no)
      "" if last != "" => return last
      else => send(connection, "")
    }
  }

  "no response"
}
