// A sales program for the tests that run the real main on a simulated network, disk and clock.
import json { RawJson }
import server/scenarios { write_bytes }

// Sends text on the named connection, which stays open, and returns the lines that then arrive.
pub fn send(connection: Str, text: Str) -> List<Text> {
  write_bytes(connection, text, 2s).bytes().utf8_lossy().lines().map(line => "{line}")
}

pub fn request(id: Int, method: Str, params: Str) -> Text {
  `{"jsonrpc":"2.0","id":` + "{id}" + `,"method":"` + method + `","params":` + params + "}\n"
}

// Answers a callback, and returns the lines that then arrive.
pub fn answer(connection: Str, callback: Str, result: Str) -> List<Text> {
  send(connection, answer_line(callback, result))
}

pub fn answer_line(callback: Str, result: Str) -> Text {
  `{"jsonrpc":"2.0","id":` + field(callback, "id") + `,"result":` + result + "}\n"
}

pub fn only(lines: [Text]) -> Text {
  [line] = lines else panic("expected one line, but got {lines.size}")
  line
}

pub fn blend(id: Int, order: Str, liters: Int, max_acidity: Str) -> Text {
  target = `{"liters":` + "{liters}" + `,"acidity":{"max":` + max_acidity + "}}"
  request(id, "blend", `{"order":"` + order + `","target":` + target + "}")
}

// Returns the JSON at a path such as "params.recipe.liters", or "" if there's nothing there.
pub fn field(message: Str, path: Str) -> Text {
  var value = "{message}"
  for step in path.split('.') {
    value = if step.to_int() is some(index) {
      json.try_decode<List<RawJson>>(value)?.get(index)?.json() else return ""
    } else {
      json.try_decode<Map<Text, RawJson>>(value)?.get(step)?.json() else return ""
    }
  }

  value
}

// The items of a JSON list. Anything else has none.
pub fn items(list: Str) -> List<Text> {
  (json.try_decode<List<RawJson>>(list) else []).map(item => item.json())
}

// Makes a call that's answered at once. Returns its result, or "error" and a code.
pub fn call(connection: Str, method: Str, params: Str = `{}`) -> Text {
  [response] = send(connection, request(1, method, params)) else return "no single response"
  code = field(response, "error.code")
  if code.is_empty() { field(response, "result") } else { "error {code}" }
}
