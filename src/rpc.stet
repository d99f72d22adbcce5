// JSON-RPC 2.0, with one message on each line. Both ends make calls.
import json { Json, RawJson }
import ./refusal { Refusal }

// The id is kept as the client wrote it, to be sent back in the response.
pub data Request { id: RawJson, method: Text, params: RawJson? }

// The client's answer to a callback. It has no result if the client sent an error.
pub data Response { id: RawJson, result: RawJson? }

pub type Message = request(Request) | response(Response)

pub data Error { code: Int, message: Text }
pub Error is Json

data Envelope is Json {
  jsonrpc: Text,
  id: RawJson?,
  method: Text?,
  params: RawJson?,
  result: RawJson?,
  error: RawJson?,
}

pub fn parse(line: [u8]) -> Message fails Error {
  if json.find_error(line, true) is not none { fail Error { code: -32700, message: "not JSON" } }
  envelope = json.decode_strict<Envelope>(line) catch e { fail invalid_request("{e}") }
  if envelope.jsonrpc != "2.0" { fail invalid_request("jsonrpc must be 2.0") }
  id = envelope.id else fail invalid_request("a message needs an id")
  match (envelope.method, envelope.result, envelope.error) {
    (some(method), none, none) => :request(Request { id, method, params: envelope.params })
    (none, some(_), none) | (none, none, some(_)) =>
      :response(Response { id, result: envelope.result })
    else => fail invalid_request("a message needs just one of method, result and error")
  }
}

pub fn Request.params_text(self) -> Str { @params?.text() else `{}` }

// Whether some JSON stands for this value, and has no other fields.
pub spec fn says<T: Json>(text: [u8], value: T) -> Bool {
  is_utf8(json.unmarked(text)) and json.means_strictly(json.unmarked(text), value)
}

// An unknown field is an error, so that a misspelled limit can't be ignored.
pub fn Request.read_params<T: Json + Owned>(self) -> T fails Error {
  json.decode_strict<T>(@params_text()) catch e { fail Error { code: -32602, message: "{e}" } }
}

pub fn invalid_request(message: Str) -> Error { Error { code: -32600, message } }

pub fn unknown_method() -> Error { Error { code: -32601, message: "there's no such method" } }

pub fn refused(reason: Refusal) -> Error { Error { code: reason.code, message: reason.message } }

// ## Lines to send

pub fn result_line<T: Json>(id: RawJson, result: T) -> Text {
  line_of(`"id":` + id.text() + `,"result":` + json.encode(result))
}

// There's no id if the request couldn't be read.
pub fn error_line(id: RawJson?, error: Error) -> Text {
  line_of(`"id":` + (id?.text() else "null") + `,"error":` + json.encode(error))
}

pub fn request_line<T: Json>(id: Int, method: Str, params: T) -> Text {
  line_of(`"id":` + "{id}" + `,"method":` + json.quote(method) + `,"params":` + json.encode(params))
}

pub fn notification_line<T: Json>(method: Str, params: T) -> Text {
  line_of(`"method":` + json.quote(method) + `,"params":` + json.encode(params))
}

fn line_of(members: Str) -> Text { `{"jsonrpc":"2.0",` + members + "}\n" }
