fn answer_in(members: Str) -> Answer? {
  :response(response) = rpc.parse(`{"jsonrpc":"2.0","id":1,` + members + "}") else {
    panic("that's a request")
  }

  read_answer(response)
}

// The claims start from a parsed response, and don't fix how the names are spelled.
test answer_in {
  `"result":{"accept":true}`                 => :accept
  `"result": { "choice" : 1 }`               => :choose(1)
  `"result":{"accept":null,"choice":0}`      => :choose(0)
  `"result":{"accept":false}`                => :decline
  `"error":{"choice":0}`                     => :decline
  `"result":{"accept":true,"choice":0}`      => none
  `"result":{"choice":0,"unless":"dearer"}`  => none
  `"result":{"Choice":0}`                    => none
  `"result":{"choice":"0"}`                  => none
  `"result":{"choice":0.5}`                  => none
  `"result":{"choice":false}`                => none
  `"result":{"choice":null}`                 => none
  `"result":{"choice":18446744073709551616}` => none
  `"result":{"accept":1}`                    => none
  `"result":[true]`                          => none
  `"result":true`                            => none
}

test "a response that says something twice isn't an answer" {
  members = each(
    `"result":{"accept":false,"accept":true}`,
    `"result":{"choice":0,"choice":1}`,
    `"result":{"accept":false},"result":{"choice":0}`,
    `"id":2,"result":{"choice":0}`,
  )
  expect answer_in(members) fails rpc.Error { code: -32700, .. }
}
