// An open `blend` call. One can only be made from a request, and can't be edited, so every
// recalculation starts from the order as it was sent.
import json { Json, RawJson }
import ./oil { Name }
import ./rpc
import ./target { Target }

pub type Call { pub readonly id: RawJson, pub readonly order: Name, pub readonly wanted: Target }

data Params is Json { order: Name, target: Target }

pub fn Call.read(request: rpc.Request) -> Call fails rpc.Error {
  // **A call** has its request's id, and the order and target that its params say.
  claim if succeeds {
    identical(result.id, request.id)
      and rpc.says(request.params_text(), Params { order: result.order, target: result.wanted })
  }

  claim every params: Params {
    if rpc.says(request.params_text(), params) { succeeds }
  }

  params = request.read_params<Params>()
  Call { id: request.id, order: params.order, wanted: params.target }
}
