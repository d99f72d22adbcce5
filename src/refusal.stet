// The reasons that a well-formed call can fail. A case's name and code are part of the protocol.

pub table Refusal | code: Int | message: Str {
  storage_failed  | 1         | "the change may or may not have been saved"
  too_many_tanks  | 2         | "there's no room for another tank"
}
