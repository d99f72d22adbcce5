// The reasons that a well-formed call can fail. A case's code is part of the protocol.

pub table Refusal       | code: Int | message: Str {
  storage_failed        | 1         | "the change may or may not have been saved"
  too_many_tanks        | 2         | "there's no room for another tank"
  no_such_tank          | 3         | "there's no such tank"
  oil_reserved          | 4         | "that oil is reserved"
  no_such_order         | 5         | "that order has no reservation"
  order_exists          | 6         | "that order already has a reservation for another target"
  too_many_reservations | 7         | "there's no room for another reservation"
  too_many_calls        | 8         | "this connection has too many open orders"
  no_oil                | 9         | "there's no free oil"
  declined              | 10        | "the offer was declined"
  bad_answer            | 11        | "the callback's answer doesn't fit its offer"
  already_poured        | 12        | "that order has been poured"
  no_oil_fits           | 13        | "no free oil fits the order's limits"
  not_enough_oil        | 14        | "the tank doesn't hold that much"
}
