// How many orders some items have. No accepted run of them has more changes than that.
part proofs/orders

import ./distinct { is_distinct }

pub spec fn factorial(count: Int) -> Int {
  claim result >= 1

  if count <= 0 { 1 } else { count * factorial(count - 1) }
}

// Returns 1 × 2 × … × width, or none if that's more than any Int, as it is from 21 on.
pub fn count_orders(width: Size) -> Int? {
  claim if result is some(count) {
    count == factorial(width)
  } else {
    factorial(width) > Int.max_value()
  }

  var count = 1
  for placed in 0..width {
    invariant count == factorial(placed)

    proof more_items_have_more_orders(placed + 1, width)
    count = try count.checked_mul(placed + 1)
  }

  count
}
