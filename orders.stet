// How many orders some items have. No accepted run of them has more changes than that.

// Returns 1 × 2 × … × width, or none if that's more than any Int, as it is from 21 on.
pub fn count_orders(width: Size) -> Int? {
  var count = 1
  for placed in 0..width { count = try count.checked_mul(placed + 1) }
  count
}
