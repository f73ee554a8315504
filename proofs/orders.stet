// Why n items have no more than n! orders: each order can be given its own number below that.
part of orders

pub spec fn is_order_of(row: [Int], items: [Int]) -> Bool {
  row.size == items.size and is_distinct(row) and every item in row { items.has(item) }
}

pub proof fn orders_run_out(rows: [List<Int>], items: [Int]) {
  require is_distinct(rows) and every row in rows { is_order_of(row, items) }
  claim rows.size <= factorial(items.size)

  prove every row in rows { 0 <= rank(row, items) < factorial(items.size) } by {
    ranks_are_in_range(row, items)
  }

  prove every j in 0..rows.size {
    every i in 0..j { rank(rows[i], items) != rank(rows[j], items) }
  } by {
    ranks_differ(rows[i], rows[j], items)
  }

  pigeonhole_in_range(rows, row => rank(row, items), 0, factorial(items.size))
}

// Each digit of this number says which of the remaining items comes next, lowest digit first.
spec fn rank(row: [Int], items: [Int]) -> Int {
  decreases row.size

  if row.size == 0 { return 0 }
  digit = items.find(row[0]) else return 0
  digit + items.size * rank(row[1..], items.without(digit))
}

proof fn ranks_are_in_range(row: [Int], items: [Int]) {
  require is_order_of(row, items)
  decreases row.size
  claim 0 <= rank(row, items) < factorial(items.size)

  if row.size == 0 { return }
  digit = items.find(row[0]) else return
  ranks_are_in_range(row[1..], items.without(digit))
}

proof fn ranks_differ(one: [Int], other: [Int], items: [Int]) {
  require is_order_of(one, items) and is_order_of(other, items)
  decreases one.size
  claim if rank(one, items) == rank(other, items) { one == other }

  if one.size == 0 { return }
  if one[0] == other[0] and items.find(one[0]) is some(digit) {
    ranks_differ(one[1..], other[1..], items.without(digit))
  }
}

proof fn more_items_have_more_orders(fewer: Int, more: Int) {
  require 0 <= fewer <= more
  claim factorial(fewer) <= factorial(more)

  if fewer < more { more_items_have_more_orders(fewer, more - 1) }
}
