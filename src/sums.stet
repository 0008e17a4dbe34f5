// Lemmas about sums that std doesn't have.

pub proof fn one_term(size: Int, at: Int, term: fn(Int) -> Int) {
  require 0 <= at < size, every k in 0..size { k == at or term(k) == 0 }

  claim range_list(0, size).sum(term) == term(at)
}

// Adds up amounts times their rates, one key at a time. `total` is the amount that has each key.
pub proof fn sum_by_keys<T: Exact>(
  items: [T],
  key_count: Int,
  key: fn(T) -> Int,
  amount: fn(T) -> Int,
  rate: fn(Int) -> Int,
  total: fn(Int) -> Int,
) {
  require every item in items { 0 <= key(item) < key_count }
  require every k in 0..key_count {
    total(k) == items.sum(item => if key(item) == k { amount(item) } else { 0 })
  }

  claim items.sum(item => amount(item) * rate(key(item)))
    == range_list(0, key_count).sum(k => total(k) * rate(k))

  prove every item in items {
    amount(item) * rate(key(item))
      == range_list(0, key_count).sum(k => if key(item) == k { amount(item) * rate(k) } else { 0 })
  } by {
    one_term(key_count, key(item), k => if key(item) == k { amount(item) * rate(k) } else { 0 })
  }

  prove every k in 0..key_count {
    total(k) * rate(k) == items.sum(item => if key(item) == k { amount(item) * rate(k) } else { 0 })
  } by {
    sum_scaled(
      items,
      rate(k),
      item => if key(item) == k { amount(item) } else { 0 },
      item => if key(item) == k { amount(item) * rate(k) } else { 0 },
    )
  }

  sum_by_rows_or_columns(
    items,
    range_list(0, key_count),
    (item, k) => if key(item) == k { amount(item) * rate(k) } else { 0 },
    item => amount(item) * rate(key(item)),
    k => total(k) * rate(k),
  )
}
