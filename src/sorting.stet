// A sort by time, whose order a proof can rely on.
//
// The standard sort only claims an order if its comparison is known to return. One of fractions
// isn't, since multiplying big integers could run out of stack. So the order is checked.

import ./fraction { Fraction }

// Whether no item is earlier than one before it, or is at the same time and wins their tie.
pub spec fn are_in_order<T: Exact>(
  items: [T],
  time_of: fn(T) -> read Fraction,
  wins_tie: fn(T, T) -> Bool,
) -> Bool {
  every j in 0..items.size {
    every i in 0..j {
      time_of(items[i]).is_at_most(time_of(items[j]))
        and not (time_of(items[j]).is_at_most(time_of(items[i])) and wins_tie(items[j], items[i]))
    }
  }
}

// Puts the earliest item first. Items at the same time keep their order. If a proof relies on that
// order, `wins_tie` says what it is, and it's checked too.
pub fn by_time<T: Copy>(
  edit items: List<T>,
  time_of: pure fn(T) -> read Fraction,
  wins_tie: pure fn(T, T) -> Bool,
) {
  claim is_permutation(items, old items) and items.size == old items.size
  claim are_in_order(items, time_of, wins_tie)

  items.sort_with((a, b) => time_of(a).compare(time_of(b)) < 0)
  for at in 1..items.size {
    // Comparing neighbors is enough, since the items before this one are in order.
    invariant are_in_order(items.first_items(at), time_of, wins_tie)

    order = time_of(items[at]).compare(time_of(items[at - 1]))
    if order < 0 or (order == 0 and wins_tie(items[at], items[at - 1])) {
      panic("the items were just sorted")
    }
  }
}
