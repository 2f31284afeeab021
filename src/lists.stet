// What several modules need of a list.

// The items within `reach` of item i, as far as the list goes.
pub fn near<T>(items: [T], i: Int, reach: Int) -> [T] {
  items[max(i - reach, 0)..min(i + reach + 1, items.size)]
}

expect near([1, 2, 3, 4, 5], 2, 1) == [2, 3, 4]
expect near([1, 2, 3], 0, 1) == [1, 2]
expect near([1, 2, 3], 3, 1) == [3]

pub fn add_to(edit totals: [F64], scores: [F64]) {
  for i in 0..totals.size { totals[i] += scores[i] }
}

pub fn raise_to(edit highest: [F64], scores: [F64]) {
  for i in 0..highest.size { highest[i] = max(highest[i], scores[i]) }
}
