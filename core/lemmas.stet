// Facts about lists, for the other modules' proofs.

// If just one stretch of a list passes a test, that stretch is what filtering leaves.
pub proof fn filter_is_stretch<T: Exact>(items: [T], start: Int, end: Int, test: fn(T) -> Bool) {
  require 0 <= start <= end <= items.size
  require every i, item in items { test(item) == (start <= i < end) }
  claim items.filter(test) == items[start..end]

  prove items[..start].filter(test) == []
  prove items[end..].filter(test) == []
}
