// Picks items out of a list with no branches, for a test whose answer can't be predicted. The loads
// that the tests make then overlap.

// Moves the items that pass to the front, in order, and returns how many there are.
pub inline fn keep_if<T: Plain>(edit items: [T], test: fn(T) -> Bool) -> Size {
  var count: Size = 0
  for at in 0..items.size {
    item = items[at]
    items[count] = item
    count += Int(test(item))
  }

  count
}
